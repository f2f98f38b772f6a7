// Checks the built server on real sockets.
import exec
import net
import unix
import ./launching { connect, start_server }
import ./reading { first_question, play_all, read_until }

const table_count = 200

// Returns a host's connection. Its opponent has joined, bid and hung up, so the server has the
// seat.
fn abandoned_table(table: Int) -> net.Conn {
  host = connect()
  host.add("host {if table % 2 == 0 { "eagle" } else { "lion" }} maze\n".bytes)
  _ = read_until(host, ["'join {table}'.\n"])

  guest = connect()
  guest.add("join {table}\nbid 4\nquit\n".bytes)
  _ = read_until(guest, ["Goodbye.\n"])
  _ = read_until(host, ["takes that seat.\n{first_question}"])
  host
}

fn main() {
  server = start_server()
  var hosts = List<net.Conn>()
  for table in 1..=table_count { hosts.push(abandoned_table(table)) }
  play_all(hosts)

  // On Windows, :term is a kill.
  stopped = exec.stop(server, :term, 10s)
  if stopped is not :exited(0) and Process.system() is not :windows {
    panic("the server didn't stop cleanly")
  }
}
