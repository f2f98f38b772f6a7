// Checks the built server on real sockets. It's run with the program's path in PROGRAM and a free
// port in PORT.
import exec
import net
import settings
import unix
import ./reading { play_all, read_until }

const table_count = 200

// Returns a host's connection. Its opponent has joined, bid and hung up, so the server has the
// seat.
fn abandoned_table(port: net.Port, table: Int) -> net.Conn {
  host = net.connect("127.0.0.1", port)
  host.add("host {if table % 2 == 0 { "eagle" } else { "lion" }} maze\n".bytes)
  _ = read_until(host, ["'join {table}'.\n"])

  guest = net.connect("127.0.0.1", port)
  guest.add("join {table}\nbid 4\nquit\n".bytes)
  _ = read_until(guest, ["Goodbye.\n"])
  _ = read_until(host, ["takes that seat.\nYour bid, 0 to 20?\n"])
  host
}

fn main() {
  program = Env.get("PROGRAM") else panic("PROGRAM isn't set")
  port = settings.port("PORT") else panic("PORT isn't set")
  command = exec.any_program(program, ["--listen", "127.0.0.1:{port}"])
  :started(server) = exec.start(command, exec.Start { output: :pipe, error: :inherit })
    else panic("the server didn't start")
  if Exec.stream(server, :output)?.next() is none { panic("the server didn't start") }

  var hosts = List<net.Conn>()
  for table in 1..=table_count { hosts.push(abandoned_table(port, table)) }
  play_all(hosts)

  // On Windows, :term is a kill.
  stopped = exec.stop(server, :term, 10s)
  if stopped is not :exited(0) and Process.system() is not :windows {
    panic("the server didn't stop cleanly")
  }
}
