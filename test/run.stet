// Checks the built server on real sockets. It's run with the program's path in PROGRAM and a free
// port in PORT.
import exec
import net
import settings
import unix
import ./reading { read_until }

const table_count = 200

// Every message in a match ends with a question, apart from the last.
fn read_message(client: net.Conn) -> Text { read_until(client, ["?\n", "another match.\n"]) }

// Takes the first move on offer, or bids a third of the purse.
fn answer(message: Str) -> Text {
  question = (message.lines().last() else panic("an empty message")).trim_suffix("?")
  if question.strip_prefix("Your move: ") is some(moves) { return "{moves.cut(',').0}\n" }
  purse = question.trim_prefix("Your bid, 0 to ").to_int() else panic("an odd prompt: {question}")
  "{purse / 3}\n"
}

// Returns a host's connection. Its opponent has joined, bid and hung up, so the server has the
// seat.
fn abandoned_table(port: net.Port, table: Int) -> net.Conn {
  host = net.connect("127.0.0.1", port)
  host.add("host {if table % 2 == 0 { "eagle" } else { "lion" }} maze\n".bytes)
  _ = read_until(host, ["'join {table}'.\n"])

  guest = net.connect("127.0.0.1", port)
  guest.add("join {table}\nbid 4\nquit\n".bytes)
  _ = read_until(guest, ["Goodbye.\n"])
  _ = read_until(host, ["takes that seat.\nYour bid, 0 to 20?\n"])
  host
}

// Plays all of the matches at once, an answer at a time.
fn play_all(clients: [net.Conn]) {
  var messages: List<Text> = List.filled(clients.size, "Your bid, 0 to 20?\n")
  while not messages.all(message => message.contains("REVIEW")) {
    playing = List.filled_by(clients.size, i => i).filter(i => not messages[i].contains("REVIEW"))
    for i in playing { clients[i].add(answer(messages[i]).bytes) }
    for i in playing { messages[i] = read_message(clients[i]) }
  }
}

fn main() {
  program = Env.get("PROGRAM") else panic("PROGRAM isn't set")
  port = settings.port("PORT") else panic("PORT isn't set")
  command = exec.any_program(program, ["--listen", "127.0.0.1:{port}"])
  :started(server) = exec.start(command, exec.Start { output: :pipe, error: :inherit })
    else panic("the server didn't start")
  if Exec.stream(server, :output)?.next() is none { panic("the server didn't start") }

  var hosts = List<net.Conn>()
  for table in 1..=table_count { hosts.push(abandoned_table(port, table)) }
  play_all(hosts)

  // On Windows, :term is a kill.
  stopped = exec.stop(server, :term, 10s)
  if stopped is not :exited(0) and Process.system() is not :windows {
    panic("the server didn't stop cleanly")
  }
}
