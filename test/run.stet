// Checks the built server on real sockets. It's run with the program's path in PROGRAM and a free
// port in PORT.
import exec
import net
import settings
import unix

// Reads until what has arrived ends with one of `endings`, and returns all of it.
fn read_until(client: net.Conn, endings: [Str]) -> Text {
  var text = ""
  while not endings.any(ending => text.ends_with(ending)) {
    text.add((client.next() else panic("the server hung up after: {text}")).utf8_lossy())
  }

  text
}

fn main() {
  program = Env.get("PROGRAM") else panic("PROGRAM isn't set")
  port = settings.port("PORT") else panic("PORT isn't set")
  command = exec.any_program(program, ["--listen", "127.0.0.1:{port}"])
  :started(server) = exec.start(command, exec.Start { output: :pipe, error: :inherit })
    else panic("the server didn't start")
  if Exec.stream(server, :output)?.next() is none { panic("the server didn't start") }

  client = net.connect("127.0.0.1", port)
  client.add("quit\n".bytes)
  _ = read_until(client, ["Goodbye.\n"])

  // On Windows, :term is a kill.
  stopped = exec.stop(server, :term, 10s)
  if stopped is not :exited(0) and Process.system() is not :windows {
    panic("the server didn't stop cleanly")
  }
}
