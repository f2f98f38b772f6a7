// Starts the built server for a script, which is run with the program's path in PROGRAM and a free
// port in PORT.
import exec
import net
import settings

// Limits the server's memory to 24 MB, so that a script can fill it.
pub const little_memory = [exec.EnvVar { name: "STET_MEMORY", value: "24M" }]

fn port() -> net.Port { settings.port("PORT") else panic("PORT isn't set") }

// Returns once the server is listening.
pub fn start_server(variables: [exec.EnvVar] = []) -> exec.Child {
  program = Env.get("PROGRAM") else panic("PROGRAM isn't set")
  command = exec.any_program(program, ["--listen", "127.0.0.1:{port()}"])
  start = exec.Start { output: :pipe, error: :inherit, settings: variables }
  :started(server) = exec.start(command, start) else panic("the server didn't start")
  if Exec.stream(server, :output)?.next() is none { panic("the server didn't start") }
  server
}

pub fn connect() -> net.Conn { net.connect("127.0.0.1", port()) }
