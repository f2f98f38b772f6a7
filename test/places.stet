// Takes every place of a small server from one address, and checks that it's the later callers who
// are turned away. It's run with the program's path in PROGRAM and a free port in PORT.
import exec
import net
import settings
import tasks
import ./reading { read_until }

const place_count = 96
const full = "The server is full. Try again later.\n"

fn welcomed(port: net.Port) -> net.Conn {
  client = net.connect("127.0.0.1", port)
  _ = read_until(client, ["commands.\n"])
  client
}

fn check_full(port: net.Port) {
  for _ in 0..20 {
    caller = net.connect("127.0.0.1", port)
    reply = read_until(caller, ["commands.\n", full])
    if reply != full or caller.next() is not none { panic("a caller wasn't turned away: {reply}") }
  }
}

fn main() {
  program = Env.get("PROGRAM") else panic("PROGRAM isn't set")
  port = settings.port("PORT") else panic("PORT isn't set")
  command = exec.any_program(program, ["--listen", "127.0.0.1:{port}"])
  memory = exec.EnvVar { name: "STET_MEMORY", value: "24M" }
  start = exec.Start { output: :pipe, error: :inherit, settings: [memory] }
  :started(server) = exec.start(command, start) else panic("the server didn't start")
  if Exec.stream(server, :output)?.next() is none { panic("the server didn't start") }

  var players = List<net.Conn>()
  for _ in 0..place_count { players.push(welcomed(port)) }
  check_full(port)
  _ = tasks.sleep(7s)
  check_full(port)

  for player in players {
    player.add("play\n".bytes)
    reply = read_until(player, ["Your bid, 0 to 20?\n"])
    if not reply.starts_with("The match is in") { panic("a player heard something else: {reply}") }
  }

  players[0].add("quit\n".bytes)
  _ = read_until(players[0], ["Goodbye.\n"])
  _ = tasks.sleep(3s)
  _ = welcomed(port)
  _ = exec.stop(server, :kill, 10s)
}
