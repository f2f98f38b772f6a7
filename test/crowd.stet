// Fills a server that has little memory, and checks that nobody who got in loses their match,
// whatever the others send. It's run with the program's path in PROGRAM and a free port in PORT.
import exec
import net
import settings
import tasks
import ./reading { read_until }

const prompt = "Your bid, 0 to 20?\n"
const full = "The server is full. Try again later.\n"
const bystander_count = 8

// Starts matches in the largest garden until the server has no room for another player.
fn fill(port: net.Port) -> List<net.Conn> {
  var players = List<net.Conn>()
  loop {
    client = net.connect("127.0.0.1", port)
    if read_until(client, ["commands.\n", full]) == full { return players }
    client.add("play maze\n".bytes)
    _ = read_until(client, [prompt])
    players.push(client)
  }
}

// All but a few players send `burst` and never read the replies, while the few carry on.
fn flood(port: net.Port, burst: Str) {
  players = fill(port)
  if players.size < 8 * bystander_count { panic("only {players.size} players got in") }
  for flooder in players[bystander_count..] { flooder.add(burst.bytes) }
  for _ in 0..40 {
    _ = tasks.sleep(50ms)
    for bystander in players[..bystander_count] {
      bystander.add("look\n".bytes)
      _ = read_until(bystander, [prompt])
    }
  }

  // A connection that the server has given up on was reset, so a write to it fails.
  for player in players {
    player.add("\n".bytes) catch _ { panic("a player was dropped") }
  }
}

fn main() {
  program = Env.get("PROGRAM") else panic("PROGRAM isn't set")
  port = settings.port("PORT") else panic("PORT isn't set")
  command = exec.any_program(program, ["--listen", "127.0.0.1:{port}"])
  memory = exec.EnvVar { name: "STET_MEMORY", value: "24M" }
  start = exec.Start { output: :pipe, error: :inherit, settings: [memory] }
  :started(server) = exec.start(command, start) else panic("the server didn't start")
  if Exec.stream(server, :output)?.next() is none { panic("the server didn't start") }

  flood(port, "gardens\n".repeat(3000))
  _ = exec.stop(server, :term, 10s)
}
