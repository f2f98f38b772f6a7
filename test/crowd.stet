// Fills a server that has little memory, and checks that nobody who got in loses their match,
// whatever the others send. It's run with the program's path in PROGRAM and a free port in PORT.
import exec
import net
import settings
import tasks
import ./reading { play_all, read_until }

const prompt = "Your bid, 0 to 20?\n"
const full = "The server is full. Try again later.\n"
const bystander_count = 8

// Starts matches in the largest garden until the server has no room for another player.
fn fill(port: net.Port) -> List<net.Conn> {
  var players = List<net.Conn>()
  loop {
    client = net.connect("127.0.0.1", port)
    if read_until(client, ["commands.\n", full]) == full { return players }
    client.add("play maze\n".bytes)
    _ = read_until(client, [prompt])
    players.push(client)
  }
}

// All but a few players send `burst` and never read the replies, while the few carry on.
fn flood(port: net.Port, burst: Str) {
  players = fill(port)
  if players.size < 8 * bystander_count { panic("only {players.size} players got in") }

  // Each player holds a last match, as well as the one that they're in.
  play_all(players)
  for player in players {
    player.add("retry 1\n".bytes)
    _ = read_until(player, [prompt])
  }

  for flooder in players[bystander_count..] { flooder.add(burst.bytes) }
  for _ in 0..10 {
    _ = tasks.sleep(50ms)
    for bystander in players[..bystander_count] {
      bystander.add("look\n".bytes)
      _ = read_until(bystander, [prompt])
    }
  }

  // A connection that the server has given up on was reset, so a write to it fails.
  for player in players {
    player.add("\n".bytes) catch _ { panic("a player was dropped") }
  }
}

// A run of blank lines, of typos, and of each command that can be repeated from a seat. The lines
// are padded, so that input piles up as well as output.
fn bursts() -> List<Text> {
  lines = ["", "x", "help", "rules", "gardens", "tables", "look", "41", "wl", "leave\nplay maze"]
  practice = ["hint", "review", "leave\nretry"]
  (lines[..] + practice + ["give 1"]).map(line => "{line.pad_end(50)}\n".repeat(2000))
}

fn main() {
  program = Env.get("PROGRAM") else panic("PROGRAM isn't set")
  port = settings.port("PORT") else panic("PORT isn't set")
  command = exec.any_program(program, ["--listen", "127.0.0.1:{port}"])
  memory = exec.EnvVar { name: "STET_MEMORY", value: "24M" }
  start = exec.Start { output: :pipe, error: :inherit, settings: [memory] }
  for burst in bursts() {
    :started(server) = exec.start(command, start) else panic("the server didn't start")
    if Exec.stream(server, :output)?.next() is none { panic("the server didn't start") }
    flood(port, burst)
    _ = exec.stop(server, :kill, 10s)
  }
}
