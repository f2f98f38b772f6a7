// Fills a server that has little memory, and checks that nobody who got in loses their match,
// whatever the others send.
import exec
import net
import tasks
import ./launching { connect, little_memory, start_server }
import ./reading { end_of_welcome, first_question, play_all, read_until, server_is_full }

const bystander_count = 8

// A blank line, a typo, and each command that can be repeated from a seat.
const flooding_lines = [
  "", "x", "help", "rules", "gardens", "tables", "look", "41", "wl", "leave\nplay maze", "hint",
  "review", "leave\nretry", "give 1",
]

// Starts matches in the largest garden until the server has no room for another player.
fn fill() -> List<net.Conn> {
  var players = List<net.Conn>()
  loop {
    client = connect()
    if read_until(client, [end_of_welcome, server_is_full]) == server_is_full { return players }
    client.add("play maze\n".bytes)
    _ = read_until(client, [first_question])
    players.push(client)
  }
}

// All but a few players send `burst` and never read the replies, while the few carry on.
fn flood(burst: Str) {
  players = fill()
  if players.size < 8 * bystander_count { panic("only {players.size} players got in") }

  // Each player holds a last match, as well as the one that they're in.
  play_all(players)
  for player in players {
    player.add("retry 1\n".bytes)
    _ = read_until(player, [first_question])
  }

  for flooder in players[bystander_count..] { flooder.add(burst.bytes) }
  for _ in 0..10 {
    _ = tasks.sleep(50ms)
    for bystander in players[..bystander_count] {
      bystander.add("look\n".bytes)
      _ = read_until(bystander, [first_question])
    }
  }

  // A connection that the server has given up on was reset, so a write to it fails.
  for player in players {
    player.add("\n".bytes) catch _ { panic("a player was dropped") }
  }
}

fn main() {
  for line in flooding_lines {
    server = start_server(little_memory)

    // The line is padded, so that input piles up as well as output.
    flood("{line.pad_end(50)}\n".repeat(2000))
    _ = exec.stop(server, :kill, 10s)
  }
}
