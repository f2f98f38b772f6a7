// Takes every place of a small server from one address, and checks that it's the later callers who
// are turned away.
import exec
import net
import tasks
import ./launching { connect, little_memory, start_server }
import ./reading { end_of_welcome, first_question, read_until, server_is_full }

const place_count = 96

fn welcomed() -> net.Conn {
  client = connect()
  _ = read_until(client, [end_of_welcome])
  client
}

fn check_full() {
  for _ in 0..20 {
    caller = connect()
    reply = read_until(caller, [end_of_welcome, server_is_full])
    if reply != server_is_full or caller.next() is not none {
      panic("a caller wasn't turned away: {reply}")
    }
  }
}

fn main() {
  server = start_server(little_memory)
  var players = List<net.Conn>()
  for _ in 0..place_count { players.push(welcomed()) }
  check_full()
  _ = tasks.sleep(7s)
  check_full()

  for player in players {
    player.add("play\n".bytes)
    reply = read_until(player, [first_question])
    if not reply.starts_with("The match is in") { panic("a player heard something else: {reply}") }
  }

  players[0].add("quit\n".bytes)
  _ = read_until(players[0], ["Goodbye.\n"])
  _ = tasks.sleep(3s)
  _ = welcomed()
  _ = exec.stop(server, :kill, 10s)
}
