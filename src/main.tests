// These tests run the real main on a simulated network and clock.
import server/scenarios { checkpoint, send_sigterm, wait, write_bytes }
import ./guide

fn with_server(scenario: fn()) {
  scenarios.run(main, settings: ["--listen", "127.0.0.1:8090"], scenario)
}

// Sends text on the named connection, which stays open, and returns what arrives within a second.
fn send(player: Str, text: Str) -> Text { write_bytes(player, text, 1s).bytes().utf8_lossy() }

fn receive(player: Str) -> Text { send(player, "") }

fn say(player: Str, line: Str) -> Text { send(player, "{line}\n") }

fn connect(player: Str) { expect receive(player) == guide.welcome }

test "a typo doesn't end the connection, and quit does" with scenarios {
  with_server(() => {
    connect("ann")
    expect say("ann", "hlep") == "That isn't a command. Type 'help' for the list.\n"
    expect say("ann", "") == ""
    expect say("ann", "  HELP \r") == guide.help

    reply = write_bytes("ann", "quit\nhelp\n", 1s)
    expect reply.bytes() == "Goodbye.\n"
    expect reply.is_closed()
  })
}

test "gardens shows every map" with scenarios {
  with_server(() => {
    connect("ann")
    maps = say("ann", "gardens")
    expect maps.starts_with("The patio, up to 5 turns:\n")
    expect maps.count("(G)") == 3
  })
}

// Bids `bid`, or the whole purse if that's less, and takes the first move on offer. Returns the
// match's last message.
fn play_to_the_end(player: Str, take message: Text, bid: Int) -> Text {
  while not message.contains("REVIEW") {
    question = message.lines().last() else panic("there's no prompt")
    answer = if question.strip_prefix("Your move: ") is some(moves) {
      moves.trim_suffix("?").cut(',').0
    } else {
      purse =
        question.trim_prefix("Your bid, 0 to ").trim_suffix("?").to_int() else panic("no prompt")
      "{min(bid, purse)}"
    }

    message = say(player, answer)
  }

  message
}

test "a player can take either side against the server, and then play again" with scenarios {
  side = each("eagle", "lion")
  with_server(() => {
    connect("ann")
    opening = say("ann", "play {side} maze fierce")
    expect opening.starts_with("The match is in the maze, against the fierce server.\n")
    expect opening.contains("You are the {side}")
    expect opening.ends_with("The {side} has the feather.\nYour bid, 0 to 20?\n")
    expect say("ann", "play") == "You're already at a table. Type 'leave' first.\n"

    ending = play_to_the_end("ann", opening, 20)
    expect ending.contains("Turn 1, a decisive bid: the {side} bid 20")
    expect ending.contains("A bid of 4 would have kept it won for the {side}.")
    expect say("ann", "bid 1") == "You aren't in a match. Type 'play' to start one.\n"
    expect say("ann", "play").contains("Turn 1.")
  })
}

test "a player may think for as long as they like, and may leave" with scenarios {
  with_server(() => {
    connect("ann")
    opening = say("ann", "play")
    wait(24h)
    expect opening.ends_with(say("ann", "look"))
    expect say("ann", "leave") == "You leave the table.\n"
    expect say("ann", "look") == "You aren't in a match. Type 'play' to start one.\n"
  })
}

test "a line that's too long ends the connection" with scenarios {
  with_server(() => {
    connect("ann")
    expect say("ann", "x".repeat(300)) == "That line is too long. Goodbye.\n"
  })
}

test "a client that never says anything is dropped" with scenarios {
  with_server(() => {
    connect("ann")
    wait(11m)
    expect receive("ann") == "You've been quiet for too long. Goodbye.\n"
  })
}

test "a shutdown doesn't wait for a player who is thinking" with scenarios {
  with_server(() => {
    connect("ann")
    since = checkpoint()
    send_sigterm()
    expect since.exit_codes() == [0]
    expect checkpoint().at - since.at < 1000
    expect receive("ann") == "The server is shutting down. Goodbye.\n"
  })
}
