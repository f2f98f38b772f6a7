// These tests run the real main on a simulated network and clock.
import server/scenarios { checkpoint, send_sigterm, wait, write_bytes }
import ./guide

fn with_server(scenario: fn()) {
  scenarios.run(main, settings: ["--listen", "127.0.0.1:8090"], scenario)
}

// Sends text on the named connection, which stays open, and returns what arrives within a second.
fn send(player: Str, text: Str) -> Text { write_bytes(player, text, 1s).bytes().utf8_lossy() }

fn receive(player: Str) -> Text { send(player, "") }

fn say(player: Str, line: Str) -> Text { send(player, "{line}\n") }

fn connect(player: Str) { expect receive(player) == guide.welcome }

test "a typo doesn't end the connection, and quit does" with scenarios {
  with_server(() => {
    connect("ann")
    expect say("ann", "hlep") == "That isn't a command. Type 'help' for the list.\n"
    expect say("ann", "") == ""
    expect say("ann", "  HELP \r") == guide.help

    reply = write_bytes("ann", "quit\nhelp\n", 1s)
    expect reply.bytes() == "Goodbye.\n"
    expect reply.is_closed()
  })
}

test "gardens shows every map" with scenarios {
  with_server(() => {
    connect("ann")
    maps = say("ann", "gardens")
    expect maps.starts_with("The patio, up to 5 turns:\n")
    expect maps.count("(G)") == 3
  })
}

test "a line that's too long ends the connection" with scenarios {
  with_server(() => {
    connect("ann")
    expect say("ann", "x".repeat(300)) == "That line is too long. Goodbye.\n"
  })
}

test "a client that never says anything is dropped" with scenarios {
  with_server(() => {
    connect("ann")
    wait(11m)
    expect receive("ann") == "You've been quiet for too long. Goodbye.\n"
  })
}

test "a shutdown doesn't wait for a player who is thinking" with scenarios {
  with_server(() => {
    connect("ann")
    since = checkpoint()
    send_sigterm()
    expect since.exit_codes() == [0]
    expect checkpoint().at - since.at < 1000
    expect receive("ann") == "The server is shutting down. Goodbye.\n"
  })
}
