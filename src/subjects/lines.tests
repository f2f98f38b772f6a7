// Lines that are answered wherever a player is: typos, the fixed texts, and lines that are too
// long.
import server/scenarios { write_bytes }
import ../guide
import ../harness/client { connect, say }
import ../harness/expected { not_a_command }
import ../main { with_server }

test "a typo doesn't end the connection, and quit does" with scenarios {
  with_server(() => {
    connect("ann")
    expect say("ann", "hlep") == not_a_command
    expect say("ann", "") == ""
    expect say("ann", "  HELP \r") == guide.help

    reply = write_bytes("ann", "quit\nhelp\n", 1s)
    expect reply.bytes() == "Goodbye.\n"
    expect reply.is_closed()
  })
}

test "gardens shows every map" with scenarios {
  with_server(() => {
    connect("ann")
    maps = say("ann", "gardens")
    expect maps.starts_with("The patio, up to 5 turns:\n")
    expect maps.count("(G)") == 3
  })
}

test "a line that's too long ends the connection" with scenarios {
  with_server(() => {
    connect("ann")
    expect say("ann", "x".repeat(300)) == "That line is too long. Goodbye.\n"
  })
}
