// Lines that never reach the lobby: typos, requests for a fixed text, and lines that are too long.
import server/scenarios { write_bytes }
import ../guide
import ../harness/client { connect, receive, say, send }
import ../harness/expected { not_a_command, not_in_a_match }
import ../harness/matches { seat_ann_and_bob }
import ../main { with_server }

test "a typo doesn't end the connection, and quit does" with scenarios {
  with_server(() => {
    connect("ann")
    expect say("ann", "hlep") == not_a_command
    expect say("ann", "") == ""
    expect say("ann", "  HELP \r") == guide.help

    reply = write_bytes("ann", "quit\nhelp\n", 1s)
    expect reply.bytes() == "Goodbye.\n"
    expect reply.is_closed()
  })
}

test "gardens shows every map" with scenarios {
  with_server(() => {
    connect("ann")
    maps = say("ann", "gardens")
    expect maps.starts_with("The patio, up to 5 turns:\n")
    expect maps.count("(G)") == 3
  })
}

test "a line that's too long ends the connection" with scenarios {
  with_server(() => {
    connect("ann")
    expect say("ann", "x".repeat(300)) == "That line is too long. Goodbye.\n"
  })
}

test "a line may have 256 bytes before its end, and no more" with scenarios {
  ending = each("\n", "\r\n")
  with_server(() => {
    connect("ann")
    expect send("ann", "look".pad_end(256) + ending) == not_in_a_match

    reply = write_bytes("ann", "look".pad_end(257) + ending, 1s)
    expect reply.bytes() == "That line is too long. Goodbye.\n"
    expect reply.is_closed()
  })
}

test "a line that isn't text is answered as a typo is, and the match goes on" with scenarios {
  with_server(() => {
    _ = seat_ann_and_bob()
    expect write_bytes("ann", [0xff, 0xfe, '\n'], 1s).bytes() == not_a_command
    expect receive("bob") == ""
    expect say("ann", "5") == "You bid 5. Waiting for the lion.\n"
  })
}
