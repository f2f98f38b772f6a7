// How long a connection may stay quiet: 10 minutes before its first request or partway through a
// line, and otherwise an hour.
import server/scenarios { wait }
import ../harness/client { connect, expect_dropped_as_quiet, receive, say, send }
import ../harness/expected { no_tables, not_in_a_match, you_leave }
import ../main { with_server }

test "a client that never asks for anything, or sends half a line, gets 10 minutes" with scenarios {
  text = each("", "help\n", "wal", "play\nwal", "host\nwal")
  with_server(() => {
    connect("ann")
    _ = send("ann", text)
    wait(9m + 55s)
    expect receive("ann") == ""
    wait(5s)
    expect_dropped_as_quiet("ann")
  })
}

test "a player may think for most of an hour, time after time, and may leave" with scenarios {
  with_server(() => {
    connect("ann")
    opening = say("ann", "play")
    for _ in 0..25 {
      wait(59m)
      expect opening.ends_with(say("ann", "look"))
    }

    expect say("ann", "leave") == you_leave
    expect say("ann", "look") == not_in_a_match
  })
}

test "a player who is quiet for an hour is dropped, wherever they are" with scenarios {
  line = each("tables", "host", "play")
  with_server(() => {
    connect("ann")
    _ = say("ann", line)
    wait(59m + 55s)
    expect receive("ann") == ""
    wait(5s)
    expect_dropped_as_quiet("ann")
  })
}

test "an absent host's table goes after an hour" with scenarios {
  with_server(() => {
    _ = say("ann", "host")
    wait(59m)
    expect say("bob", "tables").ends_with("Type 'join 1' to be the lion in the orchard.\n")
    wait(1m)
    expect_dropped_as_quiet("ann")
    expect say("bob", "tables") == no_tables
  })
}

test "the hour starts again when a player is sent a line" with scenarios {
  with_server(() => {
    _ = say("ann", "host")
    wait(59m + 30s)
    _ = say("bob", "join 1")
    wait(90s)
    expect say("ann", "5").ends_with("You bid 5. Waiting for the lion.\n")
  })
}

test "the hour starts again when a player sends a line, even a blank one" with scenarios {
  with_server(() => {
    _ = say("ann", "host")
    wait(50m)
    expect say("ann", "") == ""
    wait(59m)
    expect receive("ann") == ""
    wait(1m)
    expect_dropped_as_quiet("ann")
  })
}

test "the hour doesn't start again for a byte of a line that never ends" with scenarios {
  with_server(() => {
    _ = say("ann", "host")
    for _ in 0..6 {
      wait(9m)
      expect send("ann", "x") == ""
    }

    wait(6m)
    expect_dropped_as_quiet("ann")
  })
}
