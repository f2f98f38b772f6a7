// These tests run the real main on a simulated network and clock.
import tasks
import server/scenarios { checkpoint, close, send_sigterm, wait, write_bytes }
import ./guide
import ./harness/client { connect, receive, say }
import ./harness/expected {
  already_seated, last_lines, no_free_seat, no_tables, not_a_command, not_in_a_match,
}
import ./harness/matches { play_to_the_end, seat_ann_and_bob }

pub fn with_server(scenario: fn()) {
  scenarios.run(main, settings: ["--listen", "127.0.0.1:8090"], scenario)
}

test "a typo doesn't end the connection, and quit does" with scenarios {
  with_server(() => {
    connect("ann")
    expect say("ann", "hlep") == not_a_command
    expect say("ann", "") == ""
    expect say("ann", "  HELP \r") == guide.help

    reply = write_bytes("ann", "quit\nhelp\n", 1s)
    expect reply.bytes() == "Goodbye.\n"
    expect reply.is_closed()
  })
}

test "gardens shows every map" with scenarios {
  with_server(() => {
    connect("ann")
    maps = say("ann", "gardens")
    expect maps.starts_with("The patio, up to 5 turns:\n")
    expect maps.count("(G)") == 3
  })
}

test "a player can take either side against the server, and then play again" with scenarios {
  side = each("eagle", "lion")
  with_server(() => {
    connect("ann")
    opening = say("ann", "play {side} maze fierce")
    expect opening.starts_with("The match is in the maze, against the fierce server.\n")
    expect opening.contains("You are the {side}")
    expect opening.ends_with("The {side} has the feather.\nYour bid, 0 to 20?\n")
    expect say("ann", "play") == already_seated

    ending = play_to_the_end("ann", opening, 20)
    expect ending.contains("Turn 1, a decisive bid: the {side} bid 20")
    expect ending.contains("A bid of 4 would have kept it won for the {side}.")
    expect say("ann", "bid 1") == not_in_a_match
    expect say("ann", "play").contains("Turn 1.")
  })
}

test "two players play a match, and both get the review" with scenarios {
  with_server(() => {
    _ = seat_ann_and_bob()
    expect say("ann", "5") == "You bid 5. Waiting for the lion.\n"
    expect receive("bob") == "The eagle has bid.\nYour bid, 0 to 20?\n"
    expect say("bob", "5").ends_with("Your move: walk left, pounce left?\n")
    expect receive("ann").starts_with("Bids: eagle 5, lion 5. A tie! The lion pays 5")
    expect say("ann", "fl").starts_with("You have to win the bid")
    _ = say("bob", "pl")

    _ = say("ann", "1")
    _ = say("bob", "0")
    _ = say("ann", "wl")
    _ = say("ann", "0")
    _ = say("bob", "1")
    bob = say("bob", "wr")
    ann = receive("ann")
    expect bob.contains("The griffin eats the mice. You win!")
    expect ann.contains("The griffin eats the mice. You lose")
    expect bob.contains("3     0 of 24*   1 of 16    lion walks right    won for the lion\n")
    review = say("ann", "review")
    expect review.starts_with("REVIEW\n")
    expect ann.ends_with(review + last_lines(3)) and bob.ends_with(review + last_lines(2))
  })
}

test "a third player can't take a seat, act for one or hear the match" with scenarios {
  with_server(() => {
    _ = seat_ann_and_bob()
    connect("eve")
    expect say("eve", "join 1") == no_free_seat
    expect say("eve", "bid 20") == not_in_a_match
    _ = say("ann", "3")
    expect say("bob", "4").contains("Bids: eagle 3, lion 4.")
    expect receive("eve") == ""
  })
}

test "when several join at once, just one gets the seat" with scenarios {
  with_server(() => {
    _ = say("ann", "host")
    for i in 0..3 { connect("guest {i}") }
    replies = simulate(only: [], () => tasks.map_index(3, i => say("guest {i}", "join 1")))
    expect replies.count(reply => reply.contains("You are the lion")) == 1
    expect replies.count(reply => reply == no_free_seat) == 2
    expect receive("ann").count("Turn 1.") == 1
  })
}

test "bids that arrive together are settled once" with scenarios {
  with_server(() => {
    _ = seat_ann_and_bob()
    lines = [("ann", "7"), ("bob", "2")]
    replies =
      simulate(only: [], () => tasks.map(lines, ((who, bid)) => say(who, bid) + receive(who)))
    for reply in replies { expect reply.count("Purses: eagle 13, lion 27.") == 1 }
  })
}

test "a table closes when its host goes" with scenarios {
  with_server(() => {
    connect("bob")
    _ = say("ann", "host")
    expect say("ann", "join 1") == already_seated
    close("ann")
    wait(1s)
    expect say("bob", "tables") == no_tables
    expect say("bob", "join 1") == no_free_seat
  })
}

test "a new table is listed first, and one that isn't listed can still be joined" with scenarios {
  with_server(() => {
    for i in 1..=21 { _ = say("host {i}", "host") }
    var listed = ""
    for table in reverse 2..=21 {
      listed.add("Type 'join {table}' to be the lion in the orchard.\n")
    }

    connect("bob")
    expect say("bob", "tables") == "{listed}And 1 more.\n"
    expect say("bob", "join 1").ends_with("Your bid, 0 to 20?\n")
    expect say("bob", "tables") == listed
  })
}

test "a line that's too long ends the connection" with scenarios {
  with_server(() => {
    connect("ann")
    expect say("ann", "x".repeat(300)) == "That line is too long. Goodbye.\n"
  })
}

// A scene has no memory limit, which is what sets the number of places in the built server.
pub fn with_places(places: Int, scenario: fn()) {
  scenarios.run(
    () => {
      serve(listener.Options { ..talk.options, max_connections: places })
      0
    },
    settings: ["--listen", "127.0.0.1:8090"],
    scenario,
  )
}

test "a shutdown doesn't wait for a player who is thinking" with scenarios {
  with_server(() => {
    connect("ann")
    since = checkpoint()
    send_sigterm()
    expect since.exit_codes() == [0]
    expect checkpoint().at - since.at < 1000
    expect receive("ann") == "The server is shutting down. Goodbye.\n"
  })
}
