// Players who leave, quit or are cut off in the middle of a match. slow/vanish.py tries a network
// that goes dead.
import tasks
import server/scenarios { close, wait }
import ../harness/client { connect, receive, say, send }
import ../harness/expected { lion_has_left, no_free_seat, not_in_a_match, you_leave }
import ../harness/matches { play_to_the_end, seat_ann_and_bob }
import ../main { with_server }

test "the server takes over from a player who goes, and their bid stands" with scenarios {
  how = each("leave", "quit", "hang up")
  with_server(() => {
    _ = seat_ann_and_bob()
    _ = say("bob", "6")
    _ = receive("ann")
    if how == "hang up" { close("bob") } else { _ = say("bob", how) }
    expect receive("ann") == "{lion_has_left}Your bid, 0 to 20?\n"

    reply = say("ann", "2")
    expect reply.starts_with("Bids: eagle 2, lion 6.")
    expect play_to_the_end("ann", reply, 3).contains("The griffin eats")
  })
}

test "the one who stays can finish, wherever in a turn the other is cut off" with scenarios {
  // Bob goes before the bids, after Ann's, when it's his move, or when it's hers.
  bids: List<(Text, Text)> =
    each([], [("ann", "3")], [("ann", "3"), ("bob", "4")], [("ann", "4"), ("bob", "3")])
  how = each("hang up", "long line")
  with_server(() => {
    _ = seat_ann_and_bob()
    for (who, bid) in bids { _ = say(who, bid) }
    _ = receive("ann")
    if how == "hang up" { close("bob") } else { _ = say("bob", "x".repeat(300)) }

    message = receive("ann")
    expect message.starts_with(lion_has_left)
    expect play_to_the_end("ann", message, 3).contains("The griffin eats")
  })
}

test "the one who stays can finish, when the other is dropped for half a line" with scenarios {
  has_bid = each(false, true)
  with_server(() => {
    _ = send("bob", "host lion patio\nwal")
    wait(9m)
    _ = say("ann", "join 1")
    if has_bid { _ = say("ann", "3") }
    wait(1m)
    message = receive("ann")
    expect message.starts_with(lion_has_left)
    expect play_to_the_end("ann", message, 3).contains("The griffin eats")
  })
}

test "a bid isn't lost if the other player goes at the same moment" with scenarios {
  with_server(() => {
    _ = seat_ann_and_bob()
    lines = [("ann", "7"), ("bob", "quit")]
    replies = simulate(only: [], () => tasks.map(lines, ((who, line)) => say(who, line)))
    message = replies[0] + receive("ann")
    expect message.count("The lion has left") == 1 and message.count("Bids: eagle 7, lion ") == 1
    expect play_to_the_end("ann", message, 3).contains("The griffin eats")
  })
}

test "both players can go at the same moment, and then play again" with scenarios {
  with_server(() => {
    _ = seat_ann_and_bob()
    _ = say("ann", "7")
    replies = simulate(only: [], () => tasks.map(["ann", "bob"], who => say(who, "leave")))
    for reply in replies { expect reply.ends_with(you_leave) }
    for who in ["ann", "bob"] { expect say(who, "play").ends_with("Your bid, 0 to 20?\n") }
  })
}

test "a player who comes back doesn't get the seat, or its news" with scenarios {
  with_server(() => {
    _ = seat_ann_and_bob()
    _ = say("bob", "6")
    close("bob")
    connect("bob")
    expect say("bob", "join 1") == no_free_seat
    expect say("bob", "look") == not_in_a_match
    expect say("ann", "2").contains("Bids: eagle 2, lion 6.")
    expect receive("bob") == ""
  })
}
