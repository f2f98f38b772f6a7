// These tests run the real main on a simulated network and clock.
import tasks
import server/scenarios { checkpoint, close, send_sigterm, wait, write_bytes }
import ./guide
import ./harness/client { connect, receive, say, send }
import ./harness/expected {
  already_seated, last_lines, lion_has_left, lion_is_out_of_time, no_free_seat, no_tables,
  not_a_command, not_in_a_match, out_of_time, waiting_at, you_leave,
}
import ./harness/matches {
  Seat, place_bob, play_to_the_end, play_up_to_the_last_move, seat_ann_and_bob,
}

pub fn with_server(scenario: fn()) {
  scenarios.run(main, settings: ["--listen", "127.0.0.1:8090"], scenario)
}

test "a typo doesn't end the connection, and quit does" with scenarios {
  with_server(() => {
    connect("ann")
    expect say("ann", "hlep") == not_a_command
    expect say("ann", "") == ""
    expect say("ann", "  HELP \r") == guide.help

    reply = write_bytes("ann", "quit\nhelp\n", 1s)
    expect reply.bytes() == "Goodbye.\n"
    expect reply.is_closed()
  })
}

test "gardens shows every map" with scenarios {
  with_server(() => {
    connect("ann")
    maps = say("ann", "gardens")
    expect maps.starts_with("The patio, up to 5 turns:\n")
    expect maps.count("(G)") == 3
  })
}

test "a player can take either side against the server, and then play again" with scenarios {
  side = each("eagle", "lion")
  with_server(() => {
    connect("ann")
    opening = say("ann", "play {side} maze fierce")
    expect opening.starts_with("The match is in the maze, against the fierce server.\n")
    expect opening.contains("You are the {side}")
    expect opening.ends_with("The {side} has the feather.\nYour bid, 0 to 20?\n")
    expect say("ann", "play") == already_seated

    ending = play_to_the_end("ann", opening, 20)
    expect ending.contains("Turn 1, a decisive bid: the {side} bid 20")
    expect ending.contains("A bid of 4 would have kept it won for the {side}.")
    expect say("ann", "bid 1") == not_in_a_match
    expect say("ann", "play").contains("Turn 1.")
  })
}

test "a bid below 0 is told so, and isn't called too much" with scenarios {
  with_server(() => {
    connect("ann")
    _ = say("ann", "play")
    for line in ["-1", "bid -7", "-99999999999999999999"] {
      expect say("ann", line) == "You can't bid less than 0.\nYour bid, 0 to 20?\n"
    }

    expect say("ann", "21") == "You can't bid that much.\nYour bid, 0 to 20?\n"
  })
}

test "two players play a match, and both get the review" with scenarios {
  with_server(() => {
    _ = seat_ann_and_bob()
    expect say("ann", "5") == "You bid 5. Waiting for the lion.\n"
    expect receive("bob") == "The eagle has bid.\nYour bid, 0 to 20?\n"
    expect say("bob", "5").ends_with("Your move: walk left, pounce left?\n")
    expect receive("ann").starts_with("Bids: eagle 5, lion 5. A tie! The lion pays 5")
    expect say("ann", "fl").starts_with("You have to win the bid")
    _ = say("bob", "pl")

    _ = say("ann", "1")
    _ = say("bob", "0")
    _ = say("ann", "wl")
    _ = say("ann", "0")
    _ = say("bob", "1")
    bob = say("bob", "wr")
    ann = receive("ann")
    expect bob.contains("The griffin eats the mice. You win!")
    expect ann.contains("The griffin eats the mice. You lose")
    expect bob.contains("3     0 of 24*   1 of 16    lion walks right    won for the lion\n")
    review = say("ann", "review")
    expect review.starts_with("REVIEW\n")
    expect ann.ends_with(review + last_lines(3)) and bob.ends_with(review + last_lines(2))
  })
}

test "a third player can't take a seat, act for one or hear the match" with scenarios {
  with_server(() => {
    _ = seat_ann_and_bob()
    connect("eve")
    expect say("eve", "join 1") == no_free_seat
    expect say("eve", "bid 20") == not_in_a_match
    _ = say("ann", "3")
    expect say("bob", "4").contains("Bids: eagle 3, lion 4.")
    expect receive("eve") == ""
  })
}

test "when several join at once, just one gets the seat" with scenarios {
  with_server(() => {
    _ = say("ann", "host")
    for i in 0..3 { connect("guest {i}") }
    replies = simulate(only: [], () => tasks.map_index(3, i => say("guest {i}", "join 1")))
    expect replies.count(reply => reply.contains("You are the lion")) == 1
    expect replies.count(reply => reply == no_free_seat) == 2
    expect receive("ann").count("Turn 1.") == 1
  })
}

test "bids that arrive together are settled once" with scenarios {
  with_server(() => {
    _ = seat_ann_and_bob()
    lines = [("ann", "7"), ("bob", "2")]
    replies =
      simulate(only: [], () => tasks.map(lines, ((who, bid)) => say(who, bid) + receive(who)))
    for reply in replies { expect reply.count("Purses: eagle 13, lion 27.") == 1 }
  })
}

test "the server takes over from a player who goes, and their bid stands" with scenarios {
  how = each("leave", "quit", "hang up")
  with_server(() => {
    _ = seat_ann_and_bob()
    _ = say("bob", "6")
    _ = receive("ann")
    if how == "hang up" { close("bob") } else { _ = say("bob", how) }
    expect receive("ann") == "{lion_has_left}Your bid, 0 to 20?\n"

    reply = say("ann", "2")
    expect reply.starts_with("Bids: eagle 2, lion 6.")
    expect play_to_the_end("ann", reply, 3).contains("The griffin eats")
  })
}

test "the one who stays can finish, wherever in a turn the other is cut off" with scenarios {
  // Bob goes before the bids, after Ann's, when it's his move, or when it's hers.
  bids: List<(Text, Text)> =
    each([], [("ann", "3")], [("ann", "3"), ("bob", "4")], [("ann", "4"), ("bob", "3")])
  how = each("hang up", "long line")
  with_server(() => {
    _ = seat_ann_and_bob()
    for (who, bid) in bids { _ = say(who, bid) }
    _ = receive("ann")
    if how == "hang up" { close("bob") } else { _ = say("bob", "x".repeat(300)) }

    message = receive("ann")
    expect message.starts_with(lion_has_left)
    expect play_to_the_end("ann", message, 3).contains("The griffin eats")
  })
}

test "the one who stays can finish, when the other is dropped for half a line" with scenarios {
  has_bid = each(false, true)
  with_server(() => {
    _ = send("bob", "host lion patio\nwal")
    wait(9m)
    _ = say("ann", "join 1")
    if has_bid { _ = say("ann", "3") }
    wait(1m)
    message = receive("ann")
    expect message.starts_with(lion_has_left)
    expect play_to_the_end("ann", message, 3).contains("The griffin eats")
  })
}

test "a bid isn't lost if the other player goes at the same moment" with scenarios {
  with_server(() => {
    _ = seat_ann_and_bob()
    lines = [("ann", "7"), ("bob", "quit")]
    replies = simulate(only: [], () => tasks.map(lines, ((who, line)) => say(who, line)))
    message = replies[0] + receive("ann")
    expect message.count("The lion has left") == 1 and message.count("Bids: eagle 7, lion ") == 1
    expect play_to_the_end("ann", message, 3).contains("The griffin eats")
  })
}

test "both players can go at the same moment, and then play again" with scenarios {
  with_server(() => {
    _ = seat_ann_and_bob()
    _ = say("ann", "7")
    replies = simulate(only: [], () => tasks.map(["ann", "bob"], who => say(who, "leave")))
    for reply in replies { expect reply.ends_with(you_leave) }
    for who in ["ann", "bob"] { expect say(who, "play").ends_with("Your bid, 0 to 20?\n") }
  })
}

test "a player who comes back doesn't get the seat, or its news" with scenarios {
  with_server(() => {
    _ = seat_ann_and_bob()
    _ = say("bob", "6")
    close("bob")
    connect("bob")
    expect say("bob", "join 1") == no_free_seat
    expect say("bob", "look") == not_in_a_match
    expect say("ann", "2").contains("Bids: eagle 2, lion 6.")
    expect receive("bob") == ""
  })
}

test "a table closes when its host goes" with scenarios {
  with_server(() => {
    connect("bob")
    _ = say("ann", "host")
    expect say("ann", "join 1") == already_seated
    close("ann")
    wait(1s)
    expect say("bob", "tables") == no_tables
    expect say("bob", "join 1") == no_free_seat
  })
}

test "a new table is listed first, and one that isn't listed can still be joined" with scenarios {
  with_server(() => {
    for i in 1..=21 { _ = say("host {i}", "host") }
    var listed = ""
    for table in reverse 2..=21 {
      listed.add("Type 'join {table}' to be the lion in the orchard.\n")
    }

    connect("bob")
    expect say("bob", "tables") == "{listed}And 1 more.\n"
    expect say("bob", "join 1").ends_with("Your bid, 0 to 20?\n")
    expect say("bob", "tables") == listed
  })
}

test "a line that's too long ends the connection" with scenarios {
  with_server(() => {
    connect("ann")
    expect say("ann", "x".repeat(300)) == "That line is too long. Goodbye.\n"
  })
}

// A scene has no memory limit, which is what sets the number of places in the built server.
pub fn with_places(places: Int, scenario: fn()) {
  scenarios.run(
    () => {
      serve(listener.Options { ..talk.options, max_connections: places })
      0
    },
    settings: ["--listen", "127.0.0.1:8090"],
    scenario,
  )
}

test "a shutdown doesn't wait for a player who is thinking" with scenarios {
  with_server(() => {
    connect("ann")
    since = checkpoint()
    send_sigterm()
    expect since.exit_codes() == [0]
    expect checkpoint().at - since.at < 1000
    expect receive("ann") == "The server is shutting down. Goodbye.\n"
  })
}

test "help and the rules mention gifts" {
  expect guide.help.contains("\ngive 5 ") and guide.rules.contains("'give 5' moves 5 tokens")
}

const head_start = "Purses: eagle 25, lion 15. The lion has the feather.\n"
const lion_gives_five = "The lion gives 5 to the eagle.\n{head_start}"
const no_gifts = "Gifts are only for matches between two people.\n"
const too_late = "It's too late to give tokens.\n"
const bad_gift = "A gift is from 1 token up to your whole purse.\n"
const review_with_a_head_start = """
  REVIEW
  "Won" means that side could force a win, whatever the other did.
  "Open" means that neither could. A star marks the feather.
    turn  eagle bid  lion bid   step                afterward
                                (start)             won for the eagle
    1     4 of 25    0 of 15*   eagle flies right   won for the eagle
    2     1 of 21    1 of 19*   lion pounces right  won for the eagle
    3     2 of 22*   9 of 18    lion walks left     won for the eagle
    4     10 of 31*  5 of 9     eagle flies right   won for the eagle
  Turn 3, a decisive bid: the eagle bid 2, which left it won for the lion.
    A bid of 18 to 22 would have kept it won for the eagle.
  Turn 3, a decisive step: the lion chose 'walk left', which left it won for the eagle.
    Choosing 'pounce left' would have kept it won for the lion.

  """

test "a match, its review and its retries go by the purses that a gift left" with scenarios {
  with_server(() => {
    _ = seat_ann_and_bob()
    expect say("bob", "give 5") == "{lion_gives_five}Your bid, 0 to 15?\n"
    expect receive("ann") == "{lion_gives_five}Your bid, 0 to 25?\n"
    for who in ["ann", "bob"] { expect say(who, "look").contains(head_start) }
    expect say("bob", "16") == "You can't bid that much.\nYour bid, 0 to 15?\n"

    play_up_to_the_last_move()
    ending = review_with_a_head_start + last_lines(1)
    expect say("ann", "fly right").ends_with("You win!\n\n{ending}")
    expect receive("bob").ends_with(ending)

    opening = say("ann", "retry")
    expect opening.contains("\nTurn 1. ") and opening.contains(head_start)
    expect say("ann", "hint") == "A bid of 1 to 10 would keep it won for you.\nYour bid, 0 to 25?\n"
    expect say("ann", "give 1") == "{no_gifts}Your bid, 0 to 25?\n"
    expect say("bob", "retry 3").contains("Purses: eagle 22, lion 18. The eagle has the feather.\n")
    _ = say("bob", "leave")
    expect say("bob", "play lion patio").contains("Purses: eagle 20, lion 20.")
  })
}

test "both players can give, more than once, and down to an empty purse" with scenarios {
  with_server(() => {
    _ = seat_ann_and_bob()
    _ = say("bob", "give 5")
    _ = receive("ann")
    gift = "The eagle gives 2 to the lion.\nPurses: eagle 23, lion 17. The lion has the feather.\n"
    expect say("ann", "GIVE 2") == "{gift}Your bid, 0 to 23?\n"
    expect receive("bob") == "{gift}Your bid, 0 to 17?\n"
    expect say("bob", "give 17")
      .ends_with("Purses: eagle 40, lion 0. The lion has the feather.\nYour bid, 0 to 0?\n")
    expect say("bob", "give 1") == "{bad_gift}Your bid, 0 to 0?\n"

    _ = say("ann", "0")
    tie = "Bids: eagle 0, lion 0. A tie! The lion pays 0, hands over the feather and steers.\n"
    expect say("bob", "0").contains(tie) and receive("ann").starts_with(tie)
  })
}

test "a player can give after the other has bid, but not once the bids are revealed"
    with scenarios {
  with_server(() => {
    _ = seat_ann_and_bob()
    _ = say("ann", "7")
    _ = receive("bob")
    expect say("bob", "give 5") == "{lion_gives_five}Your bid, 0 to 15?\n"
    expect receive("ann") == "{lion_gives_five}You bid 7. Waiting for the lion.\n"
    expect say("bob", "7").contains("Purses: eagle 32, lion 8. The eagle has the feather.\n")
    _ = receive("ann")
    expect say("ann", "give 1") == "{too_late}Waiting for the lion to move.\n"
    expect say("bob", "walk left").starts_with("The lion walks left.\n")
    expect say("bob", "give 99") == "{too_late}Your bid, 0 to 8?\n"
  })
}

test "a gift that's out of range or mistyped changes nothing, and the other isn't told"
    with scenarios {
  with_server(() => {
    _ = seat_ann_and_bob()
    for amount in ["0", "-3", "21", "99999999999999999999", "-99999999999999999999"] {
      expect say("ann", "give {amount}") == "{bad_gift}Your bid, 0 to 20?\n"
    }

    for line in ["give", "give five", "give 1 2"] { expect say("ann", line) == not_a_command }

    expect receive("bob") == ""
    for who in ["ann", "bob"] {
      expect say(who, "look").contains("Purses: eagle 20, lion 20.")
    }
  })
}

test "a player who has bid can't give, so their bid stays covered and secret" with scenarios {
  bid = each(0, 7, 20)
  with_server(() => {
    _ = seat_ann_and_bob()
    waiting = say("ann", "{bid}")
    _ = receive("bob")
    for amount in [1, 20] {
      expect say("ann", "give {amount}") == "You can't give tokens once you've bid.\n{waiting}"
    }

    expect say("ann", "give 21") == bad_gift + waiting
    expect receive("bob") == ""
    expect say("bob", "0").starts_with("Bids: eagle {bid}, lion 0.")
  })
}

test "a gift doesn't restart the clock, and stands when its giver runs out of time" with scenarios {
  with_server(() => {
    watch = seat_ann_and_bob()
    watch.wait_until(1m)
    _ = say("bob", "give 5")
    _ = receive("ann")
    expect watch.receive_at(1m + 30s, "ann") == "You have 30 seconds left.\nYour bid, 0 to 25?\n"
    expect receive("bob") == "You have 30 seconds left.\nYour bid, 0 to 15?\n"
    watch.wait_until(1m + 45s)
    _ = say("ann", "25")
    _ = receive("bob")

    expect watch.receive_at(2m, "bob") == out_of_time
    message = receive("ann")
    expect message.starts_with(lion_is_out_of_time)
    expect message.contains("Purses: eagle 0, lion 40. The lion has the feather.\n")
    expect say("ann", "give 0") == "{no_gifts}Your move: walk left, fly right?\n"
  })
}

test "outside a match, a gift is answered as look is, and isn't kept for later" with scenarios {
  with_server(() => {
    connect("ann")
    expect say("ann", "give 5") == not_in_a_match
    _ = say("ann", "host")
    expect say("ann", "give 5") == waiting_at(1)
    expect say("bob", "join 1").contains("Purses: eagle 20, lion 20.")
  })
}

test "gifts that arrive together are each made once" with scenarios {
  with_server(() => {
    _ = seat_ann_and_bob()
    lines = [("ann", "give 2"), ("bob", "give 7")]
    replies =
      simulate(only: [], () => tasks.map(lines, ((who, line)) => say(who, line) + receive(who)))
    for reply in replies {
      expect reply.count(" gives ") == 2 and reply.count(head_start) == 1
    }
  })
}

test "a gift that comes as the other player leaves is either made or refused" with scenarios {
  with_server(() => {
    _ = seat_ann_and_bob()
    lines = [("ann", "leave"), ("bob", "give 5")]
    replies = simulate(only: [], () => tasks.map(lines, ((who, line)) => say(who, line)))
    is_made = replies[1].contains(lion_gives_five)
    expect replies[1].contains(no_gifts) != is_made
    expect say("bob", "look").ends_with("Your bid, 0 to {if is_made { 15 } else { 20 }}?\n")
  })
}

const big = "9".repeat(30)

test "a very long bid is judged by its value" with scenarios {
  with_server(() => {
    _ = seat_ann_and_bob()
    question = "Your bid, 0 to 20?\n"
    too_much: List<Text> = [
      "bid 9223372036854775808",
      "18446744073709551617",
      "bid {big}",
      "bid +{big}",
      "9".repeat(256),
    ]
    for line in too_much {
      expect say("ann", line) == "You can't bid that much.\n{question}"
    }

    expect say("ann", "bid -{big}") == "You can't bid less than 0.\n{question}"
    expect say("ann", "{big}x") == not_a_command
    expect receive("bob") == ""

    waiting = "You bid 7. Waiting for the lion.\n"
    expect say("ann", "0".repeat(40) + "7") == waiting
    expect say("ann", big) == "You've already bid this turn.\n{waiting}"
    expect say("ann", "give 5") == "You can't give tokens once you've bid.\n{waiting}"

    bids = "Bids: eagle 7, lion 3. The eagle pays 7 and steers.\n"
    expect say("bob", "3").contains(bids) and receive("ann").starts_with(bids)
  })
}

test "outside a match, a very long number is refused as a short one is" with scenarios {
  with_server(() => {
    _ = say("ann", "host")
    expect say("ann", big) == waiting_at(1)
    expect say("ann", "join {big}") == already_seated

    connect("bob")
    expect say("bob", big) == not_in_a_match
    for table in [big[..], "-{big}", "18446744073709551617"] {
      expect say("bob", "join {table}") == no_free_seat
    }

    expect say("bob", "join 1")
      .starts_with("The match is in the orchard, against another player.\n")
  })
}

type Digit = Int where 0 <= it <= 9
type Width = Int where 0 <= it <= 100

test "wherever a player is, a long number is answered as a short one on the same side is" (
  seat: Seat,
  digits: [Digit; 20],
  zeros: Width,
  nines: Width,
) with scenarios {
  long = "0".repeat(zeros) + "1" + digits.map(digit => "{digit}").join("") + "9".repeat(nines)
  with_server(() => {
    place_bob(seat)
    for form in ["#", "bid #", "give #", "join #", "retry #", "retry # fierce", "retry gentle #"] {
      for sign in ["", "+", "-"] {
        short = say("bob", form.replace("#", "{sign}999"))
        expect short != not_a_command
        expect say("bob", form.replace("#", "{sign}{long}")) == short
      }
    }
  })
}
