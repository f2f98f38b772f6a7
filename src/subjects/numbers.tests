// Numbers that are below 0 or very long. ../command.tests has the words that aren't numbers at all.
import server/scenarios
import ../harness/client { connect, receive, say }
import ../harness/expected {
  already_seated, no_free_seat, not_a_command, not_in_a_match, waiting_at,
}
import ../harness/matches { Seat, place_bob, seat_ann_and_bob }
import ../harness/sitting { Sitting }
import ../main { with_server }

const big = "9".repeat(30)
type Digit = Int where 0 <= it <= 9
type Width = Int where 0 <= it <= 100

test "a bid below 0 is told so, and isn't called too much" with scenarios {
  with_server(() => {
    connect("ann")
    _ = say("ann", "play")
    for line in ["-1", "bid -7", "-99999999999999999999"] {
      expect say("ann", line) == "You can't bid less than 0.\nYour bid, 0 to 20?\n"
    }

    expect say("ann", "21") == "You can't bid that much.\nYour bid, 0 to 20?\n"
  })
}

test "a bid of any size below 0 is told so, unless its player has already bid" (
  digits: List<u64>,
  has_bid: Bool,
) {
  var sitting = Sitting(:patio, :eagle, :stays)
  if has_bid { sitting.say(0, "3") }
  sitting.say(0, "{each("", "bid ")}-1{digits.first_items(3).map(part => "{part}").join("")}")
  expect sitting.sent[0].ends_with(
    if has_bid {
      "You've already bid this turn.\nYou bid 3. Waiting for the lion.\n"
    } else {
      "You can't bid less than 0.\nYour bid, 0 to 20?\n"
    }
  )
}

test "a very long bid is judged by its value" with scenarios {
  with_server(() => {
    _ = seat_ann_and_bob()
    question = "Your bid, 0 to 20?\n"
    too_much: List<Text> = [
      "bid 9223372036854775808",
      "18446744073709551617",
      "bid {big}",
      "bid +{big}",
      "9".repeat(256),
    ]
    for line in too_much {
      expect say("ann", line) == "You can't bid that much.\n{question}"
    }

    expect say("ann", "bid -{big}") == "You can't bid less than 0.\n{question}"
    expect say("ann", "{big}x") == not_a_command
    expect receive("bob") == ""

    waiting = "You bid 7. Waiting for the lion.\n"
    expect say("ann", "0".repeat(40) + "7") == waiting
    expect say("ann", big) == "You've already bid this turn.\n{waiting}"
    expect say("ann", "give 5") == "You can't give tokens once you've bid.\n{waiting}"

    bids = "Bids: eagle 7, lion 3. The eagle pays 7 and steers.\n"
    expect say("bob", "3").contains(bids) and receive("ann").starts_with(bids)
  })
}

test "outside a match, a very long number is refused as a short one is" with scenarios {
  with_server(() => {
    _ = say("ann", "host")
    expect say("ann", big) == waiting_at(1)
    expect say("ann", "join {big}") == already_seated

    connect("bob")
    expect say("bob", big) == not_in_a_match
    for table in [big[..], "-{big}", "18446744073709551617"] {
      expect say("bob", "join {table}") == no_free_seat
    }

    expect say("bob", "join 1")
      .starts_with("The match is in the orchard, against another player.\n")
  })
}

test "wherever a player is, a long number is answered as a short one on the same side is" (
  seat: Seat,
  digits: [Digit; 20],
  zeros: Width,
  nines: Width,
) with scenarios {
  long = "0".repeat(zeros) + "1" + digits.map(digit => "{digit}").join("") + "9".repeat(nines)
  with_server(() => {
    place_bob(seat)
    for form in ["#", "bid #", "give #", "join #", "retry #", "retry # fierce", "retry gentle #"] {
      for sign in ["", "+", "-"] {
        short = say("bob", form.replace("#", "{sign}999"))
        expect short != not_a_command
        expect say("bob", form.replace("#", "{sign}{long}")) == short
      }
    }
  })
}
