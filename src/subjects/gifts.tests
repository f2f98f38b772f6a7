// Giving the other player a head start. ../game.tests tries the same rules on a Game by itself.
import random
import tasks
import server/scenarios
import ../bidding { Side }
import ../guide
import ../harness/client { connect, receive, say }
import ../harness/expected {
  last_lines, lion_is_out_of_time, not_a_command, not_in_a_match, out_of_time, waiting_at,
}
import ../harness/matches { play_up_to_the_last_move, seat_ann_and_bob }
import ../harness/sitting { Sitting }
import ../layouts { Layout }
import ../main { with_server }
import ../model { Model }
import ../referee

const head_start = "Purses: eagle 25, lion 15. The lion has the feather.\n"
const lion_gives_five = "The lion gives 5 to the eagle.\n{head_start}"
const no_gifts = "Gifts are only for matches between two people.\n"
const too_late = "It's too late to give tokens.\n"
const bad_gift = "A gift is from 1 token up to your whole purse.\n"

const review_with_a_head_start = """
  REVIEW
  "Won" means that side could force a win, whatever the other did.
  "Open" means that neither could. A star marks the feather.
    turn  eagle bid  lion bid   step                afterward
                                (start)             won for the eagle
    1     4 of 25    0 of 15*   eagle flies right   won for the eagle
    2     1 of 21    1 of 19*   lion pounces right  won for the eagle
    3     2 of 22*   9 of 18    lion walks left     won for the eagle
    4     10 of 31*  5 of 9     eagle flies right   won for the eagle
  Turn 3, a decisive bid: the eagle bid 2, which left it won for the lion.
    A bid of 18 to 22 would have kept it won for the eagle.
  Turn 3, a decisive step: the lion chose 'walk left', which left it won for the eagle.
    Choosing 'pounce left' would have kept it won for the lion.

  """

test "help and the rules mention gifts" {
  expect guide.help.contains("\ngive 5 ") and guide.rules.contains("'give 5' moves 5 tokens")
}

test "a match, its review and its retries go by the purses that a gift left" with scenarios {
  with_server(() => {
    _ = seat_ann_and_bob()
    expect say("bob", "give 5") == "{lion_gives_five}Your bid, 0 to 15?\n"
    expect receive("ann") == "{lion_gives_five}Your bid, 0 to 25?\n"
    for who in ["ann", "bob"] { expect say(who, "look").contains(head_start) }
    expect say("bob", "16") == "You can't bid that much.\nYour bid, 0 to 15?\n"

    play_up_to_the_last_move()
    ending = review_with_a_head_start + last_lines(1)
    expect say("ann", "fly right").ends_with("You win!\n\n{ending}")
    expect receive("bob").ends_with(ending)

    opening = say("ann", "retry")
    expect opening.contains("\nTurn 1. ") and opening.contains(head_start)
    expect say("ann", "hint") == "A bid of 1 to 10 would keep it won for you.\nYour bid, 0 to 25?\n"
    expect say("ann", "give 1") == "{no_gifts}Your bid, 0 to 25?\n"
    expect say("bob", "retry 3").contains("Purses: eagle 22, lion 18. The eagle has the feather.\n")
    _ = say("bob", "leave")
    expect say("bob", "play lion patio").contains("Purses: eagle 20, lion 20.")
  })
}

test "both players can give, more than once, and down to an empty purse" with scenarios {
  with_server(() => {
    _ = seat_ann_and_bob()
    _ = say("bob", "give 5")
    _ = receive("ann")
    gift = "The eagle gives 2 to the lion.\nPurses: eagle 23, lion 17. The lion has the feather.\n"
    expect say("ann", "GIVE 2") == "{gift}Your bid, 0 to 23?\n"
    expect receive("bob") == "{gift}Your bid, 0 to 17?\n"
    expect say("bob", "give 17")
      .ends_with("Purses: eagle 40, lion 0. The lion has the feather.\nYour bid, 0 to 0?\n")
    expect say("bob", "give 1") == "{bad_gift}Your bid, 0 to 0?\n"

    _ = say("ann", "0")
    tie = "Bids: eagle 0, lion 0. A tie! The lion pays 0, hands over the feather and steers.\n"
    expect say("bob", "0").contains(tie) and receive("ann").starts_with(tie)
  })
}

test "a player can give after the other has bid, but not once the bids are revealed"
    with scenarios {
  with_server(() => {
    _ = seat_ann_and_bob()
    _ = say("ann", "7")
    _ = receive("bob")
    expect say("bob", "give 5") == "{lion_gives_five}Your bid, 0 to 15?\n"
    expect receive("ann") == "{lion_gives_five}You bid 7. Waiting for the lion.\n"
    expect say("bob", "7").contains("Purses: eagle 32, lion 8. The eagle has the feather.\n")
    _ = receive("ann")
    expect say("ann", "give 1") == "{too_late}Waiting for the lion to move.\n"
    expect say("bob", "walk left").starts_with("The lion walks left.\n")
    expect say("bob", "give 99") == "{too_late}Your bid, 0 to 8?\n"
  })
}

test "a gift that's out of range or mistyped changes nothing, and the other isn't told"
    with scenarios {
  with_server(() => {
    _ = seat_ann_and_bob()
    for amount in ["0", "-3", "21", "99999999999999999999", "-99999999999999999999"] {
      expect say("ann", "give {amount}") == "{bad_gift}Your bid, 0 to 20?\n"
    }

    for line in ["give", "give five", "give 1 2"] { expect say("ann", line) == not_a_command }

    expect receive("bob") == ""
    for who in ["ann", "bob"] {
      expect say(who, "look").contains("Purses: eagle 20, lion 20.")
    }
  })
}

test "a player who has bid can't give, so their bid stays covered and secret" with scenarios {
  bid = each(0, 7, 20)
  with_server(() => {
    _ = seat_ann_and_bob()
    waiting = say("ann", "{bid}")
    _ = receive("bob")
    for amount in [1, 20] {
      expect say("ann", "give {amount}") == "You can't give tokens once you've bid.\n{waiting}"
    }

    expect say("ann", "give 21") == bad_gift + waiting
    expect receive("bob") == ""
    expect say("bob", "0").starts_with("Bids: eagle {bid}, lion 0.")
  })
}

test "a gift doesn't restart the clock, and stands when its giver runs out of time" with scenarios {
  with_server(() => {
    watch = seat_ann_and_bob()
    watch.wait_until(1m)
    _ = say("bob", "give 5")
    _ = receive("ann")
    expect watch.receive_at(1m + 30s, "ann") == "You have 30 seconds left.\nYour bid, 0 to 25?\n"
    expect receive("bob") == "You have 30 seconds left.\nYour bid, 0 to 15?\n"
    watch.wait_until(1m + 45s)
    _ = say("ann", "25")
    _ = receive("bob")

    expect watch.receive_at(2m, "bob") == out_of_time
    message = receive("ann")
    expect message.starts_with(lion_is_out_of_time)
    expect message.contains("Purses: eagle 0, lion 40. The lion has the feather.\n")
    expect say("ann", "give 0") == "{no_gifts}Your move: walk left, fly right?\n"
  })
}

test "outside a match, a gift is answered as look is, and isn't kept for later" with scenarios {
  with_server(() => {
    connect("ann")
    expect say("ann", "give 5") == not_in_a_match
    _ = say("ann", "host")
    expect say("ann", "give 5") == waiting_at(1)
    expect say("bob", "join 1").contains("Purses: eagle 20, lion 20.")
  })
}

test "gifts that arrive together are each made once" with scenarios {
  with_server(() => {
    _ = seat_ann_and_bob()
    lines = [("ann", "give 2"), ("bob", "give 7")]
    replies =
      simulate(only: [], () => tasks.map(lines, ((who, line)) => say(who, line) + receive(who)))
    for reply in replies {
      expect reply.count(" gives ") == 2 and reply.count(head_start) == 1
    }
  })
}

test "a gift that comes as the other player leaves is either made or refused" with scenarios {
  with_server(() => {
    _ = seat_ann_and_bob()
    lines = [("ann", "leave"), ("bob", "give 5")]
    replies = simulate(only: [], () => tasks.map(lines, ((who, line)) => say(who, line)))
    is_made = replies[1].contains(lion_gives_five)
    expect replies[1].contains(no_gifts) != is_made
    expect say("bob", "look").ends_with("Your bid, 0 to {if is_made { 15 } else { 20 }}?\n")
  })
}

test "a match with gifts, its review and a retry go by the purses that the model is left with" {
  layout = each(Layout.all)
  var model = Model(layout.picture), rng = random.new(5)
  for round in 0..40 {
    sides = [Side.all[round % 2], Side.all[round % 2].other()]
    var sitting = Sitting(layout, sides[0], :stays), state = model.start(sides[0].name)

    // One player bids partway through the gifts, some of which are out of range.
    (bidder, bids_before) = (rng.below(2), rng.below(8))
    for attempt in 0..6 {
      if attempt == bids_before {
        sitting.say(bidder, "{rng.below(1 + state.purse(sides[bidder].name))}")
      }

      giver = rng.below(2)
      purse = state.purse(sides[giver].name)
      amount = [0, 1, 1 + rng.below(6), rng.below(41), purse, purse + 1][rng.below(6)]
      heard = sitting.sent[1 - giver].size
      sitting.say(giver, "give {amount}")
      is_made = 1 <= amount <= purse and not (giver == bidder and attempt >= bids_before)
      expect (sitting.sent[1 - giver].size > heard) == is_made
      if is_made { state = state.after_gift(sides[giver].name, amount) }
    }

    stayers = if round % 4 < 2 { 2 } else { 1 }
    if stayers == 1 { sitting.say(1, "leave") }
    while not sitting.is_over() { _ = sitting.answer(edit rng) }
    even = model.start(sides[0].name)
    for player in 0..stayers {
      turns = referee.check_match(edit model, sitting.sent[player], sides[player].name, even)
      expect turns[0].before == state
    }

    sitting.sent = ["", ""]
    sitting.say(0, "retry 1")
    sitting.finish_with_hints(edit rng)
    _ = referee.check_match(edit model, sitting.sent[0], sides[0].name, state)
  }
}
