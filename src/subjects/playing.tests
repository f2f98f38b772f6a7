// A match from its opening to its review, against the server or between two people.
import random
import tasks
import server/scenarios
import ../bidding { Side }
import ../harness/client { connect, receive, say }
import ../harness/expected { already_seated, last_lines, not_in_a_match }
import ../harness/matches { play_to_the_end, seat_ann_and_bob }
import ../harness/sitting { Rival, Sitting }
import ../layouts { Layout }
import ../lobby { people_at }
import ../main { with_server }
import ../model { Model }
import ../referee

const readme: Str = embed "../../README.md"

// What a side must have typed, for these to be the turns that were played.
fn choices_in(turns: [referee.Played], side: Side) -> List<Text> {
  var choices = List<Text>()
  for turn in turns {
    choices.push("{if side == :eagle { turn.eagle_bid } else { turn.lion_bid }}")
    if turn.step.told.starts_with(side.name) { choices.push(turn.step.typed) }
  }

  choices
}

test "README.md's example runs as shown" with scenarios {
  with_server(() => {
    var screen = receive("ann")
    for line in ["play lion patio", "hint"] { screen.add("> {line}\n{say("ann", line)}") }
    expect readme.contains("\n```\n{screen}```\n")
  })
}

test "a player can take either side against the server, and then play again" with scenarios {
  side = each("eagle", "lion")
  with_server(() => {
    connect("ann")
    opening = say("ann", "play {side} maze fierce")
    expect opening.starts_with("The match is in the maze, against the fierce server.\n")
    expect opening.contains("You are the {side}")
    expect opening.ends_with("The {side} has the feather.\nYour bid, 0 to 20?\n")
    expect say("ann", "play") == already_seated

    ending = play_to_the_end("ann", opening, 20)
    expect ending.contains("Turn 1, a decisive bid: the {side} bid 20")
    expect ending.contains("A bid of 4 would have kept it won for the {side}.")
    expect say("ann", "bid 1") == not_in_a_match
    expect say("ann", "play").contains("Turn 1.")
  })
}

test "two players play a match, and both get the review" with scenarios {
  with_server(() => {
    _ = seat_ann_and_bob()
    expect say("ann", "5") == "You bid 5. Waiting for the lion.\n"
    expect receive("bob") == "The eagle has bid.\nYour bid, 0 to 20?\n"
    expect say("bob", "5").ends_with("Your move: walk left, pounce left?\n")
    expect receive("ann").starts_with("Bids: eagle 5, lion 5. A tie! The lion pays 5")
    expect say("ann", "fl").starts_with("You have to win the bid")
    _ = say("bob", "pl")

    _ = say("ann", "1")
    _ = say("bob", "0")
    _ = say("ann", "wl")
    _ = say("ann", "0")
    _ = say("bob", "1")
    bob = say("bob", "wr")
    ann = receive("ann")
    expect bob.contains("The griffin eats the mice. You win!")
    expect ann.contains("The griffin eats the mice. You lose")
    expect bob.contains("3     0 of 24*   1 of 16    lion walks right    won for the lion\n")
    review = say("ann", "review")
    expect review.starts_with("REVIEW\n")
    expect ann.ends_with(review + last_lines(3)) and bob.ends_with(review + last_lines(2))
  })
}

test "a refused move or a second bid is only heard by its player, who is asked again"
    with scenarios {
  with_server(() => {
    _ = seat_ann_and_bob()
    _ = say("ann", "5")
    _ = say("bob", "3")
    _ = receive("ann")

    question = "Your move: walk left, fly right?\n"
    for move in ["pounce left", "walk right", "fly left"] {
      expect say("ann", move) == "You can't make that move from here.\n{question}"
    }

    expect say("ann", "4") == "You've already bid this turn.\n{question}"
    expect receive("bob") == ""
    expect say("bob", "4") == "You've already bid this turn.\nWaiting for the eagle to move.\n"
    expect receive("ann") == ""
    expect say("ann", "fr").starts_with("The eagle flies right.\n")
  })
}

test "bids that arrive together are settled once" with scenarios {
  with_server(() => {
    _ = seat_ann_and_bob()
    lines = [("ann", "7"), ("bob", "2")]
    replies =
      simulate(only: [], () => tasks.map(lines, ((who, bid)) => say(who, bid) + receive(who)))
    for reply in replies { expect reply.count("Purses: eagle 13, lion 27.") == 1 }
  })
}

test "all that a player is sent in a match agrees with a plain model of that garden" {
  layout = each(Layout.all)
  var model = Model(layout.picture), rng = random.new(1)
  for round in 0..120 {
    (side, rival) = (Side.all[round % 2], Rival.all[round / 2 % 4])
    var sitting = Sitting(layout, side, rival), typed: List<List<Text>> = [[], []]
    leaves_after = if rival == :leaves { rng.below(6) } else { -1 }
    while not sitting.is_over() {
      if typed[0].size + typed[1].size == leaves_after and people_at(sitting.lobby, 1) == 2 {
        sitting.say(1, "leave")
      } else {
        (player, line) = sitting.answer(edit rng)
        typed[player].push(line)
      }
    }

    for player in 0..if rival == :stays { 2 } else { 1 } {
      own = if player == 0 { side } else { side.other() }
      expect sitting.sent[player].contains("The match is in the {layout.name}, ")
      turns =
        referee.check_match(edit model, sitting.sent[player], own.name, model.start(side.name))
      expect choices_in(turns, own) == typed[player]
    }
  }
}
