// What a player learns from: the review of their last match, retries and hints. The words of a
// review and of a hint are also tested by themselves, in ../review.tests and ../advice.tests.
import random
import tasks
import server/scenarios { close, wait }
import ../bidding { Side }
import ../bot { Skill }
import ../guide
import ../harness/client { connect, receive, say }
import ../harness/expected {
  already_seated, bid_warning, last_lines, no_last_match, not_a_command, not_in_a_match, waiting_at,
  you_leave,
}
import ../harness/matches {
  play_four_turns, play_to_the_end, play_up_to_the_last_move, seat_ann_and_bob,
}
import ../harness/sitting { Rival, Sitting }
import ../layouts { Layout }
import ../main { with_server }
import ../model { Model }
import ../referee

const against_gentle = "The match is in the patio, against the gentle server.\n"
const not_won = "You can't force a win from here."
const no_hints = "There are no hints against another player.\n"
const bid_five = "A bid of 5 would keep it won for you.\nYour bid, 0 to 20?\n"

const four_turn_review = """
  REVIEW
  "Won" means that side could force a win, whatever the other did.
  "Open" means that neither could. A star marks the feather.
    turn  eagle bid  lion bid   step                afterward
                                (start)             won for the lion
    1     4 of 20    0 of 20*   eagle flies right   won for the eagle
    2     1 of 16    1 of 24*   lion pounces right  won for the lion
    3     2 of 17*   9 of 23    lion walks left     won for the eagle
    4     10 of 26*  5 of 14    eagle flies right   won for the eagle
  Turn 1, a decisive bid: the lion bid 0, which left it won for the eagle.
    A bid of 5 would have kept it won for the lion.
  Turn 2, a decisive bid: the eagle bid 1, which left it won for the lion.
    A bid of 4 to 6 would have kept it won for the eagle.
  Turn 3, a decisive step: the lion chose 'walk left', which left it won for the eagle.
    Choosing 'pounce left' would have kept it won for the lion.

  """

const third_turn_again = """
  The match is in the patio, against the fierce server.
  / \\ path   # hedge   o empty spot   seed, mice: the match ends there

  Turn 3. You are the lion, and want mice.
                      1
                    /   #
                  o       2
                /   #   #   \\
              o       o       o
            /   \\   #   \\   /   \\
          o       o      seed    (G)
        #   \\   /   \\   /   \\   /   \\
     seed    mice     o       o      seed
            /   \\   /   \\   /   #
         seed    seed    mice    seed
  Purses: eagle 17, lion 23. The eagle has the feather.
  Your bid, 0 to 23?

  """

test "help lists the commands for practice" {
  name = each("hint", "review", "retry")
  expect guide.help.contains("\n{name} ")
}

test "a player who hasn't finished a match has nothing to practice" with scenarios {
  with_server(() => {
    connect("ann")
    for line in ["review", "retry", "retry 9"] { expect say("ann", line) == no_last_match }
    expect say("ann", "hint") == not_in_a_match

    _ = say("ann", "host")
    expect say("ann", "retry") == already_seated
    expect say("ann", "hint") == waiting_at(1)

    for line in ["leave", "play", "leave"] { _ = say("ann", line) }
    for line in ["review", "retry"] { expect say("ann", line) == no_last_match }
  })
}

test "a match ends by naming the turn where each player last lost a forced win" with scenarios {
  with_server(() => {
    (ann, bob) = play_four_turns()
    expect ann.ends_with(four_turn_review + last_lines(2))
    expect bob.ends_with(four_turn_review + last_lines(3))
  })
}

test "review repeats the last match's review, even at a table" with scenarios {
  with_server(() => {
    (ann, bob) = play_four_turns()
    for ending in [ann, bob] { expect ending.contains(four_turn_review) }
    for who in ["ann", "bob"] { expect say(who, "review") == four_turn_review }

    _ = say("ann", "host")
    expect say("ann", "review") == four_turn_review
    _ = say("bob", "join 2")
    _ = receive("ann")
    expect say("bob", "review") == four_turn_review
    expect receive("ann") == ""
  })
}

test "a match that a player left, or was timed out of, doesn't replace their last" with scenarios {
  how = each("leave", "stall", "both stall")
  with_server(() => {
    _ = play_four_turns()
    _ = say("ann", "host")
    _ = say("bob", "join 2")
    if how != "both stall" { _ = say("ann", "3") }
    if how == "leave" { _ = say("bob", "leave") } else { wait(2m) }
    _ = receive("bob")
    if how != "both stall" {
      ending = play_to_the_end("ann", receive("ann"), 3)
      review = say("ann", "review")
      expect review.contains("  1     3 of 20 ") and ending.contains("\n\n{review}Type ")
    }

    expect say("bob", "review") == four_turn_review
  })
}

test "a match that ends as the server takes a seat is only the other player's" with scenarios {
  with_server(() => {
    _ = seat_ann_and_bob()
    play_up_to_the_last_move()
    _ = say("ann", "leave")
    expect receive("bob").contains(four_turn_review)
    expect say("bob", "review") == four_turn_review
    expect say("ann", "review") == no_last_match
  })
}

test "a last match is forgotten when its player disconnects" with scenarios {
  with_server(() => {
    _ = play_four_turns()
    close("ann")
    connect("ann")
    expect say("ann", "review") == no_last_match
    expect say("bob", "review") == four_turn_review
  })
}

test "a retry goes on from an earlier turn, and becomes just that player's last match"
    with scenarios {
  with_server(() => {
    _ = play_four_turns()
    expect say("bob", "retry fierce") == third_turn_again
    expect say("bob", "hint")
      == "A bid of 18 to 23 would keep it won for you.\nYour bid, 0 to 23?\n"
    _ = say("bob", "18")
    expect say("bob", "hint").lines() == [
      "Choosing 'pounce left' would keep it won for you.",
      "Your move: walk left, walk right, pounce left?",
    ]
    ending = say("bob", "pounce left")
    review = say("bob", "review")
    expect ending.ends_with("You win!\n\n{review}{last_lines(1)}")

    // The first two turns have the rows and the remarks that they had before.
    (lines, earlier) = (review.lines(), four_turn_review.lines())
    expect lines[..7] == earlier[..7] and lines[8..12] == earlier[9..13]
    expect lines[12..] == ["Turns with a hint: 3."]
    expect lines[7].starts_with("  3 ")
    expect lines[7].ends_with("18 of 23   lion pounces left   won for the lion")
    expect say("ann", "review") == four_turn_review

    expect say("bob", "retry 4") == "Choose a turn from 1 to 3.\n"
    expect say("bob", "retry 3") == third_turn_again
    _ = say("bob", "23")
    expect say("bob", "pounce left").contains("You win!")
    expect not say("bob", "review").contains("hint")
  })
}

test "both players can retry at the same moment, each from a turn of their own" with scenarios {
  with_server(() => {
    _ = play_four_turns()
    lines = [("ann", "retry"), ("bob", "retry 4")]
    openings = simulate(only: [], () => tasks.map(lines, ((who, line)) => say(who, line)))
    for opening in openings { expect opening.starts_with(against_gentle) }
    expect openings[0].contains("Turn 2. You are the eagle")
    expect openings[0].contains("Purses: eagle 16, lion 24. The lion has the feather.\n")
    expect openings[1].contains("Turn 4. You are the lion")
    expect openings[1].contains("Purses: eagle 26, lion 14. The eagle has the feather.\n")
    expect say("ann", "hint") == "A bid of 4 to 6 would keep it won for you.\nYour bid, 0 to 16?\n"
    expect say("bob", "hint") == "{not_won} It would take a purse of 21.\nYour bid, 0 to 14?\n"

    close("ann")
    expect say("bob", "leave") == you_leave
    expect say("bob", "review") == four_turn_review
    restart = say("bob", "retry fierce 1")
    expect restart.contains("against the fierce server") and restart.contains("Turn 1. ")
    expect restart.contains("Purses: eagle 20, lion 20. The lion has the feather.\n")
  })
}

test "a retry that's refused starts no match" with scenarios {
  with_server(() => {
    _ = play_four_turns()
    for turn in ["0", "-1", "5", "99999999999999999999", "-99999999999999999999"] {
      expect say("ann", "retry {turn}") == "Choose a turn from 1 to 4.\n"
    }

    for line in ["retry 2 3", "retry lion", "retry gentle fierce"] {
      expect say("ann", line) == not_a_command
    }

    expect say("ann", "look") == not_in_a_match
    _ = say("ann", "retry")
    expect say("ann", "retry 5") == already_seated
  })
}

test "there are no hints until the server has the other seat, and the clock runs on"
    with scenarios {
  with_server(() => {
    watch = seat_ann_and_bob()
    _ = say("ann", "7")
    _ = receive("bob")
    expect say("ann", "hint") == "{no_hints}You bid 7. Waiting for the lion.\n"
    watch.wait_until(1m)
    expect say("bob", "hint") == "{no_hints}Your bid, 0 to 20?\n"
    expect watch.receive_at(1m + 30s, "bob") == bid_warning

    expect say("ann", "leave") == you_leave
    _ = receive("bob")
    expect say("bob", "hint") == bid_five
    expect say("bob", "5").starts_with("Bids: eagle 7, lion 5.")
  })
}

test "a review lists the turns with a hint, and a retry keeps the earlier ones" with scenarios {
  with_server(() => {
    _ = say("ann", "play lion patio fierce")
    expect say("ann", "hint") == bid_five
    _ = say("ann", "20")
    expect say("ann", "hint")
      == "{not_won} It would take a purse of 15.\nYour move: walk left, pounce left?\n"
    ending = play_to_the_end("ann", say("ann", "pounce left"), 0)
    expect ending.contains("You lose")
      and ending.ends_with("\nTurns with a hint: 1.\n{last_lines(1)}")

    _ = say("ann", "retry 2")
    _ = play_to_the_end("ann", say("ann", "hint"), 0)
    expect say("ann", "review").ends_with("\nTurns with a hint: 1, 2.\n")
  })
}

test "a hint that was refused isn't in the review" with scenarios {
  with_server(() => {
    _ = seat_ann_and_bob()
    for who in ["ann", "bob"] { expect say(who, "hint").starts_with(no_hints) }
    close("bob")
    expect not play_to_the_end("ann", receive("ann"), 3).contains("hint")
  })
}

test "retry after retry goes on from its turn as the model says, with its hints and their marks" {
  layout = each(Layout.all)
  var model = Model(layout.picture), rng = random.new(4)
  for round in 0..24 {
    (side, rival) = (Side.all[round % 2], Rival.all[round / 2 % 4])
    var sitting = Sitting(layout, side, rival)
    if rival == :leaves { sitting.say(1, "leave") }
    sitting.finish_with_hints(edit rng)
    var turns = referee.check_match(edit model, sitting.sent[0], side.name, model.start(side.name))
    var skill = if rival == :fierce { Skill.fierce } else { Skill.gentle }
    other_review = sitting.reply_to(1, "review")

    for _ in 0..4 {
      var line = "retry", turn = referee.last_slip(edit model, turns, side.name)
      if rng.below(2) == 0 {
        turn = 1 + rng.below(turns.size)
        line.add(" {turn}")
      }

      if rng.below(2) == 0 {
        skill = Skill.all[rng.below(2)]
        line.add(" {skill.name}")
      }

      sitting.sent = ["", ""]
      expect sitting.reply_to(0, line)
        .starts_with("The match is in the {layout.name}, against the {skill.name} server.\n/")
      sitting.finish_with_hints(edit rng)
      sent = copy sitting.sent[0]
      from = copy turns[turn - 1].before
      turns = referee.check_match(edit model, sent, side.name, from, turns[..turn - 1])
      expect sent.contains("\n\n{sitting.reply_to(0, "review")}Type 'retry' ")
      expect sitting.sent[1] == "" and sitting.reply_to(1, "review") == other_review
    }
  }
}
