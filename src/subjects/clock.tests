// The 2 minutes that each of two people has for a bid or a move. backlog.tests, gifts.tests and
// practice.tests try the clock beside their own subjects, and slow/stall.py tries it under load.
import random
import sim
import tasks
import server/scenarios { wait, write_bytes }
import ../guide
import ../harness/client { connect, receive, say, send }
import ../harness/expected {
  bid_warning, lion_is_out_of_time, move_warning, no_tables, not_in_a_match, out_of_time,
}
import ../harness/matches { let_bob_win_the_bid, play_to_the_end, seat_ann_and_bob }
import ../harness/sitting { Sitting }
import ../harness/stopwatch { Stopwatch }
import ../lobby { is_standing }
import ../main { with_server }

test "the rules mention the clock" {
  expect guide.rules.contains("You have 2 minutes for each bid and\neach move")
}

test "a player who doesn't bid loses the seat, and the other plays on with no clock"
    with scenarios {
  with_server(() => {
    watch = seat_ann_and_bob()
    watch.wait_until(10s)
    _ = say("ann", "5")
    watch.wait_until(1m)
    for line in ["look", "hlep", "21"] { _ = say("bob", line) }

    expect watch.receive_at(1m + 30s, "bob") == bid_warning
    expect receive("ann") == ""
    expect watch.receive_at(2m, "bob") == out_of_time
    message = receive("ann")
    expect message.starts_with("{lion_is_out_of_time}Bids: eagle 5, lion ")
    expect say("bob", "bid 3") == not_in_a_match

    wait(10m)
    expect receive("ann") == ""
    expect play_to_the_end("ann", message, 3).contains("The griffin eats")
    expect receive("bob") == ""
  })
}

test "each bid and each move has 2 minutes of its own" with scenarios {
  with_server(() => {
    watch = let_bob_win_the_bid()
    expect watch.receive_at(2m + 50s, "bob") == move_warning
    expect receive("ann") == ""
    watch.wait_until(3m + 19s)
    expect say("bob", "walk left").starts_with("The lion walks left.\n")

    watch.wait_until(5m + 18s)
    expect say("ann", "1").ends_with(
      "You have 30 seconds left.\nYour bid, 0 to 25?\nYou bid 1. Waiting for the lion.\n"
    )
    expect say("bob", "2").contains("Bids: eagle 1, lion 2.")
  })
}

test "a player who doesn't move loses the seat, whatever they send" with scenarios {
  text = each("", "wal", "fly left\n")
  with_server(() => {
    watch = let_bob_win_the_bid()
    var heard = ""
    for round in 1..12 {
      watch.wait_until(1m + 20s + 10s * round)
      heard.add(send("bob", text))
    }

    expect heard.count(move_warning) == 1
    message = watch.receive_at(3m + 20s, "ann")
    expect message.starts_with("{lion_is_out_of_time}The lion ") and message.contains("\nTurn 2. ")
    expect message.contains("Purses: eagle 25, lion 15. The lion has the feather.\n")
    expect receive("bob") == out_of_time
    expect play_to_the_end("ann", message, 3).contains("The griffin eats")
  })
}

test "the clock runs for a player who has stopped reading" with scenarios {
  with_server(() => {
    watch = seat_ann_and_bob()
    _ = say("ann", "5")
    watch.wait_until(1m + 50s)
    _ = write_bytes("bob", "gardens\n".repeat(500), 0s)
    expect watch.receive_at(2m, "ann").starts_with(lion_is_out_of_time)
  })
}

test "if neither bids in time, the match is dropped" with scenarios {
  with_server(() => {
    watch = seat_ann_and_bob()
    expect watch.receive_at(1m + 30s, "ann") == bid_warning
    expect receive("bob") == bid_warning
    expect watch.receive_at(2m, "ann") == out_of_time
    expect receive("bob") == out_of_time
    expect say("ann", "tables") == no_tables
    for who in ["ann", "bob"] { expect say(who, "play").ends_with("Your bid, 0 to 20?\n") }
  })
}

test "a bid that comes as time runs out either stands or isn't taken" with scenarios {
  offset = each(-2ms, 0ms, 1ms, 2ms)
  with_server(() => {
    watch = seat_ann_and_bob()
    watch.wait_until(2m + offset)
    lines = [("ann", "5"), ("bob", "6")]
    replies = simulate(only: [], () => {
      sim.set_max_delay(2ms)
      tasks.map(lines, ((who, bid)) => say(who, bid) + receive(who))
    })

    // Whoever was in time sees their own bid settled, against a person's or the server's.
    for index, bid in ["Bids: eagle 5, ", ", lion 6. "] {
      is_out = replies[index].contains(out_of_time)
      expect replies[index].contains(bid) != is_out
      expect replies[index].contains(not_in_a_match) == is_out
    }
  })
}

test "each table has its own clock, whenever its match began" with scenarios {
  with_server(() => {
    for table in 1..=8 { _ = say("host {table}", "host") }
    _ = tasks.map_index(8, index => {
      player = "guest {index}"
      connect(player)
      _ = tasks.sleep(11s * (8 - index))
      watch = Stopwatch.start()
      _ = say(player, "join {index + 1}")
      expect watch.receive_at(1m + 30s, player) == bid_warning
      expect watch.receive_at(2m, player) == out_of_time
    })
  })
}

test "the clock stops when a player leaves" with scenarios {
  with_server(() => {
    watch = seat_ann_and_bob()
    watch.wait_until(1m)
    _ = say("bob", "leave")
    _ = receive("ann")
    watch.wait_until(30m)
    expect say("ann", "5").starts_with("Bids: eagle 5, lion ")
    expect receive("bob") == ""
  })
}

test "a match against the server has no clock" with scenarios {
  with_server(() => {
    expect not say("ann", "play").contains("minutes")
    wait(30m)
    expect say("ann", "5").starts_with("Bids: eagle 5, lion ")
  })
}

// The test keeps a stopwatch for each player, which starts when they're first asked for a bid or a
// move, and stops when they give it.
test "whatever two players do, each is warned at 1:30 and out at 2:00" (seed: u64) {
  var rng = random.new(seed), sitting = Sitting(:patio, :eagle, :stays)
  var seconds_asked = [0, 0]
  while not sitting.is_over() {
    for _ in 0..[0, 1, 29, 89, 90, 119, 120][rng.below(7)] {
      if rng.below(10) == 0 {
        sitting.say(rng.below(2), ["look", "-1", "41", "hint", "give 1"][rng.below(5)])
      }

      questions = [0, 1].map(player => sitting.question(player).map(question => "{question}?\n"))
      for player in 0..2 {
        if questions[player] is not none { seconds_asked[player] += 1 }
      }

      news = sitting.wait(1s)
      for player in 0..2 {
        if seconds_asked[player] == 120 {
          expect news[player] == out_of_time
          expect is_standing(sitting.lobby, player + 1)
        } else if seconds_asked[1 - player] == 120 {
          rival = if player == 0 { "lion" } else { "eagle" }
          expect news[player].starts_with("The {rival} ran out of time, and the gentle server ")
        } else if seconds_asked[player] == 90 {
          expect news[player] == "You have 30 seconds left.\n{questions[player] else ""}"
        } else {
          expect news[player] == ""
        }
      }

      if seconds_asked.has(120) {
        expect sitting.wait(1h) == ["", ""]
        return
      }
    }

    seconds_asked[sitting.answer(edit rng).0] = 0
  }
}
