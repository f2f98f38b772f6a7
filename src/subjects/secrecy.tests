// That nothing a player is sent gives away a sealed bid, even the lobby's own messages.
// ../secrecy.stet proves that of a room, and ../room.tests tries it on one.
import clock { FakeRandom }
import random
import shared_state { Tx }
import ../bidding { Side }
import ../harness/sitting { Rival, Sitting }
import ../layouts { Layout }
import ../lobby { Request }

// All that `viewer` and an onlooker are sent once the other player has bid `amount`, whatever any
// of them tries short of the viewer's own bid, and whether the bidder leaves or time runs out.
fn overheard(sitting: Sitting, viewer: Int, amount: Int) -> Text {
  var world = copy sitting, tx = Tx.for_test()
  bidder = 1 - viewer
  world.say(bidder, "{amount}")
  for line in ["look", "tables", "-1", "41", "wl", "play", "join 1", "hint", "review", "retry"] {
    world.say(viewer, line)
    world.say(bidder, line)
  }

  for gift in [20, 10, 1] { world.say(bidder, "give {gift}") }
  world.say(viewer, "give 3")
  world.say(bidder, "0")
  onlooker = world.lobby.arrive()
  for request in [Request.look, :tables, :join(1), :act(:bid(0))] {
    world.lobby.handle(edit tx, onlooker, request, world.now)
  }

  var stalled = copy world
  for _ in 0..5 {
    stalled.sent[viewer].add("[{stalled.now - world.now}]")
    _ = stalled.wait(30s)
  }

  world.say(bidder, "leave")
  world.say(viewer, "look")
  world.say(viewer, "hint")
  world.sent[viewer] + stalled.sent[viewer] + world.lobby.take_output(onlooker)
}

test "at no turn does anything that's sent depend on the other player's sealed bid" {
  layout = each(Layout.all)
  var rng = random.new(2), latest_turn = 0
  for round in 0..10 {
    var sitting = Sitting(layout, Side.all[round % 2], :stays)
    while not sitting.is_over() {
      if (sitting.purse(0), sitting.purse(1)) is (some(first), some(second)) {
        latest_turn = max(latest_turn, sitting.sent[0].count("\nTurn "))
        for (viewer, purse) in [(0, second), (1, first)] {
          blind = overheard(sitting, viewer, 0)
          for amount in 1..=purse { expect overheard(sitting, viewer, amount) == blind }
        }
      }

      _ = sitting.answer(edit rng)
    }
  }

  expect latest_turn >= 4
}

test "at no turn does anything that's sent depend on the server's sealed bid" {
  (layout, rival) = (each(Layout.all), each(Rival.gentle, :fierce))
  var rng = random.new(3)
  for round in 0..10 {
    var sitting = Sitting(layout, Side.all[round % 2], rival)
    while not sitting.is_over() {
      before = copy sitting
      (_, line) = sitting.answer(edit rng)

      // The server's bid for the next turn is all that its random numbers decide.
      for seed in 1..=4 {
        var world = copy before, real = copy sitting
        with Random = FakeRandom { seed: u64(seed) } { world.say(0, line) }
        for probe in ["look", "41", "tables", "hint"] {
          world.say(0, probe)
          real.say(0, probe)
        }

        expect world.sent == real.sent
      }
    }
  }
}
