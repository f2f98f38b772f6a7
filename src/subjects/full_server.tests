// Who gets a place when the server is full. test/places.stet and test/crowd.stet fill the built
// one.
import tasks
import server/scenarios { close, wait, write_bytes }
import ../harness/client { connect, expect_dropped_as_quiet, receive, say }
import ../harness/expected { welcome }
import ../harness/stopwatch { Stopwatch }
import ../main { with_places }

type Few = Int where 1 <= it <= 6
type Pause = Int where 0 <= it <= 40  // In seconds. A dozen don't reach any limit on silence.
type Traffic = callers(Few) | typing(who: u8, what: u8) | hanging_up(who: u8) | pause(Pause)

fn expect_turned_away(caller: Str) {
  reply = write_bytes(caller, "", 1s)
  expect reply.bytes().utf8_lossy() == "The server is full. Try again later.\n"
  expect reply.is_closed()
}

test "a newcomer keeps the last place while reading the welcome" with scenarios {
  with_places(96, () => {
    for i in 0..95 { expect say("player {i}", "tables").starts_with(welcome) }

    connect("ann")
    for pause in [7s, 23s] {
      wait(pause)
      expect_turned_away("bob")
    }

    expect receive("ann") == ""
    expect say("ann", "play").ends_with("Your bid, 0 to 20?\n")
    expect say("ann", "quit") == "Goodbye.\n"
    wait(3s)
    connect("bob")
  })
}

test "those who never type hold a full server's places for their 10 minutes" with scenarios {
  with_places(96, () => {
    watch = Stopwatch.start()
    _ = tasks.map_index(96, i => connect("player {i}"))
    wait(10s)
    _ = tasks.map_index(20, i => expect_turned_away("caller {i}"))

    watch.wait_until(9m + 58s)
    for heard in tasks.map_index(96, i => receive("player {i}")) { expect heard == "" }
    watch.wait_until(10m)
    _ = tasks.map_index(96, i => expect_dropped_as_quiet("player {i}"))
    connect("bob")
  })
}

test "a caller gets a place exactly when one is free, and keeps it whoever else calls" (
  places: Few,
  traffic: [Traffic; 12],
) with scenarios {
  texts = ["\n", "wal", "help\n", "tables\n", "play\n", "host\n"]
  with_places(places, () => {
    var holders = List<Text>()
    for round, event in traffic {
      match event {
        :callers(count) => {
          names = List.filled_by(count, i => "caller {round}.{i}")
          free = places - holders.size
          replies = tasks.map(names, name => write_bytes(name, "", 1s))
          expect replies.count(reply => reply.bytes() == welcome) == min(count, free)
          for i, reply in replies {
            expect reply.is_closed() == (reply.bytes() != welcome)
            if not reply.is_closed() { holders.push(names[i]) }
          }
        }
        :typing(who, what) if not holders.is_empty() => {
          reply = write_bytes(holders[who % holders.size], texts[what % texts.size], 1s)
          expect not reply.is_closed()
        }
        :hanging_up(who) if not holders.is_empty() => close(holders.remove(who % holders.size))
        :typing(_, _) | :hanging_up(_) => {}
        :pause(seconds) => wait(1s * seconds)
      }

      for reply in tasks.map(holders, name => write_bytes(name, "", 1s)) {
        expect reply.bytes().is_empty() and not reply.is_closed()
      }
    }
  })
}
