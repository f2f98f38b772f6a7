// Brings a scene's match to the point where a test wants it.
import ./client { connect, receive, say }
import ./expected { opening_with_a_clock, waiting_at }
import ./stopwatch { Stopwatch }

// Ann hosts as the eagle, and Bob joins as the lion. The stopwatch counts from when he joins, as
// the match's clock does.
pub fn seat_ann_and_bob() -> Stopwatch {
  connect("ann")
  connect("bob")
  expect say("ann", "host eagle patio") == waiting_at(1)
  expect say("bob", "tables") == "Type 'join 1' to be the lion in the patio.\n"

  watch = Stopwatch.start()
  (bob, ann) = (say("bob", "join 1"), receive("ann"))
  expect bob.starts_with(opening_with_a_clock) and ann.starts_with(opening_with_a_clock)
  expect bob.ends_with("The lion has the feather.\nYour bid, 0 to 20?\n")
  expect ann.contains("You are the eagle")
  watch
}

// At 1:20 Bob wins the first turn's bids.
pub fn let_bob_win_the_bid() -> Stopwatch {
  watch = seat_ann_and_bob()
  watch.wait_until(1m + 19s)
  _ = say("ann", "0")
  _ = receive("bob")
  watch.wait_until(1m + 20s)
  expect say("bob", "5").ends_with("Your move: walk left, pounce left?\n")
  _ = receive("ann")
  watch
}

// Plays Ann and Bob's match until Ann is one `fly right` from winning it, in the fourth turn.
pub fn play_up_to_the_last_move() {
  turns = [(4, 0, "ann", "fly right"), (1, 1, "bob", "pounce right"), (2, 9, "bob", "walk left")]
  for (eagle, lion, mover, move) in turns {
    _ = say("ann", "{eagle}")
    _ = say("bob", "{lion}")
    _ = say(mover, move)
  }

  _ = say("ann", "10")
  _ = say("bob", "5")
  _ = receive("ann")
}

// Ann, the eagle, beats Bob. Returns the last message that each is sent.
pub fn play_four_turns() -> (Text, Text) {
  _ = seat_ann_and_bob()
  play_up_to_the_last_move()
  (say("ann", "fly right"), receive("bob"))
}

// Bids `bid`, or the whole purse if that's less, and takes the first move on offer. Returns the
// match's last message.
pub fn play_to_the_end(player: Str, take message: Text, bid: Int) -> Text {
  while not message.contains("REVIEW") {
    question = message.lines().last() else panic("there's no prompt")
    answer = if question.strip_prefix("Your move: ") is some(moves) {
      moves.trim_suffix("?").cut(',').0
    } else {
      purse =
        question.trim_prefix("Your bid, 0 to ").trim_suffix("?").to_int() else panic("no prompt")
      "{min(bid, purse)}"
    }

    message = say(player, answer)
  }

  message
}

// Each kind of place that a player can be in. One who is `nowhere` has yet to send a line.
pub type Seat = nowhere | standing | after_a_match | hosting | against_server | against_person

pub fn place_bob(seat: Seat) {
  match seat {
    :nowhere => connect("bob")
    :standing => _ = say("bob", "tables")
    :after_a_match => _ = play_four_turns()
    :hosting => _ = say("bob", "host")
    :against_server => _ = say("bob", "play")
    :against_person => _ = seat_ann_and_bob()
  }

  _ = receive("bob")
}
