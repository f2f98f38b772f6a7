// Follows a match from nothing but the lines that one player was sent, and holds each against the
// plain model. So it notices a line, or a review, that's about another garden or other turns.
import ./model { Model, Option, State, rival }

pub data Played {
  before: State,
  eagle_bid: Int,
  lion_bid: Int,
  step: Option,
  has_hint: Bool = false,
}

// Checks all that `side` was sent in a whole match that opens at `start`, and returns its turns. A
// retry starts with the `earlier` ones already played.
pub fn check_match(
  edit model: Model,
  sent: Str,
  side: Str,
  start: State,
  earlier: [Played] = [],
) -> List<Played> {
  (play, some(review)) = sent.cut_text("REVIEW\n") else panic("there's no review in: {sent}")
  var turns = copy earlier
  var before = copy start, now = copy start
  var bids = (0, 0), mover = "", top_line = 0, has_hint = false
  for number, line in play.lines() {
    if line.starts_with("Turn ") {
      expect line.starts_with("Turn {turns.size + 1}. You are the {side}, ")
      top_line = number + 1
      for index, turn in turns {
        row = play.lines()[top_line + turn.before.row]
        expect row[4 + 2 * turn.before.column..].starts_with("{index + 1}")
      }
    } else if line.find_bytes("(G)") is some(indent) {
      expect (number - top_line, indent) == (now.row, 3 + 2 * now.column)
    } else if line.starts_with("Purses: ") {
      expect line
        == "Purses: eagle {now.eagle}, lion {40 - now.eagle}. The {now.feather} has the feather."
    } else if line.starts_with("Your bid") {
      expect mover == "" and line == "Your bid, 0 to {now.purse(side)}?"
    } else if line.words().list() is ["The", giver, "gives", number_given, ..] {
      amount = number_given.to_int() else panic("that isn't a gift: {line}")
      expect line == "The {giver} gives {amount} to the {rival(giver)}."
      expect turns.is_empty() and mover == "" and 1 <= amount <= now.purse(giver)
      now = now.after_gift(giver, amount)
      before = now
    } else if line.starts_with("Bids: ") {
      bids = read_bids(line)
      expect mover == "" and bids.0 <= now.purse("eagle") and bids.1 <= now.purse("lion")
      (mover, now) = before.auction(bids.0, bids.1)
      expect line.contains("The {mover} pays {max(bids.0, bids.1)}")
      expect line.contains("A tie!") == (bids.0 == bids.1)
    } else if line.starts_with("Your move") {
      offered = model.options(side, now).map(option => option.typed)
      expect mover == side and line == "Your move: {offered.join(", ")}?"
    } else if line.ends_with(" won for you.") or line.starts_with("You can't force") {
      expect line
        == if mover == "" {
          bid_hint(edit model, side, now)
        } else {
          move_hint(edit model, side, now)
        }

      has_hint = true
    } else if line.ends_with(" left.") or line.ends_with(" right.") {
      step = model.options(mover, now).first_where(option => line == "The {option.told}.")
        else panic("that isn't a move of the bid's winner: {line}")
      expect model.eater(now) is none
      turns.push(Played { before, eagle_bid: bids.0, lion_bid: bids.1, step, has_hint })
      (before, now, mover, has_hint) = (step.after, step.after, "", false)
    }
  }

  winner = model.eater(now) else panic("the match ended short of food")
  food = if winner == "eagle" { "birdseed" } else { "mice" }
  expect play.contains(
    "The griffin eats the {food}. You {if winner == side { "win" } else { "lose" }}"
  )
  last_lines = "Type 'retry' to go back to turn {last_slip(edit model, turns, side)}.\n"
    + "Type 'play' or 'host' for another match.\n"
  expect review.ends_with(last_lines)
  check_review(edit model, review.trim_suffix(last_lines), turns)
  turns
}

// The turn that a plain `retry` should choose.
pub fn last_slip(edit model: Model, turns: [Played], side: Str) -> Int {
  var number = 1
  for index, turn in turns {
    if model.wins(side, turn.before) and not model.wins(side, turn.step.after) {
      number = index + 1
    }
  }

  number
}

fn read_bids(line: Str) -> (Int, Int) {
  numbers = line.words().filter_map(word => word.trim_chars(ascii_set(",.")).to_int())
  (numbers[0], numbers[1])
}

// Checks each word from the review's table on, leaving out only how it's spaced.
pub fn check_review(edit model: Model, review: Str, turns: [Played]) {
  start = standing(edit model, turns[0].before)
  var rows = "{start}\n", remarks = "", hinted = List<Text>()
  for index, turn in turns {
    state = turn.before
    stakes = [("eagle", turn.eagle_bid), ("lion", turn.lion_bid)].map(
      ((side, bid)) => "{bid} of {state.purse(side)}{if state.feather == side { "*" } else { "" }}"
    )
    afterward = standing(edit model, turn.step.after)
    rows.add("{index + 1} {stakes.join(" ")} {turn.step.told} {afterward}\n")
    remarks.add(remarks_on(edit model, index + 1, turn))
    if turn.has_hint { hinted.push("{index + 1}") }
  }

  if remarks.is_empty() {
    remarks = "No bid turned this match. It was {start} all the way.\n"
  }

  if not hinted.is_empty() { remarks.add("Turns with a hint: {hinted.join(", ")}.\n") }

  table = review.cut_text("(start)").1 else panic("there's no table in: {review}")
  expect table.lines().map(line => line.words().list().join(" "))
    == (rows + remarks).lines().map(line => "{line}")
}

fn standing(edit model: Model, state: State) -> Text {
  verdict(model.wins("eagle", state), model.wins("lion", state))
}

fn verdict(eagle_wins: Bool, lion_wins: Bool) -> Text {
  if eagle_wins { "won for the eagle" } else if lion_wins { "won for the lion" } else { "open" }
}

fn remarks_on(edit model: Model, number: Int, turn: Played) -> Text {
  (mover, paid) = turn.before.auction(turn.eagle_bid, turn.lion_bid)
  before = standing(edit model, turn.before)
  between =
    verdict(model.wins_after_bids("eagle", mover, paid), model.wins_after_bids("lion", mover, paid))
  after = standing(edit model, turn.step.after)

  var text = ""
  if between != before {
    text.add("Turn {number}, a decisive bid: ")
    if before.strip_prefix("won for the ") is some(leader) {
      bid = if leader == "eagle" { turn.eagle_bid } else { turn.lion_bid }
      text.add("the {leader} bid {bid}, which left it {between}.\n")
      text.add(
        "A bid of {spans(model.winning_bids(leader, turn.before))} would have kept it {before}.\n"
      )
    } else {
      text.add("it was open, and the bids left it {between}.\n")
    }
  }

  if after != between {
    text.add(
      "Turn {number}, a decisive step: the {mover} chose '{turn.step.typed}', which left it {after}.\n"
    )
    better = winning_moves(edit model, mover, paid)
    text.add(
      if better.is_empty() {
        "It had been {between}.\n"
      } else {
        "Choosing {better.join(" or ")} would have kept it {between}.\n"
      }
    )
  }

  text
}

pub fn bid_hint(edit model: Model, side: Str, state: State) -> Text {
  bids = model.winning_bids(side, state)
  if not bids.is_empty() { return "A bid of {spans(bids)} would keep it won for you." }
  not_won(side, state, other => model.wins(side, other))
}

pub fn move_hint(edit model: Model, side: Str, paid: State) -> Text {
  moves = winning_moves(edit model, side, paid)
  if not moves.is_empty() {
    return "Choosing {moves.join(" or ")} would keep it won for you."
  }

  not_won(side, paid, other => model.wins_after_bids(side, side, other))
}

fn not_won(side: Str, state: State, wins: fn(State) -> Bool) -> Text {
  for purse in 0..=40 {
    if wins(State { ..state, eagle: if side == "eagle" { purse } else { 40 - purse } }) {
      return "You can't force a win from here. It would take a purse of {purse}."
    }
  }

  panic("no purse would do for the {side} at {state}")
}

fn winning_moves(edit model: Model, mover: Str, paid: State) -> List<Text> {
  var moves = List<Text>()
  for option in model.options(mover, paid) {
    if model.wins(mover, option.after) { moves.push("'{option.typed}'") }
  }

  moves
}

fn spans(bids: [Int]) -> Text {
  var text = ""
  for bid in bids {
    if not bids.has(bid - 1) {
      text.add(if text.is_empty() { "{bid}" } else { " or {bid}" })
    } else if not bids.has(bid + 1) {
      text.add(" to {bid}")
    }
  }

  text
}
