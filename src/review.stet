// Looks back over a finished match, and points out where a forced win changed hands.
import ./bidding { Bids, Side, Tokens }
import ./game { Game, Turn }
import ./garden { Move }
import ./solver { Position, Solution, bid_forces, can_force, sale_forces }
import ./phrases

// Who could force a win at each point of a turn, and the choices that would have kept it. The
// review's words come only from these.
data Verdict {
  before_bids: Side?,
  after_bids: Side?,
  after_move: Side?,
  winning_bids: List<Tokens>,  // of the side that led before the bids
  winning_moves: List<Move>,   // of the side that steered
}

fn judge(solution: Solution, turn: Turn) -> Verdict {
  require turn.before.spot < solution.garden.spots.size

  // A position is called won for a side if it could force a win from there, and only then.
  claim every side: Side {
    (result.before_bids == side) == can_force(solution.garden, side, turn.before)
      and (result.after_bids == side)
        == sale_forces(solution.garden, side, turn.before.spot, turn.sale())
      and (result.after_move == side) == can_force(solution.garden, side, turn.after)
  }

  // The advice is all of the bids and moves that would have worked, and no others.
  claim if result.before_bids is some(leader) {
    every bid: Tokens {
      result.winning_bids.has(bid) == bid_forces(solution.garden, leader, turn.before, bid)
    }
  }

  claim every move: Move {
    result.winning_moves.has(move)
      == (solution.garden.destination(turn.before.spot, turn.sale().winner, move) is some(spot)
        and can_force(solution.garden, turn.sale().winner, Position {
          spot,
          purses: turn.sale().purses,
        }))
  }

  // Nobody is told that they should have made the bid that they did make.
  claim if result.before_bids is some(leader) and result.after_bids != leader {
    not result.winning_bids.has(turn.bids.of(leader))
  }

  prove every side: Side {
    Bids.by(side, turn.bids.of(side), turn.bids.of(side.other())) == turn.bids
  }

  before_bids = solution.leader(turn.before)
  Verdict {
    before_bids,
    after_bids: solution.leader_after(turn.before.spot, turn.sale()),
    after_move: solution.leader(turn.after),
    winning_bids: if before_bids is some(leader) {
      solution.winning_bids(leader, turn.before)
    } else {
      []
    },
    winning_moves: solution.winning_moves(turn.before.spot, turn.sale()),
  }
}

// The number of the last turn that began won for a side and didn't end so, or 1 if there's none.
pub fn turn_to_retry(solution: Solution, turns: [Turn], side: Side) -> Int {
  require not turns.is_empty()
  claim 1 <= result <= turns.size

  slip = turns.find_last_where(
    turn => solution.is_won(side, turn.before) and not solution.is_won(side, turn.after)
  )
  if slip is some(index) { index + 1 } else { 1 }
}

const heading = """
  REVIEW
  "Won" means that side could force a win, whatever the other did.
  "Open" means that neither could. A star marks the feather.

  """

pub fn write(solution: Solution, game: Game) -> Text {
  require not game.turns.is_empty()
  proved require solution.garden == game.garden

  // Each turn of the match is judged once, in order, and in the garden where it was played.
  claim before judge(used, turn) {
    used.garden == game.garden and game.turns.get(judge.calls.size) == turn
  }

  claim judge.calls.size == game.turns.size

  write_turns(solution, game.turns) + hints_line(game.hinted_turns)
}

fn hints_line(turns: [Int]) -> Text {
  if turns.is_empty() { return "" }
  "Turns with a hint: {turns.map(turn => "{turn}").join(", ")}.\n"
}

fn write_turns(solution: Solution, turns: [Turn]) -> Text {
  require not turns.is_empty()

  start = standing(solution.leader(turns[0].before))
  var rows =
    row("turn", "eagle bid", "lion bid", "step", "afterward") + row("", "", "", "(start)", start)
  var remarks = ""
  for index, turn in turns {
    verdict = judge(solution, turn)
    step = "{turn.sale().winner.name} {turn.move.gait.verb} {turn.move.way.name}"
    afterward = standing(verdict.after_move)
    rows.add(row("{index + 1}", stake(turn, :eagle), stake(turn, :lion), step, afterward))
    if verdict.after_bids != verdict.before_bids {
      remarks.add("Turn {index + 1}, a decisive bid: {bid_remark(turn, verdict)}")
    }

    if verdict.after_move != verdict.after_bids {
      remarks.add("Turn {index + 1}, a decisive step: {move_remark(turn, verdict)}")
    }
  }

  if remarks.is_empty() {
    remarks = "No bid turned this match. It was {start} all the way.\n"
  }

  heading + rows + remarks
}

fn row(turn: Str, eagle: Str, lion: Str, step: Str, afterward: Str) -> Text {
  "  {turn.pad_end(6)}{eagle.pad_end(11)}{lion.pad_end(11)}{step.pad_end(20)}{afterward}\n"
}

fn stake(turn: Turn, side: Side) -> Text {
  purses = turn.before.purses
  "{turn.bids.of(side)} of {purses.of(side)}{if purses.feather == side { "*" } else { "" }}"
}

fn standing(leader: Side?) -> Text {
  if leader is some(side) { "won for the {side.name}" } else { "open" }
}

fn bid_remark(turn: Turn, verdict: Verdict) -> Text {
  after = standing(verdict.after_bids)
  leader = verdict.before_bids else return "it was open, and the bids left it {after}.\n"
  "the {leader.name} bid {turn.bids.of(leader)}, which left it {after}.\n"
    + "  A bid of {phrases.ranges(verdict.winning_bids)} would have kept it {standing(leader)}.\n"
}

fn move_remark(turn: Turn, verdict: Verdict) -> Text {
  mover = turn.sale().winner
  slip =
    "the {mover.name} chose '{turn.move.words()}', which left it {standing(verdict.after_move)}.\n"
  if verdict.winning_moves.is_empty() {
    return slip + "  It had been {standing(verdict.after_bids)}.\n"
  }

  better = phrases.alternatives(verdict.winning_moves)
  slip + "  Choosing {better} would have kept it {standing(mover)}.\n"
}
