// How the server plays a seat. It's given a position and never a Game, so it can't see a sealed
// bid. Room.carry_on's claims say that the server plays just what it answers.
import ./bidding { Purses, Sale, Side, Tokens, total_tokens }
import ./garden { Move }
import ./solver { Position, Solution, bid_forces, can_force, sale_forces }

// A fierce server never lets a forced win slip. A gentle one misjudges its bids.
pub type Skill = gentle | fierce

const gentle_error = 4

// Once the win can't be forced, a bid that could be predicted would be beaten every time.
const bluff = 1

pub fn choose_bid(solution: Solution, skill: Skill, side: Side, position: Position) -> Tokens {
  require position.spot < solution.garden.spots.size
  require solution.garden.spots[position.spot].food is none
  claim result <= position.purses.of(side)
  claim if skill == :fierce and can_force(solution.garden, side, position) {
    bid_forces(solution.garden, side, position, result)
  }

  winning = solution.winning_bids(side, position)
  if skill == :fierce and not winning.is_empty() { return winning[Random.below(winning.size)] }

  aim = winning.get(winning.size / 2) else hopeful_bid(solution, side, position)
  error = if skill == :fierce { bluff } else { gentle_error }
  (aim - error + Random.below(2 * error + 1)).clamp(0, position.purses.of(side))
}

// Bids the share of its purse that would be right if it had just enough to force a win.
fn hopeful_bid(solution: Solution, side: Side, position: Position) -> Int {
  feather = position.purses.feather
  needed = solution.purse_needed(side, position.spot, feather) else return 0
  if needed == 0 { return 0 }

  richer = Position { spot: position.spot, purses: Purses.holding(side, needed, feather) }
  bid = solution.winning_bids(side, richer).first() else panic("a won position has a winning bid")
  bid * position.purses.of(side) / needed
}

// Chooses the move for the winner of `sale`.
pub fn choose_move(solution: Solution, spot: Size, sale: Sale) -> Move {
  require spot < solution.garden.spots.size
  require solution.garden.spots[spot].food is none
  claim solution.garden.destination(spot, sale.winner, result) is some(to)
    and if sale_forces(solution.garden, sale.winner, spot, sale) {
      can_force(solution.garden, sale.winner, Position { spot: to, purses: sale.purses })
    }

  winning = solution.winning_moves(spot, sale)
  choices = if winning.is_empty() { solution.garden.moves(spot, sale.winner) } else { winning }
  choices.min_by(move => difficulty(solution, sale.winner, outcome(solution, spot, sale, move)))
    else panic("the griffin is never stuck short of food")
}

fn outcome(solution: Solution, spot: Size, sale: Sale, move: Move) -> Position {
  to = solution.garden.destination(spot, sale.winner, move) else panic("the move is legal")
  Position { spot: to, purses: sale.purses }
}

// Lower is better. It eats as soon as it can, and feeds the other side only if it has to.
fn difficulty(solution: Solution, side: Side, position: Position) -> Int {
  match solution.garden.spots[position.spot].food {
    some(eater) => if eater == side { Int.min_value() } else { Int.max_value() }
    none =>
      solution.purse_needed(side, position.spot, position.purses.feather) else (total_tokens + 1)
  }
}
