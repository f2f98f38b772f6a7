// What a hint advises. It's worked out from a position and never a Game, so it can't depend on a
// sealed bid.
import ./bidding { Purses, Sale, Side, Tokens, total_tokens }
import ./garden { Garden, Move }
import ./solver { Position, Solution, bid_forces, can_force, sale_forces }

// Every choice that keeps a forced win, or else the smallest purse that would force one.
// There always is such a purse in our gardens, and advice.tests tries every position.
pub type Advice = bids(List<Tokens>) | moves(List<Move>) | not_won(needed: Tokens)

pub fn on_bid(solution: Solution, side: Side, position: Position) -> Advice {
  require position.spot < solution.garden.spots.size
  claim result.is_right_on_bid(solution.garden, side, position)

  if solution.is_won(side, position) { return :bids(solution.winning_bids(side, position)) }
  needed = solution.purse_needed(side, position.spot, position.purses.feather)
  :not_won(needed else panic("short of food, some purse always forces a win"))
}

// Advises the winner of `sale`.
pub fn on_move(solution: Solution, spot: Size, sale: Sale) -> Advice {
  require spot < solution.garden.spots.size
  claim result.is_right_on_move(solution.garden, spot, sale)

  moves = solution.winning_moves(spot, sale)
  if not moves.is_empty() { return :moves(moves) }
  for purse in 0..total_tokens + 1 {
    purses = Purses.holding(sale.winner, purse, sale.purses.feather)
    if not solution.winning_moves(spot, Sale { ..sale, purses }).is_empty() {
      return :not_won(purse)
    }
  }

  panic("short of food, some purse always forces a win")
}

// Only claims and proofs use the rest of this file.

pub spec fn Advice.is_right_on_bid(self, garden: Garden, side: Side, position: Position) -> Bool {
  match self {
    :bids(bids) => can_force(garden, side, position)
      and every bid: Tokens { bids.has(bid) == bid_forces(garden, side, position, bid) }
    :not_won(needed) => not can_force(garden, side, position) and every purse in 0..=needed {
      purses = Purses.holding(side, purse, position.purses.feather)
      can_force(garden, side, Position { ..position, purses }) == (purse == needed)
    }
    :moves(_) => false
  }
}

pub spec fn Advice.is_right_on_move(self, garden: Garden, spot: Size, sale: Sale) -> Bool {
  side = sale.winner
  match self {
    :moves(moves) => sale_forces(garden, side, spot, sale) and every move: Move {
      moves.has(move)
        == (garden.destination(spot, side, move) is some(to)
          and can_force(garden, side, Position { spot: to, purses: sale.purses }))
    }
    :not_won(needed) => not sale_forces(garden, side, spot, sale) and every purse in 0..=needed {
      purses = Purses.holding(side, purse, sale.purses.feather)
      sale_forces(garden, side, spot, Sale { ..sale, purses }) == (purse == needed)
    }
    :bids(_) => false
  }
}
