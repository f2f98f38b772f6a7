// Works out, for every position in a garden, which side can force a win.
//
// Nothing here assumes that more tokens or the feather are an advantage. Having to move can be a
// burden, so every pair of bids is tried, and a position may be won for neither side.
import ./bidding { Bids, Purses, Sale, Side, Tokens, settle, total_tokens }
import ./garden { Garden, Move, all_moves }

// The state of a match before a round of bids.
pub data Position { spot: Size, purses: Purses }

// What it means to force a win: the griffin is at your food, or you have a bid that still leaves
// you a forced win whatever the other side bids.
pub spec fn can_force(garden: Garden, side: Side, position: Position) -> Bool {
  decreases (garden.spots.size - position.spot, 2)

  if position.spot >= garden.spots.size { return false }
  if garden.spots[position.spot].food is some(eater) { return eater == side }
  any own in 0..=position.purses.of(side) { bid_forces(garden, side, position, own) }
}

pub spec fn bid_forces(garden: Garden, side: Side, position: Position, own: Int) -> Bool {
  decreases (garden.spots.size - position.spot, 1)

  if position.spot >= garden.spots.size or not (0 <= own <= position.purses.of(side)) {
    return false
  }

  every rival in 0..=position.purses.of(side.other()) {
    sale_forces(garden, side, position.spot, settle(position.purses, Bids.by(side, own, rival)))
  }
}

// Once the bids are settled, the winner needs one good move, and the loser needs them all to be.
pub spec fn sale_forces(garden: Garden, side: Side, spot: Size, sale: Sale) -> Bool {
  decreases (garden.spots.size - spot, 0)

  if spot >= garden.spots.size { return false }
  if sale.winner == side {
    any move in all_moves {
      garden.destination(spot, sale.winner, move) is some(to)
        and can_force(garden, side, Position { spot: to, purses: sale.purses })
    }
  } else {
    every move in all_moves {
      if garden.destination(spot, sale.winner, move) is some(to) {
        can_force(garden, side, Position { spot: to, purses: sale.purses })
      }
    }
  }
}

// A check on the definition itself: if both sides played their winning bids, only one could eat.
pub proof fn only_one_can_force(garden: Garden, position: Position) {
  decreases garden.spots.size - position.spot
  claim not (can_force(garden, :eagle, position) and can_force(garden, :lion, position))

  if position.spot >= garden.spots.size { return }
  prove every later: Position {
    if position.spot < later.spot < garden.spots.size {
      not (can_force(garden, :eagle, later) and can_force(garden, :lion, later))
    }
  } by {
    only_one_can_force(garden, later)
  }
}

// Each position that a side can force a win from.
data Win { side: Side, position: Position }

spec fn is_solved_from(garden: Garden, wins: Set<Win>, first_spot: Int) -> Bool {
  every win: Win {
    if win.position.spot >= first_spot {
      wins.has(win) == can_force(garden, win.side, win.position)
    }
  }
}

pub type Solution { pub readonly garden: Garden, wins: Set<Win> }
  claim is_solved_from(@garden, @wins, 0)

// Paths only lead onward, so working back from the last spot finds each answer before it's needed.
pub fn solve(garden: Garden) -> Solution {
  claim result.garden == garden

  var wins = Set<Win>()
  for spot in reverse 0..garden.spots.size {
    // Every answer for the spots that are done is right.
    invariant is_solved_from(garden, wins, spot)
    invariant every win in wins { win.position.spot >= spot }

    wins.extend(wins_at(garden, wins, spot))
  }

  Solution { garden, wins }
}

fn wins_at(garden: Garden, later: Set<Win>, spot: Size) -> List<Win> {
  require spot < garden.spots.size
  proved require is_solved_from(garden, later, spot + 1)
  claim every win: Win {
    result.has(win) == (win.position.spot == spot and can_force(garden, win.side, win.position))
  }

  candidates(spot).filter(win => search_for_win(garden, later, win.side, win.position))
}

fn candidates(spot: Size) -> List<Win> {
  claim every win: Win { result.has(win) == (win.position.spot == spot) }

  var all = List<Win>()
  for eagle in 0..=total_tokens {
    for feather in Side.all {
      position = Position { spot, purses: Purses { eagle, feather } }
      all.push(Win { side: :eagle, position })
      all.push(Win { side: :lion, position })
    }
  }

  all
}

// Tries each bid. Once the garden is solved, Solution.is_won just looks the answer up.
fn search_for_win(garden: Garden, later: Set<Win>, side: Side, position: Position) -> Bool {
  require position.spot < garden.spots.size
  proved require is_solved_from(garden, later, position.spot + 1)
  claim result == can_force(garden, side, position)

  if garden.spots[position.spot].food is some(eater) { return eater == side }
  for own in 0..position.purses.of(side) + 1 {
    if is_winning_bid(garden, later, side, position, own) { return true }
  }

  false
}

fn is_winning_bid(
  garden: Garden,
  later: Set<Win>,
  side: Side,
  position: Position,
  own: Tokens,
) -> Bool {
  require position.spot < garden.spots.size, own <= position.purses.of(side)
  proved require is_solved_from(garden, later, position.spot + 1)
  claim result == bid_forces(garden, side, position, own)

  for rival in 0..position.purses.of(side.other()) + 1 {
    sale = settle(position.purses, Bids.by(side, own, rival))
    if not is_winning_sale(garden, later, side, position.spot, sale) { return false }
  }

  true
}

fn is_winning_sale(garden: Garden, later: Set<Win>, side: Side, spot: Size, sale: Sale) -> Bool {
  require spot < garden.spots.size
  proved require is_solved_from(garden, later, spot + 1)
  claim result == sale_forces(garden, side, spot, sale)

  is_steering = sale.winner == side
  for move in all_moves {
    to = garden.destination(spot, sale.winner, move) else continue
    is_good = later.has(Win { side, position: Position { spot: to, purses: sale.purses } })
    if is_steering and is_good { return true }
    if not is_steering and not is_good { return false }
  }

  not is_steering
}

pub fn Solution.is_won(self, side: Side, position: Position) -> Bool {
  claim result == can_force(@garden, side, position)

  @wins.has(Win { side, position })
}

// The side that can force a win, or none if the position is open.
pub fn Solution.leader(self, position: Position) -> Side? {
  claim every side: Side { (result == side) == can_force(@garden, side, position) }

  proof only_one_can_force(@garden, position)
  if @is_won(:eagle, position) { :eagle } else if @is_won(:lion, position) { :lion } else { none }
}

// The same, once the bids are settled and before their winner has moved.
pub fn Solution.leader_after(self, spot: Size, sale: Sale) -> Side? {
  require spot < @garden.spots.size
  claim every side: Side { (result == side) == sale_forces(@garden, side, spot, sale) }

  prove every later: Position {
    not (can_force(@garden, :eagle, later) and can_force(@garden, :lion, later))
  } by {
    only_one_can_force(@garden, later)
  }

  if is_winning_sale(@garden, @wins, :eagle, spot, sale) { return :eagle }
  if is_winning_sale(@garden, @wins, :lion, spot, sale) { :lion } else { none }
}

// The moves that leave the winner of `sale` with a forced win.
pub fn Solution.winning_moves(self, spot: Size, sale: Sale) -> List<Move> {
  require spot < @garden.spots.size
  claim every move: Move {
    result.has(move)
      == (@garden.destination(spot, sale.winner, move) is some(to)
        and can_force(@garden, sale.winner, Position { spot: to, purses: sale.purses }))
  }

  all_moves.filter(
    move => @garden.destination(spot, sale.winner, move) is some(to)
      and @is_won(sale.winner, Position { spot: to, purses: sale.purses })
  )
}

// The bids that keep a forced win, from the lowest up.
pub fn Solution.winning_bids(self, side: Side, position: Position) -> List<Tokens> {
  require position.spot < @garden.spots.size
  claim every own: Tokens { result.has(own) == bid_forces(@garden, side, position, own) }

  var bids = List<Tokens>()
  for own in 0..position.purses.of(side) + 1 {
    if is_winning_bid(@garden, @wins, side, position, own) { bids.push(own) }
  }

  bids
}

// The smallest purse that forces a win from a spot, or none if no purse does.
pub fn Solution.purse_needed(self, side: Side, spot: Size, feather: Side) -> Tokens? {
  claim every purse in 0..=(result else total_tokens) {
    can_force(@garden, side, Position { spot, purses: Purses.holding(side, purse, feather) })
      == (result == purse)
  }

  for purse in 0..total_tokens + 1 {
    if @is_won(side, Position { spot, purses: Purses.holding(side, purse, feather) }) {
      return purse
    }
  }

  none
}
