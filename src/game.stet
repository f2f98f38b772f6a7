// One match: sealed bids, then a move by whoever won them, until the griffin reaches food.
//
// A sealed bid is private to this module, and `stage` is the only way to ask about it.
import ./bidding { Bids, Purses, Sale, Side, Tokens, settle }
import ./garden { Garden, Move }
import ./solver { Position }

pub data Turn { before: Position, bids: Bids, move: Move, after: Position }
  where before.purses.can_cover(bids)

pub fn Turn.sale(self) -> Sale { settle(@before.purses, @bids) }

// The turn follows the rules: its bids were paid, and their winner made one of their own moves.
pub spec fn is_legal(garden: Garden, turn: Turn) -> Bool {
  turn.before.spot < garden.spots.size
    and turn.after.purses == turn.sale().purses
    and garden.destination(turn.before.spot, turn.sale().winner, turn.move) == turn.after.spot
}

// Where a match began, if it has had these turns and now stands at `position`.
spec fn start_of(turns: [Turn], position: Position) -> Position {
  turns.first()?.before else position
}

type Phase = no_bids | one_bid(side: Side, amount: Tokens) | both_bids(Bids)

spec fn Phase.bid_of(self, side: Side) -> Tokens? {
  match self {
    :no_bids => none
    :one_bid(bidder, amount) => if bidder == side { amount } else { none }
    :both_bids(bids) => bids.of(side)
  }
}

// `position` is from the start of the turn, so the payment only shows in it after the move.
pub type Game {
  pub readonly garden: Garden,
  pub readonly position: Position,
  pub readonly turns: List<Turn> = [],
  pub readonly hinted_turns: List<Int> = [],  // The first turn is 1.
  phase: Phase = :no_bids,
}
  claim @position.spot < @garden.spots.size

  // Nobody has bid more than they have.
  claim if @phase is :one_bid(side, amount) { amount <= @position.purses.of(side) }
  claim if @phase is :both_bids(bids) { @position.purses.can_cover(bids) }

  // Every turn goes onward, so a match can't go on forever.
  claim @turns.size <= @position.spot
  claim every at in 0..@turns.size { at <= @turns[at].before.spot }

  // The record is a whole match in this garden. It starts at the top, has no gaps, and ends where
  // the griffin is now.
  claim start_of(@turns, @position).spot == 0
  claim every turn in @turns { is_legal(@garden, turn) }
  claim every at in 1..@turns.size { @turns[at].before == @turns[at - 1].after }
  claim if @turns.last() is some(turn) { turn.after == @position }

  // The garden stays the same, and a turn that has been played is never rewritten.
  claim every method { @garden == old @garden and (old @turns).is_prefix_of(@turns) }

  // Only a gift changes the purses that the match starts with.
  claim every method except [give] {
    start_of(@turns, @position) == start_of(old @turns, old @position)
  }

  // A bid that has been made stands until the move that ends its turn.
  claim every method except [steer] {
    every side: Side {
      if (old @phase).bid_of(side) is some(amount) { @phase.bid_of(side) == amount }
    }
  }

pub fn Game.new(take garden: Garden, feather: Side) -> Game {
  claim result.garden == garden and result.turns.is_empty() and result.phase == :no_bids
  claim result.position.purses.feather == feather
  claim result.position.purses.of(:eagle) == result.position.purses.of(:lion)

  Game { garden, position: Position { spot: 0, purses: Purses.even(feather) } }
}

// A new game that stands where this one did before the bids of a turn. The first turn is 1.
pub fn Game.back_at(self, turn: Int) -> Game {
  require 1 <= turn <= @turns.size
  claim result.garden == @garden and result.turns == @turns[..turn - 1]
  claim result.position == @turns[turn - 1].before
  claim every side: Side { result.stage(side) == :bidding(none, false) }
  claim every number: Int {
    result.hinted_turns.has(number) == (number < turn and @hinted_turns.has(number))
  }

  Game {
    garden: @garden,
    position: @turns[turn - 1].before,
    turns: @turns[..turn - 1],
    hinted_turns: @hinted_turns.filter(hinted => hinted < turn),
  }
}

// Records that the turn that's being played has had a hint.
pub fn Game.mark_hint(edit self) {
  claim identical(self, Game { ..old self, hinted_turns: @hinted_turns })

  @hinted_turns.push_unique(@turns.size + 1)
}

// What one side may know of the turn that's being played.
pub type Stage =
  | bidding(own: Tokens?, has_rival_bid: Bool)
  | steering(bids: Bids, sale: Sale)
  | over(winner: Side)

pub fn Game.stage(self, viewer: Side) -> Stage {
  if @winner() is some(winner) { return :over(winner) }
  match @phase {
    :no_bids => :bidding(none, false)
    :one_bid(side, amount) if side == viewer => :bidding(amount, false)
    :one_bid(_, _) => :bidding(none, true)
    :both_bids(bids) => :steering(bids, settle(@position.purses, bids))
  }
}

pub fn Game.winner(self) -> Side? { @garden.spots[@position.spot].food }

// The spots that the griffin has stood on, ending with the one that it's on now.
pub fn Game.trail(self) -> List<Size> { @turns.map(turn => turn.before.spot) + [@position.spot] }

pub type Refusal =
  | match_over
  | already_bid
  | below_zero
  | cannot_afford
  | not_steering
  | no_such_move
  | too_late_to_give
  | gift_out_of_range
  | giver_has_bid

// `now` is `was`, but for `amount` tokens that have gone from the giver's purse to the other.
pub spec fn is_gift(was: Game, now: Game, giver: Side, amount: Int) -> Bool {
  (before, after) = (was.position.purses, now.position.purses)
  after.of(giver) == before.of(giver) - amount
    and after.of(giver.other()) == before.of(giver.other()) + amount
    and after.feather == before.feather
    and identical(now, Game { ..was, position: Position { ..was.position, purses: after } })
}

// Moves tokens from a side's purse to the other's, as if the match had started that way.
pub fn Game.give(edit self, side: Side, amount: Int) fails Refusal {
  // A side that's yet to make its first bid may give anything from 1 token to its whole purse.
  claim succeeds
    == (@turns.is_empty()
      and (old self).stage(side) is :bidding(none, _)
      and 1 <= amount <= old @position.purses.of(side))
  claim if fails { identical(self, old self) }

  // Exactly that many tokens change hands, and nothing else changes.
  claim if succeeds { is_gift(old self, self, side, amount) }

  // Nobody is left poorer by the other side's gift.
  claim @position.purses.of(side.other()) >= old @position.purses.of(side.other())

  if not @turns.is_empty() { fail Refusal.too_late_to_give }
  :bidding(own, _) = @stage(side) else fail Refusal.too_late_to_give
  purses = @position.purses
  if not (1 <= amount <= purses.of(side)) { fail Refusal.gift_out_of_range }

  // A sealed bid has to stay covered. Allowing just the gifts that leave it so would tell the other
  // side how high it can be, so the amount of the bid has no say.
  if own is not none { fail Refusal.giver_has_bid }
  kept = purses.of(side) - amount
  @position.purses = Purses.holding(side, kept, purses.feather)
}

pub fn Game.bid(edit self, side: Side, amount: Int) fails Refusal {
  // Each side gets one bid a turn, of anything from nothing to its whole purse.
  claim succeeds
    == ((old self).stage(side) is :bidding(none, _) and 0 <= amount <= @position.purses.of(side))
  claim if fails { identical(self, old self) }
  claim identical(self, Game { ..old self, phase: @phase })

  // The reason for a refusal is true.
  claim if fails :match_over { @winner() is not none }
  claim if fails :already_bid { @phase.bid_of(side) is not none }
  claim if fails :below_zero { amount < 0 }
  claim if fails :cannot_afford { amount > @position.purses.of(side) }

  // The bids that are revealed are the ones that were made.
  claim if succeeds {
    if (old self).stage(side.other()) is :bidding(some(rival), _) {
      @stage(side) is :steering(bids, _)
        and bids.of(side) == amount
        and bids.of(side.other()) == rival
    } else {
      @stage(side) is :bidding(some(own), false) and own == amount
    }
  }

  if @winner() is not none { fail Refusal.match_over }
  rival: Tokens? = match @phase {
    :no_bids => none
    :one_bid(bidder, sealed) if bidder != side => sealed
    :one_bid(_, _) | :both_bids(_) => fail Refusal.already_bid
  }

  if amount < 0 { fail Refusal.below_zero }
  if amount > @position.purses.of(side) { fail Refusal.cannot_afford }
  @phase = if rival is some(sealed) {
    :both_bids(Bids.by(side, amount, sealed))
  } else {
    :one_bid(side, amount)
  }
}

// Returns the turn that this move completes.
pub fn Game.steer(edit self, side: Side, move: Move) -> Turn fails Refusal {
  // The winner of the bids may make any of their moves, and nobody else may move.
  claim succeeds
    == ((old self).stage(side) is :steering(_, sale)
      and sale.winner == side
      and @garden.destination(old @position.spot, side, move) is not none)
  claim if fails { identical(self, old self) }

  // The reason for a refusal is true.
  claim if fails :match_over { @winner() is not none }
  claim if fails :not_steering {
    not (@stage(side) is :steering(_, sale) and sale.winner == side)
  }

  claim if fails :no_such_move { @garden.destination(@position.spot, side, move) is none }

  // The next turn starts where the move ends, with the bid paid, and the record says so.
  claim if succeeds {
    (old self).stage(side) is :steering(bids, _)
      and @position.purses == settle(old @position.purses, bids).purses
      and @garden.destination(old @position.spot, side, move) == @position.spot
      and result == Turn { before: old @position, bids, move, after: @position }
      and @turns == old @turns + [result]
      and @phase == :no_bids
  }

  (bids, sale) = match @stage(side) {
    :over(_) => fail Refusal.match_over
    :steering(bids, sale) if sale.winner == side => (bids, sale)
    :steering(_, _) | :bidding(_, _) => fail Refusal.not_steering
  }

  spot = @garden.destination(@position.spot, side, move) else fail Refusal.no_such_move
  turn = Turn { before: @position, bids, move, after: Position { spot, purses: sale.purses } }
  @phase = :no_bids
  @position = turn.after
  @turns.push(turn)
  turn
}

// Until a side has bid, all that it can read of the game is the same whatever the other side bid.
// Nothing calls this. It's here to be proved.
pub fn keeps_bids_secret(game: Game, viewer: Side, one_bid: Tokens, another_bid: Tokens) -> Bool {
  require game.stage(viewer) == :bidding(none, false)
  require max(one_bid, another_bid) <= game.position.purses.of(viewer.other())
  claim succeeds and result

  var one = copy game, another = copy game
  one.bid(viewer.other(), one_bid)
  another.bid(viewer.other(), another_bid)
  one.stage(viewer) == another.stage(viewer)
    and one.position == another.position
    and one.turns == another.turns
    and one.hinted_turns == another.hinted_turns
    and one.garden == another.garden
}
