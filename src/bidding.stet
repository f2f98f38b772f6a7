// The purses, the feather, and the auction that decides who steers the griffin.

pub const total_tokens = 40

pub type Tokens = Int where 0 <= it <= total_tokens

pub table Side | food: Str {
  eagle        | "birdseed"
  lion         | "mice"
}

pub fn Side.other(self) -> Side {
  claim result != self

  match self {
    :eagle => :lion
    :lion => :eagle
  }
}

// Only the eagle's purse is stored. The lion has the rest, so no token can be made or lost.
pub data Purses { eagle: Tokens, feather: Side }

pub fn Purses.even(feather: Side) -> Purses { Purses { eagle: total_tokens / 2, feather } }

// The purses when `side` holds `tokens`, and the other side has the rest.
pub fn Purses.holding(side: Side, tokens: Tokens, feather: Side) -> Purses {
  claim result.of(side) == tokens and result.feather == feather

  Purses { eagle: if side == :eagle { tokens } else { total_tokens - tokens }, feather }
}

pub fn Purses.of(self, side: Side) -> Tokens {
  match side {
    :eagle => @eagle
    :lion => total_tokens - @eagle
  }
}

pub proof fn purses_add_up(purses: Purses) {
  claim purses.of(:eagle) + purses.of(:lion) == total_tokens
}

pub data Bids { eagle: Tokens, lion: Tokens }

// The bids when `side` offers `own`, and the other side offers `rival`.
pub fn Bids.by(side: Side, own: Tokens, rival: Tokens) -> Bids {
  claim result.of(side) == own and result.of(side.other()) == rival

  match side {
    :eagle => Bids { eagle: own, lion: rival }
    :lion => Bids { eagle: rival, lion: own }
  }
}

pub fn Bids.of(self, side: Side) -> Tokens {
  match side {
    :eagle => @eagle
    :lion => @lion
  }
}

pub fn Bids.are_tied(self) -> Bool { @eagle == @lion }

pub fn Purses.can_cover(self, bids: Bids) -> Bool {
  bids.eagle <= @of(:eagle) and bids.lion <= @of(:lion)
}

// Who won an auction, and the purses once they've paid.
pub data Sale { winner: Side, purses: Purses }

pub fn settle(purses: Purses, bids: Bids) -> Sale {
  require purses.can_cover(bids)

  // The higher bidder wins, and hands the bid to the other.
  claim bids.of(result.winner) >= bids.of(result.winner.other())
  claim result.purses.of(result.winner) == purses.of(result.winner) - bids.of(result.winner)

  // The feather wins a tie and changes hands. Otherwise it stays where it is.
  claim if bids.eagle == bids.lion { result.winner == purses.feather }
  claim (result.purses.feather != purses.feather) == (bids.eagle == bids.lion)

  // Nobody loses an auction without being paid at least what they offered for it.
  claim every side: Side {
    if side != result.winner { result.purses.of(side) >= purses.of(side) + bids.of(side) }
  }

  winner: Side = if bids.are_tied() {
    purses.feather
  } else if bids.eagle > bids.lion {
    :eagle
  } else {
    :lion
  }

  eagle = match winner {
    :eagle => purses.eagle - bids.eagle
    :lion => purses.eagle + bids.lion
  }

  feather = if bids.are_tied() { winner.other() } else { purses.feather }
  Sale { winner, purses: Purses { eagle, feather } }
}
