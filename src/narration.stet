// The words that a player reads during a match.
import ./advice { Advice }
import ./bidding { Bids, Purses, Sale, Side }
import ./drawing
import ./game { Game, Refusal, Turn }
import ./phrases

pub fn board(game: Game, viewer: Side) -> Text {
  purses = if game.stage(viewer) is :steering(_, sale) { sale.purses } else { game.position.purses }
  "\nTurn {game.turns.size + 1}. You are the {viewer.name}, and want {viewer.food}.\n"
    + drawing.draw(game.garden, game.trail())
    + purses_line(purses)
}

fn purses_line(purses: Purses) -> Text {
  "Purses: eagle {purses.of(:eagle)}, lion {purses.of(:lion)}. "
    + "The {purses.feather.name} has the feather.\n"
}

// The line that says what the match is waiting for. It's a question if that's the viewer.
pub fn prompt(game: Game, viewer: Side) -> Text {
  rival = viewer.other().name
  match game.stage(viewer) {
    :bidding(none, _) => "Your bid, 0 to {game.position.purses.of(viewer)}?\n"
    :bidding(some(own), _) => "You bid {own}. Waiting for the {rival}.\n"
    :steering(_, sale) if sale.winner == viewer => {
      moves = game.garden.moves(game.position.spot, viewer)
      "Your move: {moves.map(move => move.words()).join(", ")}?\n"
    }
    :steering(_, _) => "Waiting for the {rival} to move.\n"
    :over(_) => "Type 'play' or 'host' for another match.\n"
  }
}

pub fn gift(giver: Side, amount: Int, purses: Purses) -> Text {
  "The {giver.name} gives {amount} to the {giver.other().name}.\n{purses_line(purses)}"
}

pub fn hint(advice: Advice) -> Text {
  match advice {
    :bids(bids) => "A bid of {phrases.ranges(bids)} would keep it won for you.\n"
    :moves(moves) => "Choosing {phrases.alternatives(moves)} would keep it won for you.\n"
    :not_won(purse) => "You can't force a win from here. It would take a purse of {purse}.\n"
  }
}

pub fn auction(bids: Bids, sale: Sale) -> Text {
  winner = sale.winner.name
  price = bids.of(sale.winner)
  outcome = if bids.are_tied() {
    "A tie! The {winner} pays {price}, hands over the feather and steers."
  } else {
    "The {winner} pays {price} and steers."
  }

  "Bids: eagle {bids.eagle}, lion {bids.lion}. {outcome}\n{purses_line(sale.purses)}"
}

pub fn step(turn: Turn) -> Text {
  "The {turn.sale().winner.name} {turn.move.gait.verb} {turn.move.way.name}.\n"
}

pub fn ending(game: Game, winner: Side, viewer: Side) -> Text {
  verdict = if winner == viewer { "You win!" } else { "You lose, but you share the stomach." }
  "\n{drawing.draw(game.garden, game.trail())}The griffin eats the {winner.food}. {verdict}\n\n"
}

pub table excuse(refusal: Refusal) -> Str {
  :match_over        => "The match is over."
  :already_bid       => "You've already bid this turn."
  :below_zero        => "You can't bid less than 0."
  :cannot_afford     => "You can't bid that much."
  :not_steering      => "You have to win the bid before you can move."
  :no_such_move      => "You can't make that move from here."
  :too_late_to_give  => "It's too late to give tokens."
  :gift_out_of_range => "A gift is from 1 token up to your whole purse."
  :giver_has_bid     => "You can't give tokens once you've bid."
}
