// The words that a player reads during a match. The map is drawn by drawing.stet, the review is
// written by review.stet, and the replies about tables are the lobby's.
import ./advice { Advice }
import ./bidding { Bids, Purses, Sale, Side }
import ./drawing
import ./game { Game, Refusal, Turn }
import ./layouts { Layout }
import ./phrases
import ./seating { Departure, Occupant }

// `time_limit` is none if the match has no clock.
pub fn opening(layout: Layout, rival: Occupant, time_limit: Duration?) -> Text {
  against = match rival {
    :person(_) => "another player"
    :server(skill) => "the {skill.name} server"
  }

  var text = "The match is in the {layout.name}, against {against}.\n"
  if time_limit is some(time) {
    text.add("You have {time / 1m} minutes for each bid and each move.\n")
  }

  text + drawing.legend
}

pub fn board(game: Game, viewer: Side) -> Text {
  purses = if game.stage(viewer) is :steering(_, sale) { sale.purses } else { game.position.purses }
  "\nTurn {game.turns.size + 1}. You are the {viewer.name}, and want {viewer.food}.\n"
    + drawing.draw(game.garden, game.trail())
    + purses_line(purses)
}

fn purses_line(purses: Purses) -> Text {
  "Purses: eagle {purses.of(:eagle)}, lion {purses.of(:lion)}. "
    + "The {purses.feather.name} has the feather.\n"
}

// The line that says what the match is waiting for. It's a question if that's the viewer.
pub fn prompt(game: Game, viewer: Side) -> Text {
  rival = viewer.other().name
  match game.stage(viewer) {
    :bidding(none, _) => "Your bid, 0 to {game.position.purses.of(viewer)}?\n"
    :bidding(some(own), _) => "You bid {own}. Waiting for the {rival}.\n"
    :steering(_, sale) if sale.winner == viewer => {
      moves = game.garden.moves(game.position.spot, viewer)
      "Your move: {moves.map(move => move.words()).join(", ")}?\n"
    }
    :steering(_, _) => "Waiting for the {rival} to move.\n"
    :over(_) => "Type 'play' or 'host' for another match.\n"
  }
}

pub fn gift(giver: Side, amount: Int, purses: Purses) -> Text {
  "The {giver.name} gives {amount} to the {giver.other().name}.\n{purses_line(purses)}"
}

pub fn hint(advice: Advice) -> Text {
  match advice {
    :bids(bids) => "A bid of {phrases.ranges(bids)} would keep it won for you.\n"
    :moves(moves) => "Choosing {phrases.alternatives(moves)} would keep it won for you.\n"
    :not_won(purse) => "You can't force a win from here. It would take a purse of {purse}.\n"
  }
}

pub fn bid_made(bidder: Side) -> Text { "The {bidder.name} has bid.\n" }

pub fn auction(bids: Bids, sale: Sale) -> Text {
  winner = sale.winner.name
  price = bids.of(sale.winner)
  outcome = if bids.are_tied() {
    "A tie! The {winner} pays {price}, hands over the feather and steers."
  } else {
    "The {winner} pays {price} and steers."
  }

  "Bids: eagle {bids.eagle}, lion {bids.lion}. {outcome}\n{purses_line(sale.purses)}"
}

pub fn step(turn: Turn) -> Text {
  "The {turn.sale().winner.name} {turn.move.gait.verb} {turn.move.way.name}.\n"
}

pub fn ending(game: Game, winner: Side, viewer: Side) -> Text {
  verdict = if winner == viewer { "You win!" } else { "You lose, but you share the stomach." }
  "\n{drawing.draw(game.garden, game.trail())}The griffin eats the {winner.food}. {verdict}\n\n"
}

pub fn retry_offer(turn: Int) -> Text { "Type 'retry' to go back to turn {turn}.\n" }

pub fn warning(time_left: Duration) -> Text { "You have {time_left.seconds()} seconds left.\n" }

pub const out_of_time = "You ran out of time, and leave the table.\n"

pub fn takeover(leaver: Side, why: Departure) -> Text {
  went = match why {
    :left => "has left"
    :out_of_time => "ran out of time"
  }

  "The {leaver.name} {went}, and the gentle server takes that seat.\n"
}

pub const no_gifts = "Gifts are only for matches between two people.\n"
pub const no_hints = "There are no hints against another player.\n"

pub table excuse(refusal: Refusal) -> Str {
  :match_over        => "The match is over.\n"
  :already_bid       => "You've already bid this turn.\n"
  :below_zero        => "You can't bid less than 0.\n"
  :cannot_afford     => "You can't bid that much.\n"
  :not_steering      => "You have to win the bid before you can move.\n"
  :no_such_move      => "You can't make that move from here.\n"
  :too_late_to_give  => "It's too late to give tokens.\n"
  :gift_out_of_range => "A gift is from 1 token up to your whole purse.\n"
  :giver_has_bid     => "You can't give tokens once you've bid.\n"
}
