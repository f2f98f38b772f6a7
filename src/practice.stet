// What a player can learn from: the last match that they finished, and hints.
part of room

// A finished match, as one of its players remembers it. `rival` had the other seat at the end.
pub type LastMatch { layout: Layout, game: Game, side: Side, rival: Occupant }
  claim @game.garden == @layout.garden()

pub fn Room.as_last_match(self, side: Side) -> LastMatch {
  require @is_over()

  LastMatch { layout: @layout, game: @game, side, rival: @occupant(side.other()) }
}

pub fn LastMatch.review(self) -> Text { review.write(@layout.solution(), @game) }

pub fn LastMatch.turn_count(self) -> Size { @game.turns.size }

fn Room.retry_offer(self, viewer: Side) -> Text {
  narration.retry_offer(review.turn_to_retry(@layout.solution(), @game.turns, viewer))
}

// Starts a match between the player `id` and the server, from the beginning of a turn. Returns none
// if the chosen turn isn't one of this match's.
pub fn LastMatch.retry(
  self,
  id: Int,
  chosen_turn: Int?,
  chosen_skill: Skill?,
  now: MonotonicTime,
) -> (Room, News)? {
  // Any of the match's turns can be retried, and no other.
  claim (result is none) == (chosen_turn is some(turn) and not (1 <= turn <= @game.turns.size))

  // The player has the same side in the same garden, against the server, and is yet to bid.
  claim if result is some((room, _)) {
    room.layout == @layout
      and room.seats(@side, id)
      and room.occupant(@side.other()) is :server(_)
      and room.awaits_bid_of(@side)
  }

  // It has this match's earlier turns, and stands where this match stood after them.
  claim if result is some((room, _)) {
    earlier = room.game.turns
    earlier.is_prefix_of(@game.turns)
      and @game.turns.get(earlier.size)?.before == room.game.position
      and (chosen_turn is none or chosen_turn == earlier.size + 1)
  }

  turn = chosen_turn else review.turn_to_retry(@layout.solution(), @game.turns, @side)
  if not (1 <= turn <= @turn_count()) { return none }

  skill = chosen_skill else if @rival is :server(same) { same } else { Skill.gentle }
  open_existing_game(@layout, @game.back_at(turn), @side, :person(id), :server(skill), now)
}

pub fn Room.hint(edit self, side: Side) -> Text {
  // While a person has the other seat, there's no advice and nothing changes.
  claim if @occupant(side.other()) is :person(_) {
    identical(self, old self) and result == narration.no_hints + narration.prompt(old @game, side)
  } else {
    (old self).advice_for(side) is some(given)
      and result == narration.hint(given) + narration.prompt(old @game, side)
  }

  // No bid changes, and nor does the position or the clock.
  claim every viewer: Side { @game.stage(viewer) == (old @game).stage(viewer) }
  claim @game.position == old @game.position and @countdown == old @countdown

  given = @advice_for(side) else return @refuse(side, narration.no_hints).to(side)
  @game.mark_hint()
  narration.hint(given) + narration.prompt(@game, side)
}

// Returns none while a person has the other seat.
fn Room.advice_for(self, side: Side) -> Advice? {
  // The advice is right for the bid or the move that this side has to make now.
  claim if result is some(given) {
    match @game.stage(side) {
      :bidding(own, _) => own is none and given.is_right_on_bid(@game.garden, side, @game.position)
      :steering(_, sale) =>
        sale.winner == side and given.is_right_on_move(@game.garden, @game.position.spot, sale)
      :over(_) => false
    }
  }

  if @occupant(side.other()) is :person(_) { return none }
  solution = @layout.solution()
  match @game.stage(side) {
    :bidding(none, _) => advice.on_bid(solution, side, @game.position)
    :steering(_, sale) if sale.winner == side => advice.on_move(solution, @game.position.spot, sale)
    :bidding(some(_), _) | :steering(_, _) | :over(_) =>
      panic("a match against the server is always waiting for its player")
  }
}

// Only claims and proofs use the rest of this file.

pub spec fn LastMatch.is_of(self, room: Room, side: Side) -> Bool {
  @layout == room.layout and identical(@game, room.game) and @side == side
}
