// What a player can learn from: the last match that they finished, and hints.
part of room

// A finished match, as one of its players remembers it. `rival` had the other seat at the end.
pub type LastMatch { layout: Layout, game: Game, side: Side, rival: Occupant }
  claim @game.garden == @layout.garden()

pub fn Room.as_last_match(self, side: Side) -> LastMatch {
  require @is_over()

  LastMatch { layout: @layout, game: @game, side, rival: @occupant(side.other()) }
}

pub fn LastMatch.review(self) -> Text { review.write(@layout.solution(), @game) }

pub fn LastMatch.turn_count(self) -> Size { @game.turns.size }

fn Room.retry_offer(self, viewer: Side) -> Text {
  turn = review.turn_to_retry(@layout.solution(), @game.turns, viewer)
  "Type 'retry' to go back to turn {turn}.\n"
}

// Starts a match between the player `id` and the server, from the beginning of a turn. Returns none
// if the chosen turn isn't one of this match's.
pub fn LastMatch.retry(
  self,
  id: Int,
  chosen_turn: Int?,
  chosen_skill: Skill?,
  now: MonotonicTime,
) -> (Room, News)? {
  turn = chosen_turn else review.turn_to_retry(@layout.solution(), @game.turns, @side)
  if not (1 <= turn <= @turn_count()) { return none }

  skill = chosen_skill else if @rival is :server(same) { same } else { Skill.gentle }
  open_with(@layout, @game.back_at(turn), @side, :person(id), :server(skill), now)
}

pub fn Room.hint(edit self, side: Side) -> Text {
  prompt = narration.prompt(@game, side)
  given = @advice_for(side) else return "There are no hints against another player.\n{prompt}"
  @game.mark_hint()
  given.words() + prompt
}

// Returns none while a person has the other seat.
fn Room.advice_for(self, side: Side) -> Advice? {
  if @occupant(side.other()) is :person(_) { return none }
  solution = @layout.solution()
  match @game.stage(side) {
    :bidding(none, _) => advice.on_bid(solution, side, @game.position)
    :steering(_, sale) if sale.winner == side => advice.on_move(solution, @game.position.spot, sale)
    :bidding(some(_), _) | :steering(_, _) | :over(_) =>
      panic("a match against the server is always waiting for its player")
  }
}
