// What a player can learn from: the last match that they finished.
part of room

// A finished match, as one of its players remembers it.
pub type LastMatch { layout: Layout, game: Game }
  claim @game.garden == @layout.garden()

pub fn Room.as_last_match(self) -> LastMatch {
  require @is_over()

  LastMatch { layout: @layout, game: @game }
}

pub fn LastMatch.review(self) -> Text { review.write(@layout.solution(), @game) }
