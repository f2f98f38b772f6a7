import ./layouts { Layout }
import ./model { Model, State }
import ./referee

test "the hint on each bid and move, in every position, is as the model says" {
  layout = each(Layout.all)
  solution = layout.solution()
  var model = Model(layout.picture)
  for spot, place in solution.garden.spots {
    if place.food is not none { continue }
    for eagle in 0..=total_tokens {
      for feather in Side.all {
        purses = Purses { eagle, feather }
        state = State { row: place.row, column: place.column, eagle, feather: feather.name }
        for side in Side.all {
          expect on_bid(solution, side, Position { spot, purses }).words()
            == "{referee.bid_hint(edit model, side.name, state)}\n"
          expect on_move(solution, spot, Sale { winner: side, purses }).words()
            == "{referee.move_hint(edit model, side.name, state)}\n"
        }
      }
    }
  }
}
