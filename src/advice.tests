import ./harness/positions { model_state, positions_short_of_food }
import ./layouts { Layout }
import ./model { Model }
import ./narration
import ./referee

test "the hint on each bid and move, in every position, is as the model says" {
  layout = each(Layout.all)
  solution = layout.solution()
  var model = Model(layout.picture)
  for position in positions_short_of_food(solution.garden) {
    state = model_state(solution.garden, position)
    for side in Side.all {
      sale = Sale { winner: side, purses: position.purses }
      expect narration.hint(on_bid(solution, side, position))
        == "{referee.bid_hint(edit model, side.name, state)}\n"
      expect narration.hint(on_move(solution, position.spot, sale))
        == "{referee.move_hint(edit model, side.name, state)}\n"
    }
  }
}
