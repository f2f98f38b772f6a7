import ./harness/positions { model_state, positions_short_of_food }
import ./layouts { Layout }
import ./model { Model }
import ./referee

test "the hint on each bid and move, in every position, is as the model says" {
  layout = each(Layout.all)
  solution = layout.solution()
  var model = Model(layout.picture)
  for position in positions_short_of_food(solution.garden) {
    state = model_state(solution.garden, position)
    for side in Side.all {
      sale = Sale { winner: side, purses: position.purses }
      expect on_bid(solution, side, position).words()
        == "{referee.bid_hint(edit model, side.name, state)}\n"
      expect on_move(solution, position.spot, sale).words()
        == "{referee.move_hint(edit model, side.name, state)}\n"
    }
  }
}
