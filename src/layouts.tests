import ./bidding { Purses, Side }
import ./harness/positions { all_positions, model_state }
import ./model { Model }
import ./solver { Position }

test "in every garden, whoever starts with the feather can force a win" {
  feather = each(Side.all)
  start = Position { spot: 0, purses: Purses.even(feather) }
  expect each(Layout.all).solution().leader(start) == feather
}

test "every spot can be reached, and the summary gives the longest match" {
  layout = each(Layout.all)
  garden = layout.garden()
  var longest = Map.of_pairs([(0, 0)])
  for at in 0..garden.spots.size {
    turns = longest.get(at) else panic("spot {at} can't be reached")
    for side in Side.all {
      for move in garden.moves(at, side) {
        to = garden.destination(at, side, move) else panic("a listed move is legal")
        longest[to] = max(longest.get(to) else 0, turns + 1)
      }
    }
  }

  expect layout.summary == "up to {longest.values().max() else 0} turns"
}

test "the maze has positions that neither side can force" {
  solution = Layout.maze.solution()
  expect all_positions(solution.garden).count(position => solution.leader(position) is none) == 2
}

test "the solver agrees with a plain version in every position of every garden" {
  (layout, side) = (each(Layout.all), each(Side.all))
  var model = Model(layout.picture)
  for position in all_positions(layout.garden()) {
    state = model_state(layout.garden(), position)
    expect layout.solution().is_won(side, position) == model.wins(side.name, state)
  }
}
