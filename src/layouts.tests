import ./bidding { Purses, Side }
import ./solver { Position }

test "in every garden, whoever starts with the feather can force a win" {
  feather = each(Side.all)
  start = Position { spot: 0, purses: Purses.even(feather) }
  expect each(Layout.all).solution().leader(start) == feather
}

test "every spot can be reached, and the summary gives the longest match" {
  layout = each(Layout.all)
  garden = layout.garden()
  var longest = Map.of_pairs([(0, 0)])
  for at in 0..garden.spots.size {
    turns = longest.get(at) else panic("spot {at} can't be reached")
    for side in Side.all {
      for move in garden.moves(at, side) {
        to = garden.destination(at, side, move) else panic("a listed move is legal")
        longest[to] = max(longest.get(to) else 0, turns + 1)
      }
    }
  }

  expect layout.summary == "up to {longest.values().max() else 0} turns"
}

test "the maze has positions that neither side can force" {
  solution = Layout.maze.solution()
  var open_count = 0
  for spot in 0..solution.garden.spots.size {
    for eagle in 0..=bidding.total_tokens {
      for feather in Side.all {
        position = Position { spot, purses: Purses { eagle, feather } }
        if solution.leader(position) is none { open_count += 1 }
      }
    }
  }

  expect open_count == 2
}

// A plain version of the whole game, which reads the picture itself. It shares no code with the
// solver, whose proof takes the picture's reading, the moves and the auction as given.
type Model {
  lines: List<Text>,
  is_for_eagle: Bool,
  known: Map<(Int, Int, Int, Bool), Bool> = Map(),
}

fn Model.mark(self, row: Int, column: Int) -> u8 { @lines.get(row)?.get(column) else ' ' }

fn Model.landings(self, row: Int, column: Int, is_eagle: Bool) -> List<(Int, Int)> {
  var found = List<(Int, Int)>()
  for (slope, path) in [(-1, u8('/')), (1, u8('\\'))] {
    first = @mark(row + 1, column + slope)
    if first == path or (is_eagle and first == '#') { found.push((row + 2, column + 2 * slope)) }
    if not is_eagle and first == path and @mark(row + 3, column + 3 * slope) == path {
      found.push((row + 4, column + 4 * slope))
    }
  }

  found
}

// `purse` and `has_feather` are those of the side that the model is for.
fn Model.wins(edit self, row: Int, column: Int, purse: Int, has_feather: Bool) -> Bool {
  if @mark(row, column) != 'o' { return (@mark(row, column) == 'S') == @is_for_eagle }
  if @known.get((row, column, purse, has_feather)) is some(answer) { return answer }

  var has_winning_bid = false
  for mine in 0..=purse {
    var always_wins = true
    for theirs in 0..=40 - purse {
      steers = mine > theirs or (mine == theirs and has_feather)
      next_purse = if steers { purse - mine } else { purse + theirs }
      next_feather = if mine == theirs { not has_feather } else { has_feather }
      var results = List<Bool>()
      for (next_row, next_column) in @landings(row, column, steers == @is_for_eagle) {
        results.push(@wins(next_row, next_column, next_purse, next_feather))
      }

      if if steers { not results.has(true) } else { results.has(false) } { always_wins = false }
    }

    if always_wins { has_winning_bid = true }
  }

  @known[(row, column, purse, has_feather)] = has_winning_bid
  has_winning_bid
}

test "the solver agrees with a plain version in every position of every garden" {
  (layout, side) = (each(Layout.all), each(Side.all))
  var model = Model {
    lines: layout.picture.lines().map(line => "{line}"),
    is_for_eagle: side == :eagle,
  }

  for spot, place in layout.garden().spots {
    for purse in 0..=40 {
      for feather in Side.all {
        position = Position { spot, purses: Purses.giving(side, purse, feather) }
        expect layout.solution().is_won(side, position)
          == model.wins(place.row, place.column, purse, feather == side)
      }
    }
  }
}
