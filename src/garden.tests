// The spots are numbered 0; 1, 2; 3, 4, 5; 6, 7, 8.
const picture = `
      o
     / \
    o   S
   / #   \
  o   o   o
   \ / \ / \
    M   S   M
  `

fn reach(at: Size, side: Side) -> List<Text> {
  garden = Garden.from_picture(picture)
  garden.moves(at, side)
    .map(move => "{move.words()} to {garden.destination(at, side, move) else -1}")
}

test "the eagle flies over a hedge, and the lion can't" {
  expect reach(1, :eagle) == ["walk left to 3", "fly right to 4"]
  expect reach(1, :lion) == ["walk left to 3"]
}

test "the lion pounces along two paths in a line, even over food, and the eagle can't" {
  expect reach(0, :lion)
    == ["walk left to 1", "walk right to 2", "pounce left to 3", "pounce right to 5"]
  expect reach(0, :eagle) == ["walk left to 1", "walk right to 2"]
}

test "a pounce doesn't cross a hedge at either end" {
  garden =
    Garden.from_picture(each("o\n \\\n  S\n   #\n    M", "  o\n / #\nS   o\n     \\\n      M"))
  expect garden.destination(0, :lion, Move { gait: :pounce, way: :right }) is none
}

test "nobody moves on from food" { expect reach(2, each(Side.all)).is_empty() }
