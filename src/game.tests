import ./garden { Way }
import ./layouts { Layout }

const walk_left = Move { gait: :walk, way: :left }

fn new_game() -> Game { Game(Layout.patio.garden(), :lion) }

test "a bid is sealed until both are in, and can't be changed" {
  var game = new_game()
  game.bid(:eagle, 7)
  expect game.stage(:eagle) == :bidding(7, false)
  expect game.stage(:lion) == :bidding(none, true)
  expect game.bid(:eagle, 8) fails :already_bid
  expect game.steer(:eagle, walk_left) fails :not_steering

  game.bid(:lion, 3)
  expect game.stage(:lion) is :steering(Bids { eagle: 7, lion: 3 }, Sale { winner: :eagle, .. })
  expect game.bid(:lion, 8) fails :already_bid
}

test "a bid has to be within the purse" {
  var game = new_game()
  expect game.bid(each(Side.all), each(21, Int.max_value())) fails :cannot_afford
  expect game.bid(each(Side.all), each(-1, Int.min_value())) fails :below_zero
}

test "only the winner moves, and only as that half can" {
  var game = new_game()
  game.bid(:eagle, 5)
  game.bid(:lion, 5)
  expect game.steer(:eagle, walk_left) fails :not_steering
  expect game.steer(:lion, Move { gait: :fly, way: :right }) fails :no_such_move

  _ = game.steer(:lion, Move { gait: :pounce, way: :left })
  expect game.trail() == [0, 3]
  expect game.position.purses == Purses { eagle: 25, feather: :eagle }
}

test "the food decides the winner, whoever steered there" {
  var game = new_game()
  for way in [Way.left, Way.left, Way.left, Way.right] {
    game.bid(:eagle, 1)
    game.bid(:lion, 0)
    _ = game.steer(:eagle, Move { gait: :walk, way })
  }

  expect game.stage(:eagle) == :over(:lion)
  expect game.bid(:eagle, 0) fails :match_over
  expect game.steer(:eagle, walk_left) fails :match_over
}
