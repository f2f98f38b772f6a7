import ./garden { Way }
import ./layouts { Layout }

const walk_left = Move { gait: :walk, way: :left }

fn new_game() -> Game { Game(Layout.patio.garden(), :lion) }

test "a bid is sealed until both are in, and can't be changed" {
  var game = new_game()
  game.bid(:eagle, 7)
  expect game.stage(:eagle) == :bidding(7, false)
  expect game.stage(:lion) == :bidding(none, true)
  expect game.bid(:eagle, 8) fails :already_bid
  expect game.steer(:eagle, walk_left) fails :not_steering

  game.bid(:lion, 3)
  expect game.stage(:lion) is :steering(Bids { eagle: 7, lion: 3 }, Sale { winner: :eagle, .. })
  expect game.bid(:lion, 8) fails :already_bid
}

test "a bid has to be within the purse" {
  var game = new_game()
  expect game.bid(each(Side.all), each(21, Int.max_value())) fails :cannot_afford
  expect game.bid(each(Side.all), each(-1, Int.min_value())) fails :below_zero
}

test "only the winner moves, and only as that half can" {
  var game = new_game()
  game.bid(:eagle, 5)
  game.bid(:lion, 5)
  expect game.steer(:eagle, walk_left) fails :not_steering
  expect game.steer(:lion, Move { gait: :fly, way: :right }) fails :no_such_move

  _ = game.steer(:lion, Move { gait: :pounce, way: :left })
  expect game.trail() == [0, 3]
  expect game.position.purses == Purses { eagle: 25, feather: :eagle }
}

test "the food decides the winner, whoever steered there" {
  var game = new_game()
  for way in [Way.left, Way.left, Way.left, Way.right] {
    game.bid(:eagle, 1)
    game.bid(:lion, 0)
    _ = game.steer(:eagle, Move { gait: :walk, way })
  }

  expect game.stage(:eagle) == :over(:lion)
  expect game.bid(:eagle, 0) fails :match_over
  expect game.steer(:eagle, walk_left) fails :match_over
}

test "either side can give, up to its whole purse, and the feather stays" {
  var game = new_game()
  game.give(:lion, 5)
  game.give(:eagle, 2)
  expect game.position.purses == Purses { eagle: 23, feather: :lion }
  expect game.give(:lion, each(Int.min_value(), 0, 18, Int.max_value())) fails :gift_out_of_range

  game.give(:lion, 17)
  expect game.position.purses == Purses { eagle: 40, feather: :lion }
}

test "the first turn is settled and recorded with the purses that the gifts left" {
  var game = new_game()
  game.bid(:eagle, 7)
  game.give(:lion, 5)
  expect game.bid(:lion, 16) fails :cannot_afford
  game.bid(:lion, 7)
  expect game.give(each(Side.all), each(0, 1)) fails :too_late_to_give

  turn = game.steer(:lion, walk_left)
  expect turn.before.purses == Purses { eagle: 25, feather: :lion }
  expect turn.after.purses == Purses { eagle: 32, feather: :eagle }
  expect game.give(:eagle, 1) fails :too_late_to_give
  expect game.back_at(1).position == turn.before
}

test "a side that has bid can't give, whatever its bid would leave" {
  side = each(Side.all)
  var game = new_game()
  game.bid(side, each(0, 7, 20))
  expect game.give(side, each(1, 13, 14, 20)) fails :giver_has_bid
  expect game.give(side, 21) fails :gift_out_of_range
  expect game.position == new_game().position
}
