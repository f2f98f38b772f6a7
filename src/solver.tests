const fork = `
    o
   / \
  S   M
  `

fn leader_at_start(picture: Str, eagle: Tokens, feather: Side) -> Side? {
  solve(Garden.from_picture(picture))
    .leader(Position { spot: 0, purses: Purses { eagle, feather } })
}

test "one step from both foods, the richer side wins, or else the feather" {
  expect leader_at_start(fork, 21, :lion) == :eagle
  expect leader_at_start(fork, 19, :eagle) == :lion
  expect leader_at_start(fork, 20, :eagle) == :eagle
  expect leader_at_start(fork, 20, :lion) == :lion
}

test "a winning bid has to beat all that the other side has" {
  solution = solve(Garden.from_picture(fork))
  position = Position { spot: 0, purses: Purses { eagle: 22, feather: :lion } }
  expect solution.winning_bids(:eagle, position) == [19, 20, 21, 22]
  expect solution.winning_bids(:lion, position).is_empty()
}

test "a side that needs two steps in a row needs about three quarters of the tokens" {
  two_steps = `
        o
       / \
      o   M
     / \
    S   M
    `

  // With 30, the eagle pays 10 in a tie, and then has 20 and no feather.
  expect leader_at_start(two_steps, 30, each(Side.all)) == :lion
  expect leader_at_start(two_steps, 31, each(Side.all)) == :eagle
}

test "the purse that's needed depends on the feather, and at food there may be none" {
  solution = solve(Garden.from_picture(fork))
  expect solution.purse_needed(:lion, 0, :lion) == 20
  expect solution.purse_needed(:lion, 0, :eagle) == 21
  expect solution.purse_needed(:lion, 1, :lion) is none
}
