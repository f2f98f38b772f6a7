import ./game { Game }
import ./harness/positions { positions_short_of_food }
import ./layouts { Layout }

// Has the server play both seats, and returns the winner.
fn play_out(layout: Layout, feather: Side, eagle: Skill, lion: Skill) -> Side {
  solution = layout.solution()
  var game = Game(solution.garden, feather)
  loop {
    match game.stage(:eagle) {
      :over(winner) => return winner
      :bidding(_, _) => {
        game.bid(:eagle, choose_bid(solution, eagle, :eagle, game.position))
        game.bid(:lion, choose_bid(solution, lion, :lion, game.position))
      }
      :steering(_, sale) => {
        _ = game.steer(sale.winner, choose_move(solution, game.position.spot, sale))
      }
    }
  }
}

test "a fierce server that starts with the feather always wins" {
  layout = each(Layout.all)
  rival = each(Skill.all)
  for _ in 0..30 {
    expect play_out(layout, :eagle, :fierce, rival) == :eagle
    expect play_out(layout, :lion, rival, :fierce) == :lion
  }
}

test "a fierce server without the feather still beats a gentle one most of the time" {
  layout = each(Layout.all)
  var wins = 0
  for _ in 0..100 {
    if play_out(layout, :lion, :fierce, :gentle) == :eagle { wins += 1 }
    if play_out(layout, :eagle, :gentle, :fierce) == :lion { wins += 1 }
  }

  expect wins > 100
}

test "the server has a bid and a move in every position" {
  solution = each(Layout.all).solution()
  side = each(Side.all)
  for position in positions_short_of_food(solution.garden) {
    for skill in Skill.all {
      expect choose_bid(solution, skill, side, position) <= position.purses.of(side)
    }

    move = choose_move(solution, position.spot, Sale { winner: side, purses: position.purses })
    expect solution.garden.moves(position.spot, side).has(move)
  }
}
