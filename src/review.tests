import ./garden { Garden }
import ./harness/positions { all_positions, model_state }
import ./layouts { Layout }
import ./model { Model }
import ./referee { Played }

const left = Move { gait: :walk, way: :left }
const right = Move { gait: :walk, way: :right }

// The first step is worth nothing, and the second decides the match. So the lion can force a win by
// bidding 0, which costs the eagle either tokens or the feather.
const corridor = `
  o
   \
    o
   / \
  M   S
  `

// Plays the eagle's bid, the lion's bid and the move of each turn. The eagle has the feather.
fn review_of(script: [(Int, Int, Move)]) -> Text {
  solution = solver.solve(Garden.from_picture(corridor))
  var game = Game(solution.garden, :eagle)
  for (eagle, lion, move) in script {
    game.bid(:eagle, eagle)
    game.bid(:lion, lion)
    :steering(_, sale) = game.stage(:eagle) else panic("both have bid")
    _ = game.steer(sale.winner, move)
  }

  write(solution, game).trim_prefix(heading)
}

test "each bid that gives up a forced win is decisive, and the review gives the right ones" {
  expect review_of([(0, 2, right), (9, 10, left)]) == """
      turn  eagle bid  lion bid   step                afterward
                                  (start)             won for the lion
      1     0 of 20*   2 of 20    lion walks right    won for the eagle
      2     9 of 22*   10 of 18   lion walks left     won for the lion
    Turn 1, a decisive bid: the lion bid 2, which left it won for the eagle.
      A bid of 0 would have kept it won for the lion.
    Turn 2, a decisive bid: the eagle bid 9, which left it won for the lion.
      A bid of 18 to 22 would have kept it won for the eagle.

    """
}

test "a bad bid that went unpunished isn't decisive" {
  expect review_of([(5, 3, right), (0, 1, left)])
    .ends_with("\nNo bid turned this match. It was won for the lion all the way.\n")
}

test "a wrong step is blamed on the step, and not on the bid" {
  expect review_of([(0, 0, right), (5, 20, right)]).ends_with("""
    lion walks right    won for the eagle
    Turn 2, a decisive step: the lion chose 'walk right', which left it won for the eagle.
      Choosing 'walk left' would have kept it won for the lion.

    """)
}

test "a position that neither side can force is called open" {
  // From each of the open positions in the maze, the eagle bids all that it has.
  solution = Layout.maze.solution()
  var seen = 0
  for before in all_positions(solution.garden) {
    if solution.leader(before) is not none { continue }
    bids = Bids { eagle: before.purses.eagle, lion: 0 }
    sale = bidding.settle(before.purses, bids)
    move = solution.garden.moves(before.spot, sale.winner)[0]
    spot = solution.garden.destination(before.spot, sale.winner, move) else panic("it's legal")
    text = write_turns(solution, [
      Turn { before, bids, move, after: Position { spot, purses: sale.purses } },
    ])
    expect text.contains("(start)             open\n")
    expect text.contains(
      "Turn 1, a decisive bid: it was open, and the bids left it won for the lion.\n"
    )
    seen += 1
  }

  expect seen > 0
}

// Checks the review of each move that could follow these bids, and returns those reviews.
fn check_each_move(edit model: Model, solution: Solution, before: Position, bids: Bids) -> Text {
  state = model_state(solution.garden, before)
  (mover, paid) = state.auction(bids.eagle, bids.lion)
  sale = bidding.settle(before.purses, bids)
  var reviews = ""
  for index, move in solution.garden.moves(before.spot, sale.winner) {
    spot = solution.garden.destination(before.spot, sale.winner, move) else panic("it's legal")
    text = write_turns(solution, [
      Turn { before, bids, move, after: Position { spot, purses: sale.purses } },
    ])
    step = copy model.options(mover, paid)[index]
    referee.check_review(edit model, text, [
      Played { before: state, eagle_bid: bids.eagle, lion_bid: bids.lion, step },
    ])
    reviews.add(text)
  }

  reviews
}

// Random matches hardly ever come this way.
test "each turn from an open position, or that could end in one, is reviewed as the model says" {
  solution = Layout.maze.solution()
  garden = solution.garden
  open = all_positions(garden).filter(position => solution.leader(position) is none)
  var model = Model(Layout.maze.picture), reviews = ""
  for before in all_positions(garden) {
    for eagle in 0..=before.purses.of(:eagle) {
      for lion in 0..=before.purses.of(:lion) {
        sale = bidding.settle(before.purses, Bids { eagle, lion })
        could_end_open = open.any(
          after => after.purses == sale.purses
            and garden.moves(before.spot, sale.winner)
              .any(move => garden.destination(before.spot, sale.winner, move) == after.spot)
        )
        if could_end_open or open.has(before) {
          reviews.add(check_each_move(edit model, solution, before, Bids { eagle, lion }))
        }
      }
    }
  }

  expect reviews.contains("which left it open.") and reviews.contains("It had been open.")
}
