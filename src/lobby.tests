import ./garden { Move }

type Who = Int where 0 <= it <= 2
type SmallBid = Int where -1 <= it <= 21

type Step =
  | play(Side, Skill)
  | host(Side)
  | join_latest
  | bid(SmallBid)
  | steer(Move)
  | finish_turn
  | look
  | leave
  | reconnect

// Each seat and each offer belongs to a player who knows it, and the other way around.
fn expect_consistent(state: Lobby) {
  var hosts = 0, seated = 0
  state.players.each((id, player) => match player.place {
    :standing => {}
    :hosting(table) => {
      expect state.offers.at(table).host == id
      hosts += 1
    }
    :playing(table, side) => {
      expect state.rooms.at(table).people().has((side, id))
      seated += 1
    }
  })

  expect state.offers.size() == hosts
  expect state.rooms.keys().sum(table => state.rooms.at(table).people().size) == seated

  // Every match is waiting for an answer from a person.
  state.rooms.each((_, match_room) => {
    expect match_room.people().any(((side, _)) => match_room.look(side).ends_with("?\n"))
  })
}

fn requests(state: Lobby, step: Step) -> List<Request> {
  match step {
    :play(side, skill) => [:play(side, :patio, skill)]
    :host(side) => [:host(side, :patio)]
    :join_latest => [:join(state.last_table)]
    :bid(amount) => [:act(:bid(amount))]
    :steer(move) => [:act(:steer(move))]
    :finish_turn => [
      :act(:bid(3)),
      :act(:steer(Move { gait: :walk, way: :left })),
      :act(:steer(Move { gait: :walk, way: :right })),
    ]
    :look => [:look, :tables]
    :leave => [:leave]
    :reconnect => []
  }
}

test "whatever three players do, each gets an answer, and nothing is left when they go" (
  steps: List<(Who, Step)>,
) {
  var state = Lobby {}, tx = Tx.for_test()
  var ids = [state.arrive(), state.arrive(), state.arrive()]
  for (who, step) in steps {
    if step == :reconnect {
      state.depart(edit tx, ids[who])
      ids[who] = state.arrive()
    }

    for request in requests(state, step) {
      _ = state.take_output(ids[who])
      state.handle(edit tx, ids[who], request)
      expect state.take_output(ids[who]).ends_with("\n")
    }

    expect_consistent(state)
  }

  for id in ids { state.depart(edit tx, id) }
  expect state.players.is_empty() and state.offers.is_empty() and state.rooms.is_empty()
}

test "a long list of tables shows those that have waited longest" {
  var state = Lobby {}, tx = Tx.for_test()
  for _ in 0..23 {
    id = state.arrive()
    state.handle(edit tx, id, :host(:lion, :maze))
  }

  expect state.list_offers().starts_with("Type 'join 1' to be the eagle in the maze.\n")
  expect state.list_offers().ends_with("'join 20' to be the eagle in the maze.\nAnd 3 more.\n")
}
