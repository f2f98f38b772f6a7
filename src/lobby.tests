import ./garden { Move }

// The pub names are for harness/sitting.tests and its users, which can't see inside a Lobby.

pub const start = MonotonicTime.distant_past()

pub fn empty_lobby() -> Lobby { Lobby {} }

pub fn has_matches(state: Lobby) -> Bool { not state.rooms.is_empty() }

pub fn people_at(state: Lobby, table: Int) -> Size { state.rooms.at(table).people().size }

pub fn is_standing(state: Lobby, id: Int) -> Bool { state.players.at(id).place == :standing }

// Each seat and each offer belongs to a player who knows it, and the other way around.
pub fn expect_consistent(state: Lobby) {
  var hosts = 0, seated = 0
  state.players.each((id, player) => match player.place {
    :standing => {}
    :hosting(table) => {
      expect state.offers.at(table).host == id
      hosts += 1
    }
    :playing(table, side) => {
      expect state.rooms.at(table).people().has((side, id))
      seated += 1
    }
  })

  expect state.offers.size() == hosts
  expect state.rooms.keys().sum(table => state.rooms.at(table).people().size) == seated

  // Every match is waiting for an answer from a person.
  state.rooms.each((_, match_room) => {
    expect match_room.people().any(((side, _)) => match_room.look(side).ends_with("?\n"))
  })
}

type Who = Int where 0 <= it <= 2
type SmallBid = Int where -1 <= it <= 21
type SmallTurn = Int where 0 <= it <= 6

type Step =
  | play(Side, Skill)
  | host(Side)
  | join_latest
  | retry(SmallTurn?, Skill?)
  | bid(SmallBid)
  | give(SmallBid)
  | steer(Move)
  | finish_turn
  | look
  | leave
  | reconnect
  | wait_a_while

fn requests(state: Lobby, step: Step) -> List<Request> {
  match step {
    :play(side, skill) => [:play(side, :patio, skill)]
    :host(side) => [:host(side, :patio)]
    :join_latest => [:join(state.last_table)]
    :retry(turn, skill) => [:retry(turn, skill)]
    :bid(amount) => [:act(:bid(amount))]
    :give(amount) => [:give(amount)]
    :steer(move) => [:act(:steer(move))]
    :finish_turn => [
      :act(:bid(3)),
      :act(:steer(Move { gait: :walk, way: :left })),
      :act(:steer(Move { gait: :walk, way: :right })),
    ]
    :look => [:look, :tables, :review, :hint]
    :leave => [:leave]
    :reconnect | :wait_a_while => []
  }
}

test "whatever three players do, each gets an answer, and nothing is left when they go" (
  steps: List<(Who, Step)>,
) {
  var state = Lobby {}, tx = Tx.for_test(), now = start
  var ids = [state.arrive(), state.arrive(), state.arrive()]
  for (who, step) in steps {
    if step == :reconnect {
      state.depart(edit tx, ids[who])
      ids[who] = state.arrive()
    }

    if step == :wait_a_while {
      now += 100s
      for table in 0..=state.last_table { state.check_clock(edit tx, table, now) }
    }

    for request in requests(state, step) {
      _ = state.take_output(ids[who])
      state.handle(edit tx, ids[who], request, now)
      expect state.take_output(ids[who]).ends_with("\n")
    }

    expect_consistent(state)
  }

  for id in ids { state.depart(edit tx, id) }
  expect state.players.is_empty() and state.offers.is_empty() and state.rooms.is_empty()
  expect state.last_matches.is_empty()
}

test "a long list of tables shows the newest" {
  var state = Lobby {}, tx = Tx.for_test()
  for _ in 0..23 {
    id = state.arrive()
    state.handle(edit tx, id, :host(:lion, :maze), start)
  }

  expect state.list_offers().starts_with("Type 'join 23' to be the eagle in the maze.\n")
  expect state.list_offers().ends_with("'join 4' to be the eagle in the maze.\nAnd 3 more.\n")
}
