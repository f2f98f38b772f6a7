import clock { FakeRandom }

const walk_left = Move { gait: :walk, way: :left }
const start = MonotonicTime.distant_past()

fn two_people() -> Room {
  open_new_game(:patio, :eagle, :person(1), :person(2), start).0
}

test "each side is told what happened, and what the match is waiting for" {
  var room = two_people()
  expect room.act(:lion, :bid(5), start) == News {
    eagle: "The lion has bid.\nYour bid, 0 to 20?\n",
    lion: "You bid 5. Waiting for the eagle.\n",
  }

  sold = """
    Bids: eagle 5, lion 5. A tie! The eagle pays 5, hands over the feather and steers.
    Purses: eagle 15, lion 25. The lion has the feather.

    """
  expect room.act(:eagle, :bid(5), start) == News {
    eagle: "{sold}Your move: walk left, fly right?\n",
    lion: "{sold}Waiting for the eagle to move.\n",
  }

  expect room.look(:lion).contains("Purses: eagle 15, lion 25.")

  news = room.act(:eagle, :steer(Move { gait: :fly, way: :right }), start)
  expect news.lion.starts_with(
    "The eagle flies right.\n\nTurn 2. You are the lion, and want mice.\n"
  )
  expect news.lion.ends_with("Your bid, 0 to 25?\n")
}

test "only the player who was refused hears of it" {
  var room = two_people()
  expect room.act(:lion, :bid(21), start)
    == News { lion: "You can't bid that much.\nYour bid, 0 to 20?\n" }
  expect room.act(:eagle, :steer(walk_left), start)
    == News { eagle: "You have to win the bid before you can move.\nYour bid, 0 to 20?\n" }
}

// All that a side can be told before it bids, when the other has bid `amount`.
fn seen_before_bidding(viewer: Side, amount: Int) -> Text {
  var room = two_people()
  room.act(viewer.other(), :bid(amount), start).to(viewer)
    + room.look(viewer)
    + room.act(viewer, :bid(99), start).to(viewer)
    + room.act(viewer, :steer(walk_left), start).to(viewer)
    + room.act(viewer.other(), :bid(amount), start).to(viewer)
}

test "nothing that a player is told depends on the other's sealed bid" {
  viewer = each(Side.all)
  expect seen_before_bidding(viewer, each(1..=20)) == seen_before_bidding(viewer, 0)
}

test "the server plays either seat to the end, and the match is reviewed" {
  side = each(Side.all)
  var (room, news) = open_new_game(each(Layout.all), side, :person(1), :server(:fierce), start)
  while not room.is_over() {
    expect news.to(side).ends_with("?\n")
    action: Action = if room.game.stage(side) is :steering(_, _) {
      :steer(room.game.garden.moves(room.game.position.spot, side)[0])
    } else {
      :bid(0)
    }

    news = room.act(side, action, start)
  }

  expect news.to(side).contains("You lose")
  expect news.to(side).contains("Turn 1, a decisive bid: the {side.name} bid 0")
}

// The server's bid when it takes a seat after the other side has sealed `sealed`.
fn bid_after_takeover(layout: Layout, stayer: Side, sealed: Int, seed: u64, why: Departure) -> Int {
  var room = open_new_game(layout, stayer, :person(1), :person(2), start).0
  _ = room.act(stayer, :bid(sealed), start)
  with Random = FakeRandom { seed } { _ = room.hand_to_server(stayer.other(), why) }

  bids = if room.game.stage(stayer) is :steering(bids, _) { bids } else { room.game.turns[0].bids }
  bids.of(stayer.other())
}

test "a server that takes over a seat bids the same whatever the other side has sealed" {
  (layout, stayer, why) = (each(Layout.all), each(Side.all), each(Departure.all))
  for seed in 1..=5 {
    blind = bid_after_takeover(layout, stayer, 0, u64(seed), why)
    for sealed in 1..=20 {
      expect bid_after_takeover(layout, stayer, sealed, u64(seed), why) == blind
    }
  }
}
