// Proves that the words that a room has for a player don't depend on a bid that's sealed from them.
// Nothing calls these functions. Each plays two worlds, in any garden and at any turn, and compares
// what the viewer is told.
part of room

// A room in which a person is yet to bid, and two bids that the other side could make there.
pub data Worlds { room: Room, viewer: Side, one_bid: Tokens, another_bid: Tokens }

spec fn Worlds.are_possible(self) -> Bool {
  @room.occupant(@viewer) is :person(_)
    and @room.game.stage(@viewer) == :bidding(none, false)
    and max(@one_bid, @another_bid) <= @room.game.position.purses.of(@viewer.other())
}

// The room as it is in each world, once that bid has been sealed.
fn Worlds.sealed(self) -> (Room, Room) {
  var one = copy @room, another = copy @room
  one.game.bid(@viewer.other(), @one_bid)
  another.game.bid(@viewer.other(), @another_bid)
  (one, another)
}

pub fn bidding_hides_the_amount(worlds: Worlds, now: MonotonicTime) -> Bool {
  proved require worlds.are_possible()
  claim result

  Worlds { room, viewer, one_bid, another_bid } = worlds
  var one = copy room, another = copy room
  one.act(viewer.other(), :bid(one_bid), now).to(viewer)
    == another.act(viewer.other(), :bid(another_bid), now).to(viewer)
}

pub fn looking_hides_a_sealed_bid(worlds: Worlds) -> Bool {
  proved require worlds.are_possible()
  claim succeeds and result

  (one, another) = worlds.sealed()
  one.look(worlds.viewer) == another.look(worlds.viewer)
}

pub fn a_hint_hides_a_sealed_bid(worlds: Worlds) -> Bool {
  proved require worlds.are_possible()
  claim succeeds and result

  var (one, another) = worlds.sealed()
  one.hint(worlds.viewer) == another.hint(worlds.viewer)
    and one.game.hinted_turns == another.game.hinted_turns
}

// This covers any action by either side, apart from the viewer's own bid, which opens both.
pub fn acting_hides_a_sealed_bid(
  worlds: Worlds,
  side: Side,
  action: Action,
  now: MonotonicTime,
) -> Bool {
  proved require worlds.are_possible()
  claim succeeds and result

  purse = worlds.room.game.position.purses.of(side)
  if side == worlds.viewer and action is :bid(own) and 0 <= own <= purse { return true }
  var (one, another) = worlds.sealed()
  one.act(side, action, now).to(worlds.viewer) == another.act(side, action, now).to(worlds.viewer)
}

// This covers any gift by either side. It leaves the same purses in both worlds, so nothing that's
// said of them later can give the bid away either.
pub fn giving_hides_a_sealed_bid(worlds: Worlds, side: Side, amount: Int) -> Bool {
  proved require worlds.are_possible()
  claim succeeds and result

  var (one, another) = worlds.sealed()
  one.give(side, amount).to(worlds.viewer) == another.give(side, amount).to(worlds.viewer)
    and one.game.position == another.game.position
}

pub fn leaving_hides_a_sealed_bid(worlds: Worlds, why: Departure) -> Bool {
  proved require worlds.are_possible()
  claim succeeds and result

  viewer = worlds.viewer
  var (one, another) = worlds.sealed()
  one.hand_to_server(viewer.other(), why).to(viewer)
    == another.hand_to_server(viewer.other(), why).to(viewer)
}

// Room.act's claims say that the bid leaves the countdown as it was. When time is up, the viewer is
// sent a fixed line, and the server's bid for them is covered by carry_on's claims.
pub fn the_clock_hides_a_sealed_bid(worlds: Worlds, now: MonotonicTime) -> Bool {
  proved require worlds.are_possible()
  claim succeeds and result

  var (one, another) = worlds.sealed()
  one.alarms() == another.alarms()
    and one.overdue(now) == another.overdue(now)
    and one.warn(now).to(worlds.viewer) == another.warn(now).to(worlds.viewer)
    and one.countdown == another.countdown
}

// Here the worlds differ in the server's random numbers. If they leave the viewer to bid after the
// same turns, the only other difference is the bid that the server has just sealed.
pub fn the_server_hides_its_bid(room: Room, news: News, viewer: Side) -> Bool {
  claim result

  var one = copy room, another = copy room, one_news = copy news, another_news = copy news
  one.carry_on(edit one_news)
  another.carry_on(edit another_news)
  if not one.awaits_bid_of(viewer) or not another.awaits_bid_of(viewer) { return true }
  if one.game.turns != another.game.turns { return true }

  // carry_on's claim describes the news by these, and the proof has to see that they return.
  _ = recap(room.game, one.game, viewer) + narration.prompt(one.game, viewer)
  _ = recap(room.game, another.game, viewer) + narration.prompt(another.game, viewer)
  prove one.game.position == another.game.position
  prove narration.prompt(one.game, viewer) == narration.prompt(another.game, viewer)
  one_news.to(viewer) == another_news.to(viewer)
}
