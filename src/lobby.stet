// The state that all connections share: who is here, where they sit, and what they're yet to be
// sent. A change runs on a draft, so if it panics, the state stays as it was and other matches
// carry on.
import shared_state { SharedState, Table, Tx, Visitor }
import tasks
import ./bidding { Side }
import ./bot { Skill }
import ./layouts { Layout }
import ./narration
import ./room { Action, LastMatch, News, Room }
import ./seating { Departure }

pub shared port Shared = SharedState<Lobby>

const max_listed = 20
const no_last_match = "You haven't finished a match yet.\n"
const output_added = tasks.Notify.new()

// Wakes a player's task when its outbox has something.
pub fn bell(id: Int) -> tasks.Notify { output_added.derive(id) }

// What a player may ask of the lobby. None of these names a seat in a running match, so a player
// can only act for their own.
pub type Request =
  | play(side: Side, layout: Layout, skill: Skill)
  | host(side: Side, layout: Layout)
  | join(table: Int)
  | retry(turn: Int?, skill: Skill?)
  | tables
  | act(Action)
  | give(amount: Int)
  | look
  | hint
  | review
  | leave

type Place = standing | hosting(table: Int) | playing(table: Int, side: Side)

// A table whose host has taken `side`, and is waiting for an opponent.
data Offer { host: Int, side: Side, layout: Layout }

// An outbox needs no limit. A client that stops reading isn't read from either, and its match soon
// has to wait for it. Its opponent's gifts stop too, once that purse is empty.
type Player { place: Place = :standing, outbox: Text = "" }

pub type Lobby {
  players: Table<Int, Player> = Table(),
  offers: Table<Int, Offer> = Table(),
  rooms: Table<Int, Room> = Table(),
  // By player. It isn't a field of Player, since that row is copied for each line that they send.
  last_matches: Table<Int, LastMatch> = Table(),
  last_player: Int = 0,
  last_table: Int = 0,
}
  // A player is playing for a side exactly when that room has them in that seat.
  claim every id: Int {
    if place_in(@players, id) is some(:playing(table, side)) {
      @rooms.get(table) is some(at) and at.seats(side, id)
    }
  }
  claim every table: Int {
    every side: Side {
      every id: Int {
        if @rooms.get(table) is some(at) and at.seats(side, id) {
          place_in(@players, id) == :playing(table, side)
        }
      }
    }
  }

  // An offer's host is still there, and its table has no match.
  claim every table: Int {
    if @offers.get(table) is some(offer) {
      place_in(@players, offer.host) == :hosting(table) and not @rooms.has(table)
    }
  }

  // No number is given out twice.
  claim every id: Int {
    if @players.has(id) { id <= @last_player }
  }
  claim every table: Int {
    if @offers.has(table) or @rooms.has(table) { table <= @last_table }
  }

  // No match is waiting for the server.
  claim every table: Int {
    if @rooms.get(table) is some(at) { at.is_unstuck() }
  }

spec fn place_in(players: Table<Int, Player>, id: Int) -> Place? { players.get(id)?.place }

spec fn outbox_in(players: Table<Int, Player>, id: Int) -> [u8] {
  if players.get(id) is some(player) { player.outbox.bytes } else { [] }
}

// Each player at the table has been given their own side's news, and nobody has been given more.
spec fn is_delivered(
  news: News,
  table: Int,
  was: Table<Int, Player>,
  now: Table<Int, Player>,
) -> Bool {
  every id: Int {
    if place_in(was, id) is some(:playing(at, side)) and at == table {
      outbox_in(now, id) == outbox_in(was, id) + news.to(side).bytes
    } else {
      outbox_in(now, id) == outbox_in(was, id)
    }
  }
}

// One player has been given `text`, and nobody has been given more.
spec fn is_told(id: Int, text: Str, was: Table<Int, Player>, now: Table<Int, Player>) -> Bool {
  outbox_in(now, id) == outbox_in(was, id) + text.bytes and every other: Int {
    other == id or outbox_in(now, other) == outbox_in(was, other)
  }
}

// A player's place, their outbox and their last match are as they were.
spec fn is_untouched(id: Int, was: Lobby, now: Lobby) -> Bool {
  place_in(now.players, id) == place_in(was.players, id)
    and outbox_in(now.players, id) == outbox_in(was.players, id)
    and identical(now.last_matches.get(id), was.last_matches.get(id))
}

spec fn is_out_of_time(rooms: Table<Int, Room>, table: Int, id: Int, now: MonotonicTime) -> Bool {
  rooms.get(table) is some(at) and at.is_out_of_time(id, now)
}

fn Lobby.visit_tables(edit self, edit visitor: Visitor) {
  @players.visit(edit visitor)
  @offers.visit(edit visitor)
  @rooms.visit(edit visitor)
  @last_matches.visit(edit visitor)
}

pub fn new() -> SharedState<Lobby> { shared_state.new(Lobby {}, Lobby.visit_tables) }

// Returns the new player's id.
pub fn Lobby.arrive(edit self) -> Int {
  claim not (old @players).has(result) and place_in(@players, result) == :standing

  @last_player += 1
  @players.put(@last_player, Player {})
  @last_player
}

pub fn Lobby.depart(edit self, edit tx: Tx, id: Int) {
  // No seat or offer is left in their name, since those belong to players who are here.
  claim not @players.has(id)
  claim before Lobby.vacate(_, _, leaver, _) { leaver == id }

  @vacate(edit tx, id, :left)
  @last_matches.remove(id)
  @players.remove(id)
}

pub fn Lobby.has_output(self, id: Int) -> Bool { not @players.at(id).outbox.is_empty() }

pub fn Lobby.take_output(edit self, id: Int) -> Text {
  claim result.bytes == outbox_in(old @players, id) and outbox_in(@players, id).is_empty()

  replace(edit @players.at_to_edit(id).outbox, "")
}

pub fn Lobby.handle(edit self, edit tx: Tx, id: Int, request: Request, now: MonotonicTime) {
  // A player only acts and looks from their own seat, and a request is played once, as it was made.
  claim before Room.act(at, side, action, _) {
    at.seats(side, id) and request == :act(action) and Room.act never called
  }

  claim before Room.give(at, side, amount) {
    at.seats(side, id) and request == :give(amount) and Room.give never called
  }

  claim before Room.look(at, side) { at.seats(side, id) and request == :look }
  claim before Room.hint(at, side) { at.seats(side, id) and request == :hint }
  claim before Lobby.vacate(_, _, leaver, _) { leaver == id and request == :leave }
  claim before Lobby.retry(_, _, player, turn, skill, _) {
    player == id and request == :retry(turn, skill)
  }

  // The clock counts from when the request was made.
  claim before Room.act(_, _, _, time) { time == now }
  claim before room.open_new_game(_, _, _, _, time) { time == now }

  // What the room answers goes to those that it's meant for, and to nobody else.
  claim every Room.look(_, _) returned view { is_told(id, view, old @players, @players) }
  claim every Room.hint(_, _) returned reply { is_told(id, reply, old @players, @players) }
  claim every Room.act(_, _, _, _) returned news {
    place_in(old @players, id) is some(:playing(table, _))
      and is_delivered(news, table, old @players, @players)
  }

  claim every Room.give(_, _, _) returned news {
    place_in(old @players, id) is some(:playing(table, _))
      and is_delivered(news, table, old @players, @players)
  }

  match (request, @players.at(id).place) {
    (:play(side, layout, skill), :standing) => {
      @last_table += 1
      @start(
        edit tx,
        @last_table,
        room.open_new_game(layout, side, :person(id), :server(skill), now),
      )
    }
    (:host(side, layout), :standing) => @host(edit tx, Offer { host: id, side, layout })
    (:join(table), :standing) => @join(edit tx, id, table, now)
    (:retry(turn, skill), :standing) => @retry(edit tx, id, turn, skill, now)
    (:play(_, _, _) | :host(_, _) | :join(_) | :retry(_, _), _) =>
      @tell(edit tx, id, "You're already at a table. Type 'leave' first.\n")
    (:tables, _) => @tell(edit tx, id, @list_offers())
    (:review, _) => {
      finished = @last_matches.get(id) else return @tell(edit tx, id, no_last_match)
      @tell(edit tx, id, finished.review())
    }

    (:act(action), :playing(table, side)) => {
      news = @rooms.at_to_edit(table).act(side, action, now)
      @publish(edit tx, table, news)
    }
    (:give(amount), :playing(table, side)) => {
      news = @rooms.at_to_edit(table).give(side, amount)
      @publish(edit tx, table, news)
    }
    (:look, :playing(table, side)) => @tell(edit tx, id, @rooms.at(table).look(side))
    (:hint, :playing(table, side)) => {
      reply = @rooms.at_to_edit(table).hint(side)
      @tell(edit tx, id, reply)
    }
    (:act(_) | :give(_) | :look | :hint, :hosting(table)) => @tell(edit tx, id, waiting_at(table))
    (:leave, :hosting(_) | :playing(_, _)) => {
      @vacate(edit tx, id, :left)
      @tell(edit tx, id, "You leave the table.\n")
    }
    (:act(_) | :give(_) | :look | :hint | :leave, :standing) =>
      @tell(edit tx, id, "You aren't in a match. Type 'play' to start one.\n")
  }
}

// When each table's clock will need checking, soonest first, up to the time `until`.
pub fn Lobby.alarms_until(self, until: MonotonicTime) -> List<(MonotonicTime, Int)> {
  var alarms = List<(MonotonicTime, Int)>()
  @rooms.each((table, at) => {
    for time in at.alarms() {
      if time <= until { alarms.push((time, table)) }
    }
  })

  alarms.sort()
  alarms
}

// It's harmless to call this early, or for a table that has gone.
pub fn Lobby.check_clock(edit self, edit tx: Tx, table: Int, now: MonotonicTime) {
  // Whoever has run out of time loses their seat, and the clock takes nobody else's.
  claim every id: Int {
    if is_out_of_time(old @rooms, table, id, now) { place_in(@players, id) == :standing }
  }

  claim before Lobby.vacate(_, _, id, _) { is_out_of_time(old @rooms, table, id, now) }
  claim before Lobby.clear(lobby, cleared) {
    lobby.rooms.get(cleared) is some(at) and (at.is_over() or at.have_both_stalled(now))
  }

  // A warning goes to those that it's meant for, and to nobody else.
  claim every Room.warn(_, _) returned news { is_delivered(news, table, old @players, @players) }

  overdue = (@rooms.get(table) else return).overdue(now)
  for id in overdue {
    invariant identical(self, Lobby { ..old self, players: @players })
    invariant every anyone: Int { place_in(@players, anyone) == place_in(old @players, anyone) }

    @tell(edit tx, id, narration.out_of_time)
  }

  match overdue {
    [] => {
      news = @rooms.at_to_edit(table).warn(now)
      @publish(edit tx, table, news)
    }
    [id] => @vacate(edit tx, id, :out_of_time)
    else => @clear(table)
  }
}

fn Lobby.host(edit self, edit tx: Tx, offer: Offer) {
  proved require place_in(@players, offer.host) == :standing

  @last_table += 1
  @offers.put(@last_table, offer)
  @players.at_to_edit(offer.host).place = :hosting(@last_table)
  @tell(edit tx, offer.host, waiting_at(@last_table))
}

fn waiting_at(table: Int) -> Text { "Waiting for another player to type 'join {table}'.\n" }

// The host chose the side and the garden, so the one who joins gets the feather.
fn Lobby.join(edit self, edit tx: Tx, id: Int, table: Int, now: MonotonicTime) {
  proved require place_in(@players, id) == :standing

  offer = @offers.get(table) else return @tell(
    edit tx,
    id,
    "That table has no free seat. Type 'tables' for those that do.\n",
  )
  opened =
    room.open_new_game(offer.layout, offer.side.other(), :person(id), :person(offer.host), now)
  @offers.remove(table)
  @start(edit tx, table, opened)
}

fn Lobby.retry(edit self, edit tx: Tx, id: Int, turn: Int?, skill: Skill?, now: MonotonicTime) {
  proved require place_in(@players, id) == :standing

  // The match that starts is a retry of this player's own last match, as they asked for it.
  claim before LastMatch.retry(finished, player, chosen_turn, chosen_skill, _) {
    (old @last_matches).get(id) is some(own)
      and identical(finished, own)
      and player == id
      and chosen_turn == turn
      and chosen_skill == skill
  }

  claim before Lobby.start(_, _, _, opened) {
    last LastMatch.retry returned some(retried) and identical(opened, retried)
  }

  // Nothing changes for anyone else, or in any match that's being played.
  claim every other: Int { other == id or is_untouched(other, old self, self) }
  claim every table: Int {
    if (old @rooms).has(table) { identical(@rooms.get(table), (old @rooms).get(table)) }
  }

  finished = @last_matches.get(id) else return @tell(edit tx, id, no_last_match)
  opened = finished.retry(id, turn, skill, now)
    else return @tell(edit tx, id, "Choose a turn from 1 to {finished.turn_count()}.\n")
  @last_table += 1
  @start(edit tx, @last_table, opened)
}

fn Lobby.list_offers(self) -> Text {
  if @offers.is_empty() { return "Nobody is waiting. Type 'host' to open a table.\n" }

  // The newest come first, so that hosts who have wandered off can't hide one who has just sat
  // down.
  var text = ""
  for table in reverse @offers.keys().sorted().last_items(max_listed) {
    offer = @offers.at(table)
    text.add(
      "Type 'join {table}' to be the {offer.side.other().name} in the {offer.layout.name}.\n"
    )
  }

  if @offers.size() > max_listed { text.add("And {@offers.size() - max_listed} more.\n") }
  text
}

fn Lobby.start(edit self, edit tx: Tx, table: Int, take opened: (Room, News)) {
  proved require table <= @last_table and not @offers.has(table) and not @rooms.has(table)
  proved require opened.0.is_unstuck()
  proved require every side: Side {
    every id: Int {
      if opened.0.seats(side, id) {
        not opened.0.seats(side.other(), id)
          and (place_in(@players, id) == :standing or place_in(@players, id) == :hosting(table))
      }
    }
  }

  claim before Lobby.publish(_, _, at, news) { at == table and news == opened.1 }
  claim Lobby.publish called
  claim every id: Int {
    opened.0.seats(:eagle, id) or opened.0.seats(:lion, id) or is_untouched(id, old self, self)
  }

  claim every other: Int {
    other == table or identical(@rooms.get(other), (old @rooms).get(other))
  }

  (match_room, news) = opened
  @rooms.put(table, match_room)
  people = match_room.people()
  for done, (side, id) in people {
    invariant every person in people[..done] {
      place_in(@players, person.1) == :playing(table, person.0)
    }

    invariant every anyone: Int {
      place_in(@players, anyone) == place_in(old @players, anyone) or any seat in Side.all {
        match_room.seats(seat, anyone) and place_in(@players, anyone) == :playing(table, seat)
      }
    }

    invariant every anyone: Int {
      outbox_in(@players, anyone) == outbox_in(old @players, anyone)
    }

    @players.at_to_edit(id).place = :playing(table, side)
  }

  @publish(edit tx, table, news)
}

// Gives each person at a table their side's news. If the match is over, it becomes their last
// match, and the table is cleared.
fn Lobby.publish(edit self, edit tx: Tx, table: Int, news: News) {
  claim is_delivered(news, table, old @players, @players)
  claim every id: Int {
    if place_in(old @players, id) == :standing { place_in(@players, id) == :standing }
  }

  claim before Lobby.clear(lobby, cleared) { lobby.rooms.get(cleared) is some(at) and at.is_over() }
  claim every other: Int {
    other == table or identical(@rooms.get(other), (old @rooms).get(other))
  }

  // A last match is replaced by one that ends with its player still seated, and by no other.
  claim every id: Int {
    if place_in(old @players, id) is some(:playing(at, side)) and at == table {
      (old @rooms).get(table) is some(played)
        and if played.is_over() {
          @last_matches.get(id) is some(kept) and kept.is_of(played, side)
        } else {
          identical(@last_matches.get(id), (old @last_matches).get(id))
        }
    } else {
      is_untouched(id, old self, self)
    }
  }

  people = @rooms.at(table).people()
  for done, (side, id) in people {
    invariant every person in people[..done] {
      outbox_in(@players, person.1) == outbox_in(old @players, person.1) + news.to(person.0).bytes
    }

    invariant every anyone: Int {
      people[..done].any(person => person.1 == anyone)
        or outbox_in(@players, anyone) == outbox_in(old @players, anyone)
    }

    invariant identical(self, Lobby { ..old self, players: @players })
    invariant every anyone: Int { place_in(@players, anyone) == place_in(old @players, anyone) }

    @tell(edit tx, id, news.to(side))
  }

  if @rooms.at(table).is_over() {
    @remember(table)
    @clear(table)
  }
}

fn Lobby.remember(edit self, table: Int) {
  claim identical(self, Lobby { ..old self, last_matches: @last_matches })
  claim every id: Int {
    if place_in(@players, id) is some(:playing(at, side)) and at == table {
      @rooms.get(table) is some(played)
        and @last_matches.get(id) is some(kept)
        and kept.is_of(played, side)
    } else {
      identical(@last_matches.get(id), (old @last_matches).get(id))
    }
  }

  finished = @rooms.at(table)
  people = finished.people()
  for done, (side, id) in people {
    invariant every person in people[..done] {
      @last_matches.get(person.1) is some(kept) and kept.is_of(finished, person.0)
    }

    invariant every anyone: Int {
      finished.seats(:eagle, anyone)
        or finished.seats(:lion, anyone)
        or identical(@last_matches.get(anyone), (old @last_matches).get(anyone))
    }

    @last_matches.put(id, finished.as_last_match(side))
  }
}

// Drops a table's match, and leaves its players standing.
fn Lobby.clear(edit self, table: Int) {
  claim every id: Int { outbox_in(@players, id) == outbox_in(old @players, id) }
  claim every id: Int {
    if place_in(old @players, id) is some(:playing(at, _)) and at == table {
      place_in(@players, id) == :standing
    } else {
      place_in(@players, id) == place_in(old @players, id)
    }
  }

  people = @rooms.at(table).people()
  for done, (_, id) in people {
    invariant every anyone: Int {
      outbox_in(@players, anyone) == outbox_in(old @players, anyone)
    }

    invariant every person in people[..done] { place_in(@players, person.1) == :standing }
    invariant every anyone: Int {
      place_in(@players, anyone) == place_in(old @players, anyone)
        or (place_in(@players, anyone) == :standing
          and place_in(old @players, anyone) is some(:playing(at, _))
          and at == table)
    }

    @players.at_to_edit(id).place = :standing
  }

  @rooms.remove(table)
}

fn Lobby.vacate(edit self, edit tx: Tx, id: Int, why: Departure) {
  claim place_in(@players, id) == :standing
  claim before Room.hand_to_server(at, side, _) { at.seats(side, id) }
  claim after Room.hand_to_server returned _ { Lobby.publish called }
  claim before Lobby.publish(_, _, table, news) {
    place_in(old @players, id) is some(:playing(own, _))
      and table == own
      and last Room.hand_to_server returned news
  }

  match replace(edit @players.at_to_edit(id).place, :standing) {
    :standing => {}
    :hosting(table) => @offers.remove(table)
    :playing(table, side) => {
      if @rooms.at(table).people().size == 1 { return @rooms.remove(table) }
      news = @rooms.at_to_edit(table).hand_to_server(side, why)
      @publish(edit tx, table, news)
    }
  }
}

fn Lobby.tell(edit self, edit tx: Tx, id: Int, text: Str) {
  claim is_told(id, text, old @players, @players)
  claim identical(self, Lobby { ..old self, players: @players })
  claim every anyone: Int { place_in(@players, anyone) == place_in(old @players, anyone) }

  @players.at_to_edit(id).outbox.add(text)
  tx.wake_all(bell(id))
}
