// A match and its two seats. It plays the server's seat, and works out what each side is told.
part practice, secrecy, timing

import ./advice { Advice }
import ./bidding { Side, Tokens }
import ./bot { Skill }
import ./game { Game, is_gift }
import ./garden { Move }
import ./layouts { Layout }
import ./narration
import ./review
import ./seating { Departure, Occupant }

pub type Action = bid(Int) | steer(Move)

// What each side has to be told.
pub type News { eagle: Text = "", lion: Text = "" }

pub fn News.to(self, side: Side) -> edit Text {
  match side {
    :eagle => @eagle
    :lion => @lion
  }
}

fn News.tell_both(edit self, text: Str) {
  claim @eagle == old @eagle + text and @lion == old @lion + text

  for side in Side.all { @to(side).add(text) }
}

pub type Room { layout: Layout, game: Game, eagle: Occupant, lion: Occupant, countdown: Countdown }
  // The match is played in the garden that it's announced and reviewed in.
  claim @game.garden == @layout.garden()
  claim every method except [occupant] { @layout == old @layout }

  // A seat only changes hands when its player goes. Nothing but the game and the countdown changes
  // in play, so no copy of a sealed bid is kept outside them, where secrecy.stet wouldn't see it.
  claim every method except [occupant, hand_to_server] {
    identical(self, Room { ..old self, game: @game, countdown: @countdown })
  }

  // Only a bid or a move can restart the clock.
  claim every method except [occupant, act] { @countdown.started == old @countdown.started }

fn Room.occupant(self, side: Side) -> edit Occupant {
  match side {
    :eagle => @eagle
    :lion => @lion
  }
}

// The id of each person who has a seat, with their side.
pub fn Room.people(self) -> List<(Side, Int)> {
  claim every person: (Side, Int) { result.has(person) == @seats(person.0, person.1) }
  claim every later in 0..result.size {
    every earlier in 0..later { result[earlier].0 != result[later].0 }
  }

  Side.all.filter_map(side => if @occupant(side) is :person(id) { (side, id) } else { none })
}

pub fn Room.is_over(self) -> Bool { @game.winner() is not none }

// Starts a match from the top of the garden, in which `first` plays `side` and has the feather.
pub fn open_new_game(
  layout: Layout,
  side: Side,
  first: Occupant,
  second: Occupant,
  now: MonotonicTime,
) -> (Room, News) {
  claim result.0.layout == layout
  claim result.0.occupant(side) == first and result.0.occupant(side.other()) == second
  claim result.0.is_unstuck()
  claim result.0.countdown == Countdown { started: now }
  claim every Room.carry_on(_, news) returned _ { result.1 == news }

  open_existing_game(layout, Game(layout.garden(), side), side, first, second, now)
}

// Starts a match from where `game` stands, with `first` playing `side`.
pub fn open_existing_game(
  layout: Layout,
  take game: Game,
  side: Side,
  first: Occupant,
  second: Occupant,
  now: MonotonicTime,
) -> (Room, News) {
  proved require game.garden == layout.garden()
  claim result.0.layout == layout
  claim result.0.occupant(side) == first and result.0.occupant(side.other()) == second
  claim result.0.is_unstuck()
  claim result.0.countdown == Countdown { started: now }
  claim every Room.carry_on(_, news) returned _ { result.1 == news }

  // The server doesn't take the match any further before a person has bid.
  claim if first is :person(_) and game.stage(side) is :bidding(none, _) {
    result.0.awaits_bid_of(side)
      and result.0.game.turns == game.turns
      and result.0.game.position == game.position
  }

  (eagle, lion) = if side == :eagle { (first, second) } else { (second, first) }
  countdown = Countdown { started: now }
  var room = Room { layout, game, eagle, lion, countdown }
  var news = room.opening()
  room.carry_on(edit news)
  (room, news)
}

fn Room.opening(self) -> News {
  time_limit: Duration? = if @is_timed() { time_allowed } else { none }
  var news = News {}
  for viewer in Side.all {
    news.to(viewer).add(narration.opening(@layout, @occupant(viewer.other()), time_limit))
    news.to(viewer).add(narration.board(@game, viewer))
  }

  news
}

pub fn Room.look(self, viewer: Side) -> Text {
  narration.board(@game, viewer) + narration.prompt(@game, viewer)
}

pub fn Room.act(edit self, side: Side, action: Action, now: MonotonicTime) -> News {
  // It plays the action that it's given, for that side. Anything more is the server's own play.
  claim before Game.bid(game, bidder, amount) {
    (Game.bid never called and bidder == side and action == :bid(amount))
      or is_bots_bid((old self).occupant(bidder), game, bidder, amount)
  }

  claim before Game.steer(game, mover, move) {
    (Game.steer never called and mover == side and action == :steer(move))
      or is_bots_move((old self).occupant(mover), game, mover, move)
  }

  claim if (old self).is_unstuck() { @is_unstuck() }
  claim if @is_over() and not (old self).is_over() { @is_reviewed_in(result) }

  // Nothing restarts the clock for a bid or a move that's still due, and one that has just fallen
  // due gets all of its time.
  claim if @seats_two_people() {
    every due: Side {
      if (old self).awaits(due) and (due != side or identical(@game, old @game)) {
        @awaits(due) and @countdown == old @countdown
      } else if @awaits(due) {
        @countdown == Countdown { started: now }
      }
    }
  }

  // A person who is yet to bid hears that the other side has, and not how much.
  claim if action is :bid(amount)
      and (old self).awaits_bid_of(side.other())
      and (old @game).stage(side) is :bidding(none, _)
      and 0 <= amount <= old @game.position.purses.of(side) {
    result.to(side.other())
      == (old self).bid_notice(side) + narration.prompt(old @game, side.other())
  }

  // The server bids in carry_on, and nothing is added to the news after that.
  claim every Room.carry_on(_, news) returned _ { result == news }

  var news = News {}
  @apply(side, action, edit news) catch refusal { return @refuse(side, narration.excuse(refusal)) }

  // After a turn's first bid the other is still due. After anything else, something new is.
  if @game.stage(side) is not :bidding(some(_), _) { @countdown = Countdown { started: now } }
  @carry_on(edit news)
  news
}

pub fn Room.give(edit self, side: Side, amount: Int) -> News {
  // A gift that's allowed is made as it was named, and both sides are told. Any other changes
  // nothing, and the other side doesn't hear of it.
  claim if (old self).allows_gift(side, amount) {
    is_gift(old @game, @game, side, amount) and every viewer: Side {
      result.to(viewer)
        == narration.gift(side, amount, @game.position.purses) + narration.prompt(@game, viewer)
    }
  } else {
    identical(self, old self) and result.to(side.other()) == ""
  }

  // The clock runs on, and the same bids are due.
  claim @countdown == old @countdown
  claim every viewer: Side { @game.stage(viewer) == (old @game).stage(viewer) }

  if @occupant(side.other()) is :server(_) { return @refuse(side, narration.no_gifts) }
  @game.give(side, amount) catch refusal { return @refuse(side, narration.excuse(refusal)) }

  var news = News {}
  news.tell_both(narration.gift(side, amount, @game.position.purses))
  for viewer in Side.all { news.to(viewer).add(narration.prompt(@game, viewer)) }
  news
}

// Tells just that side why it was refused, and asks its question again.
fn Room.refuse(self, side: Side, excuse: Str) -> News {
  var news = News {}
  news.to(side).add(excuse + narration.prompt(@game, side))
  news
}

// A bid that was made before its player left still stands.
pub fn Room.hand_to_server(edit self, side: Side, why: Departure) -> News {
  claim @occupant(side) == :server(:gentle)
  claim @occupant(side.other()) == (old self).occupant(side.other())
  claim @is_unstuck()
  claim if @is_over() and not (old self).is_over() { @is_reviewed_in(result) }
  claim every Room.carry_on(_, news) returned _ { result == news }

  var news = News {}
  @occupant(side) = :server(:gentle)
  news.to(side.other()).add(narration.takeover(side, why))
  @carry_on(edit news)
  news
}

fn Room.apply(edit self, side: Side, action: Action, edit news: News) {
  // The step that reaches food ends both sides' news with the review of this very game.
  claim if succeeds and @is_over() { @is_reviewed_in(news) }

  // A refusal changes nothing, and neither side can bid for the other.
  claim if fails { identical(self, old self) and news == old news }
  claim if (old self).awaits_bid_of(side.other()) {
    @awaits_bid_of(side.other()) and @game.position == old @game.position
  }

  // The other side only has something due as well if this is a turn's first bid.
  claim if succeeds and @seats_two_people() {
    not identical(@game, old @game)
      and (old self).awaits(side.other()) == (@game.stage(side) is :bidding(some(_), _))
      and (old self).awaits(side.other()) == (old self).awaits_bid_of(side.other())
  }

  // Why a side is refused during the bids depends only on its own bid and purse.
  claim if (old @game).stage(side) is :bidding(own, _) {
    match action {
      :steer(_) => fails :not_steering
      :bid(_) if own is not none => fails :already_bid
      :bid(amount) if amount < 0 => fails :below_zero
      :bid(amount) => if amount <= old @game.position.purses.of(side) {
        succeeds
      } else {
        fails :cannot_afford
      }
    }
  }

  // An amount is only told once both bids are in.
  claim every viewer: Side {
    if succeeds and action is :bid(_) {
      if @game.stage(viewer) is :steering(bids, sale) {
        news.to(viewer) == (old news).to(viewer) + narration.auction(bids, sale)
      } else if viewer != side {
        news.to(viewer) == (old news).to(viewer) + (old self).bid_notice(side)
      } else {
        news.to(viewer) == (old news).to(viewer)
      }
    }
  }

  claim every viewer: Side {
    if succeeds and action is :steer(_) and not @is_over() {
      @game.turns.last() is some(turn)
        and news.to(viewer)
          == (old news).to(viewer) + narration.step(turn) + narration.board(@game, viewer)
    }
  }

  match action {
    :bid(amount) => {
      @game.bid(side, amount)
      if @game.stage(side) is :steering(bids, sale) {
        news.tell_both(narration.auction(bids, sale))
      } else {
        news.to(side.other()).add(@bid_notice(side))
      }
    }
    :steer(move) => {
      turn = @game.steer(side, move)
      news.tell_both(narration.step(turn))
      if @game.winner() is some(winner) {
        for viewer in Side.all { news.to(viewer).add(narration.ending(@game, winner, viewer)) }
        news.tell_both(review.write(@layout.solution(), @game))
        for viewer in Side.all { news.to(viewer).add(@retry_offer(viewer)) }
      } else {
        for viewer in Side.all { news.to(viewer).add(narration.board(@game, viewer)) }
      }
    }
  }
}

// The server bids the moment that it can, so its bids aren't announced.
fn Room.bid_notice(self, side: Side) -> Text {
  if @occupant(side) is :person(_) { narration.bid_made(side) } else { "" }
}

// Lets the server play until the match is over or it's a person's turn, and then prompts both
// sides.
fn Room.carry_on(edit self, edit news: News) {
  // The server can't play on forever, is never refused, and leaves nobody waiting for it.
  claim before Room.apply { Room.apply.calls.size < plays_left(old @game) }
  claim Room.apply never failed
  claim @is_unstuck()

  // It does nothing in a match between two people, and leaves the clock alone in any.
  claim if @seats_two_people() { identical(self, old self) }
  claim @countdown == old @countdown

  claim before Game.bid(game, side, amount) {
    is_bots_bid((old self).occupant(side), game, side, amount)
  }

  claim before Game.steer(game, side, move) {
    is_bots_move((old self).occupant(side), game, side, move)
  }

  // The bot isn't asked again until its last answer has been bid, so nothing can pick among them.
  claim before bot.choose_bid { bot.choose_bid.calls.size == Game.bid.calls.size }

  // A person who was yet to bid is just asked again.
  claim every viewer: Side {
    if (old self).awaits_bid_of(viewer) {
      news.to(viewer) == (old news).to(viewer) + narration.prompt(old @game, viewer)
    }
  }

  claim every viewer: Side {
    if (old self).awaits_bid_of(viewer) {
      @awaits_bid_of(viewer) and @game.turns == old @game.turns
    }
  }

  claim if @game.turns.size == old @game.turns.size { @game.position == old @game.position }

  // A person who has to bid next is told what the server did in the open, and nothing else.
  claim every viewer: Side {
    if @awaits_bid_of(viewer) {
      news.to(viewer)
        == (old news).to(viewer) + recap(old @game, @game, viewer) + narration.prompt(@game, viewer)
    }
  }

  // If the server's step ends the match, that's reviewed too.
  claim if @is_over() and (not (old self).is_over() or (old self).is_reviewed_in(old news)) {
    @is_reviewed_in(news)
  }

  while (@server_action(:eagle) else @server_action(:lion)) is some((side, action)) {
    invariant Room.apply.calls.size + plays_left(@game) <= plays_left(old @game)
    invariant identical(self, Room { ..old self, game: @game })
    invariant if @seats_two_people() { identical(self, old self) }
    invariant bot.choose_bid.calls.size == Game.bid.calls.size
    invariant (old @game.turns).is_prefix_of(@game.turns)
    invariant if @game.turns.size == old @game.turns.size { @game.position == old @game.position }
    invariant every viewer: Side {
      if (old self).awaits_bid_of(viewer) {
        @awaits_bid_of(viewer)
          and @game.turns == old @game.turns
          and @game.position == old @game.position
      }
    }

    invariant if @game.turns.size == old @game.turns.size
        and (old @game).stage(:eagle) is not :bidding(_, _) {
      identical(@game, old @game)
    }

    invariant every viewer: Side {
      if @occupant(viewer) is :person(_)
          and not @is_over()
          and @game.turns.size > old @game.turns.size {
        @awaits_bid_of(viewer)
      }
    }

    invariant every viewer: Side {
      if @occupant(viewer) is :person(_) and not @is_over() {
        news.to(viewer) == (old news).to(viewer) + recap(old @game, @game, viewer)
      }
    }

    @apply(side, action, edit news) catch _ { panic("the server only plays by the rules") }
  }

  news.eagle.add(narration.prompt(@game, :eagle))
  news.lion.add(narration.prompt(@game, :lion))
}

fn Room.server_action(self, side: Side) -> (Side, Action)? {
  :server(skill) = @occupant(side) else return none
  solution = @layout.solution()
  match @game.stage(side) {
    :bidding(none, _) => (side, :bid(bot.choose_bid(solution, skill, side, @game.position)))
    :steering(_, sale) if sale.winner == side =>
      (side, :steer(bot.choose_move(solution, @game.position.spot, sale)))
    :bidding(some(_), _) | :steering(_, _) | :over(_) => none
  }
}

// Only claims and proofs use the rest of this file.

pub spec fn Room.seats(self, side: Side, id: Int) -> Bool { @occupant(side) == :person(id) }

// The match is over, or a person who is seated can take it further, by a bid or a move.
pub spec fn Room.is_unstuck(self) -> Bool {
  @is_over() or any side in Side.all { @awaits(side) }
}

// A person has that seat, and has a bid or a move to make.
spec fn Room.awaits(self, side: Side) -> Bool {
  @awaits_bid_of(side)
    or (@occupant(side) is :person(_)
      and @game.stage(side) is :steering(_, sale)
      and sale.winner == side)
}

// A person has the other seat, and this side is yet to make its first bid, and has that many
// tokens.
spec fn Room.allows_gift(self, side: Side, amount: Int) -> Bool {
  @occupant(side.other()) is :person(_)
    and @game.turns.is_empty()
    and @game.stage(side) is :bidding(none, _)
    and 1 <= amount <= @game.position.purses.of(side)
}

// Both sides' news has the review of this game, by the solution of the garden that it's in.
spec fn Room.is_reviewed_in(self, news: News) -> Bool {
  text = review.write(@layout.solution(), @game)
  news.eagle.contains(text) and news.lion.contains(text)
}

// The server has the seat, and the bid is what the bot answered when it was given the garden and
// the position. Those are public, so no sealed bid has a say in it.
spec fn is_bots_bid(seat: Occupant, game: Game, side: Side, amount: Int) -> Bool {
  last bot.choose_bid(solution, skill, bidder, position) returned chosen
    and chosen == amount
    and seat == :server(skill)
    and bidder == side
    and solution.garden == game.garden
    and position == game.position
}

// The server has the seat, and the move is the bot's answer for this spot and these bids.
spec fn is_bots_move(seat: Occupant, game: Game, side: Side, move: Move) -> Bool {
  last bot.choose_move(solution, spot, sale) returned chosen
    and chosen == move
    and seat is :server(_)
    and solution.garden == game.garden
    and spot == game.position.spot
    and game.stage(side) is :steering(_, settled)
    and settled == sale
}

// At most this many bids and moves are still to come, since each turn has three and leads onward.
spec fn plays_left(game: Game) -> Int {
  3 * (game.garden.spots.size - game.position.spot)
    + Side.all.count(side => game.stage(side) is :bidding(none, _))
}

// The last two can't be spec functions. the_server_hides_its_bid, in secrecy.stet, is a proof
// that's written as ordinary code and calls them, and code can't call a spec function.

// A person has that seat, and is yet to bid in this turn.
fn Room.awaits_bid_of(self, side: Side) -> Bool {
  @occupant(side) is :person(_) and @game.stage(side) is :bidding(none, _)
}

// What `viewer` is told when the server's play takes the match from `was` to `now`: any bids that
// came to light, and then any step, with the next board.
fn recap(was: Game, now: Game, viewer: Side) -> Text {
  is_revealed = was.stage(viewer) is :bidding(_, _)
  if now.turns.get(was.turns.size) is some(turn) {
    bids: Text = if is_revealed { narration.auction(turn.bids, turn.sale()) } else { "" }
    bids + narration.step(turn) + narration.board(now, viewer)
  } else if is_revealed and now.stage(viewer) is :steering(bids, sale) {
    narration.auction(bids, sale)
  } else {
    ""
  }
}
