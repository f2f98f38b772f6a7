// The clock of a match between two people. Both bids of a turn fall due together, and its move
// falls due once they're in, so one countdown serves both sides.
part of room

pub const time_allowed = 2m
const final_stretch = 30s

// The time for the bids, or the move, that the match is waiting for.
data Countdown { started: MonotonicTime, has_warned: Bool = false }

fn Countdown.deadline(self) -> MonotonicTime { @started + time_allowed }

fn Countdown.warning_time(self) -> MonotonicTime { @deadline() - final_stretch }

fn Room.is_timed(self) -> Bool { @eagle is :person(_) and @lion is :person(_) }

// That side has a bid or a move to make, and only so long to make it.
fn Room.is_on_the_clock(self, side: Side) -> Bool {
  @is_timed() and match @game.stage(side) {
    :bidding(own, _) => own is none
    :steering(_, sale) => sale.winner == side
    :over(_) => false
  }
}

// When the clock will need checking, if nobody acts first.
pub fn Room.alarms(self) -> List<MonotonicTime> {
  claim if @seats_two_people() { result.has(@countdown.started + 2m) }

  if @is_timed() { [@countdown.warning_time(), @countdown.deadline()] } else { [] }
}

// The id of each person who has run out of time.
pub fn Room.overdue(self, now: MonotonicTime) -> List<Int> {
  claim every id: Int { result.has(id) == @is_out_of_time(id, now) }
  claim result.size == Side.all.count(side => @has_stalled(side, now))

  if now - @countdown.started < time_allowed { return [] }
  @people().filter_map(((side, id)) => if @is_on_the_clock(side) { id } else { none })
}

// Warns those who are yet to act, if it's time to and they haven't been.
pub fn Room.warn(edit self, now: MonotonicTime) -> News {
  claim identical(@game, old @game)

  var news = News {}
  if @countdown.has_warned or now < @countdown.warning_time() { return news }

  @countdown.has_warned = true
  for side in Side.all {
    if @is_on_the_clock(side) {
      news.to(side).add(narration.warning(final_stretch))
      news.to(side).add(narration.prompt(@game, side))
    }
  }

  news
}

// Only claims and proofs use the rest of this file.

spec fn Room.seats_two_people(self) -> Bool { Side.all.all(side => @occupant(side) is :person(_)) }

// That side has kept another person waiting for a full 2 minutes, and still hasn't acted.
spec fn Room.has_stalled(self, side: Side, now: MonotonicTime) -> Bool {
  @seats_two_people() and @awaits(side) and now - @countdown.started >= 2m
}

pub spec fn Room.is_out_of_time(self, id: Int, now: MonotonicTime) -> Bool {
  any side in Side.all { @seats(side, id) and @has_stalled(side, now) }
}

pub spec fn Room.have_both_stalled(self, now: MonotonicTime) -> Bool {
  @has_stalled(:eagle, now) and @has_stalled(:lion, now)
}
