// The clock of a match between two people. Both bids of a turn fall due together, and its move
// falls due once they're in, so one countdown serves both sides.
part of room

pub const time_allowed = 2m
const final_stretch = 30s

// The time for the bids, or the move, that the match is waiting for.
data Countdown { started: MonotonicTime, has_warned: Bool = false }

fn Countdown.deadline(self) -> MonotonicTime { @started + time_allowed }

fn Countdown.warning_time(self) -> MonotonicTime { @deadline() - final_stretch }

fn Room.is_timed(self) -> Bool { @eagle is :person(_) and @lion is :person(_) }

// That side has a bid or a move to make, and only so long to make it.
fn Room.is_on_the_clock(self, side: Side) -> Bool {
  @is_timed() and match @game.stage(side) {
    :bidding(own, _) => own is none
    :steering(_, sale) => sale.winner == side
    :over(_) => false
  }
}

// When the clock will need checking, if nobody acts first.
pub fn Room.alarms(self) -> List<MonotonicTime> {
  if @is_timed() { [@countdown.warning_time(), @countdown.deadline()] } else { [] }
}

// The id of each person who has run out of time.
pub fn Room.overdue(self, now: MonotonicTime) -> List<Int> {
  if now < @countdown.deadline() { return [] }
  @people().filter_map(((side, id)) => if @is_on_the_clock(side) { id } else { none })
}

// Warns those who are yet to act, if it's time to and they haven't been.
pub fn Room.warn(edit self, now: MonotonicTime) -> News {
  var news = News {}
  if @countdown.has_warned or now < @countdown.warning_time() { return news }

  @countdown.has_warned = true
  for side in Side.all {
    if @is_on_the_clock(side) {
      news.to(side).add("You have {final_stretch.seconds()} seconds left.\n")
      news.to(side).add(narration.prompt(@game, side))
    }
  }

  news
}
