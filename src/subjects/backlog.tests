// Players who stop reading their replies. slow/backlog.py tries the same on real sockets.
import server/scenarios { wait, write_bytes }
import ../guide
import ../harness/client { flood, receive, say }
import ../harness/expected { bid_warning, lion_is_out_of_time, out_of_time }
import ../harness/matches { Seat, let_bob_win_the_bid, place_bob, seat_ann_and_bob }
import ../harness/stopwatch { Stopwatch }
import ../main { with_server }

type Backlog = Int where 1 <= it <= 1000
type Lateness = Int where 1 <= it < 120  // In seconds, from when a bid or a move fell due.
type Lapse = Int where 0 <= it <= 180    // In seconds.

// Ann bids 3, and Bob asks for the maps 8,000 times and stops reading.
fn let_bob_fall_behind() -> Stopwatch {
  watch = seat_ann_and_bob()
  _ = say("ann", "3")
  _ = receive("bob")
  flood("bob", "gardens", 8000)
  watch
}

// Whether that's each of Bob's 8,000 replies, with `news` once between two of them.
fn is_whole_backlog(heard: Str, news: Str) -> Bool {
  (before, after) = heard.cut_text(news)
  maps = guide.gardens()
  after is some(rest) and before.size % maps.size == 0 and before + rest == maps.repeat(8000)
}

test "a player who catches up with a backlog gets every reply, and plays on" with scenarios {
  with_server(() => {
    watch = let_bob_fall_behind()
    expect watch.receive_at(1m + 40s, "ann") == ""
    expect is_whole_backlog(receive("bob"), bid_warning)

    bids = "Bids: eagle 3, lion 5. The lion pays 5 and steers.\n"
    expect say("bob", "5").starts_with(bids) and receive("ann").starts_with(bids)
  })
}

test "a player who never catches up loses the seat at 2 minutes, and the connection after 3"
    with scenarios {
  time = each(2m + 55s, 4m)
  with_server(() => {
    watch = let_bob_fall_behind()
    expect watch.receive_at(2m, "ann").starts_with(lion_is_out_of_time)
    watch.wait_until(time)
    reply = write_bytes("bob", "", 1s)
    expect reply.is_closed() == (time == 4m)
    expect reply.is_closed()
      or is_whole_backlog(reply.bytes().utf8_lossy(), bid_warning + out_of_time)
  })
}

test "wherever a player is, replies that go unread for up to 3 minutes all arrive, in order" (
  seat: Seat,
  first: u8,
  second: u8,
  backlog: Backlog,
  lapse: Lapse,
) with scenarios {
  lines = ["gardens", "rules", "help", "tables", "review", "hlep"]
  pair = "{lines[first % lines.size]}\n{lines[second % lines.size]}"
  with_server(() => {
    place_bob(seat)
    replies = say("bob", pair).repeat(backlog)

    // Having fallen behind once doesn't shorten the next time.
    for _ in 0..2 {
      flood("bob", pair, backlog)
      wait(1s * lapse)
      reply = write_bytes("bob", "", 1s)
      expect not reply.is_closed()
      expect reply.bytes().utf8_lossy().replace(bid_warning, "").replace(out_of_time, "") == replies
    }
  })
}

test "whenever a player falls behind, the other waits 2 minutes, and they're let go within 4" (
  fall: Lateness,
  has_move: Bool,
) with scenarios {
  with_server(() => {
    watch = if has_move { let_bob_win_the_bid() } else { seat_ann_and_bob() }
    due = if has_move { 1m + 20s } else { 0s }
    if not has_move { _ = say("ann", "3") }
    watch.wait_until(due + 1s * fall + 500ms)
    _ = write_bytes("bob", "", 0s)  // He has kept up until now.
    flood("bob", "gardens", 500)
    expect watch.receive_at(due + 2m, "ann").starts_with(lion_is_out_of_time)
    watch.wait_until(due + 1s * fall + 4m)
    expect write_bytes("bob", "", 1s).is_closed()
  })
}
