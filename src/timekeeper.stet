// Checks each match's clock when it's due. It's a task of its own, so nothing that a player does to
// their connection can hold it up.
import shared_state
import tasks
import ./lobby { Shared }

// It lists this much time's alarms at once. No countdown has an alarm so soon after it starts, so
// none can be added to that stretch later, and nothing has to wake this task.
const lookahead = 1m

// Returns when it's canceled.
pub fn run() {
  loop {
    until = Clock.monotonic() + lookahead
    for (time, table) in shared_state.read(Shared, state => state.alarms_until(until)) {
      if not sleep_until(time) { return }
      check_clock(table)
    }

    if not sleep_until(until) { return }
  }
}

// Returns false if it was canceled.
fn sleep_until(time: MonotonicTime) -> Bool {
  left = time - Clock.monotonic()
  left <= 0s or tasks.sleep(left) is :woke
}

// A panic here would otherwise end the server. The alarm is listed again in the next round.
fn check_clock(table: Int) {
  tasks.isolated(() => {
    now = Clock.monotonic()
    shared_state.change(Shared, (state, tx) => state.check_clock(edit tx, table, now))
  }) catch why {
    Log.line("couldn't check the clock at table {table}: {why}")
  }
}
