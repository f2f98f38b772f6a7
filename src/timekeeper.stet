// Checks each match's clock when it's due. It's a task of its own, so nothing that a player does to
// their connection can hold it up.
import shared_state
import tasks
import ./lobby { Shared }

// It lists this much time's alarms at once. No countdown has an alarm so soon after it starts, so
// none can be added to that stretch later, and nothing has to wake this task.
const lookahead = 1m

// Returns when it's canceled.
pub fn run() {
  loop {
    until = Clock.monotonic() + lookahead
    ring(shared_state.read(Shared, state => state.alarms_until(until)), check_clock)
    if not sleep_until(until) { return }
  }
}

fn check_clock(table: Int) {
  now = Clock.monotonic()
  shared_state.change(Shared, (state, tx) => state.check_clock(edit tx, table, now))
}

// Checks each alarm's table at its time. A panic mustn't end the server, or stop the other tables'
// clocks. But each isolated task waits its turn behind every busy connection, so the alarms only
// get one apiece after a panic.
fn ring(alarms: [(MonotonicTime, Int)], check: concurrent fn(Int)) {
  if ring_in_one_task(alarms, check) { return }
  for alarm in alarms { _ = ring_in_one_task([alarm], check) }
}

// Returns false if it panicked.
fn ring_in_one_task(alarms: [(MonotonicTime, Int)], check: concurrent fn(Int)) -> Bool {
  tasks.isolated(() => {
    for (time, table) in alarms {
      if not sleep_until(time) { return }
      check(table)
    }
  }) catch why {
    Log.line("couldn't check a clock: {why}")
    return false
  }

  true
}

// Returns false if it was canceled.
fn sleep_until(time: MonotonicTime) -> Bool {
  left = time - Clock.monotonic()
  left <= 0s or tasks.sleep(left) is :woke
}
