// Times what happens in a scene, on its simulated clock.
import server/scenarios { checkpoint, wait, write_bytes }

pub type Stopwatch { started_ms: Int }

pub fn Stopwatch.start() -> Stopwatch { Stopwatch { started_ms: checkpoint().at } }

fn Stopwatch.time_until(self, time: Duration) -> Duration {
  time - Duration.from_ms(checkpoint().at - @started_ms)
}

pub fn Stopwatch.wait_until(self, time: Duration) { wait(@time_until(time)) }

// What a player is sent at that time, give or take 20 ms. They mustn't be sent anything before.
pub fn Stopwatch.receive_at(self, time: Duration, player: Str) -> Text {
  expect write_bytes(player, "", @time_until(time - 20ms)).bytes().utf8_lossy() == ""
  write_bytes(player, "", 40ms).bytes().utf8_lossy()
}
