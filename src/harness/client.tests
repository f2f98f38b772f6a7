// What a client does in a scene. Each connection has a name, and is opened when it's first used.
import server/scenarios { write_bytes }
import ./expected { welcome }

// Sends text on the named connection, which stays open, and returns what arrives within a second.
pub fn send(player: Str, text: Str) -> Text { write_bytes(player, text, 1s).bytes().utf8_lossy() }

pub fn receive(player: Str) -> Text { send(player, "") }

pub fn say(player: Str, line: Str) -> Text { send(player, "{line}\n") }

pub fn connect(player: Str) { expect receive(player) == welcome }

// Sends a line many times over, and reads none of the replies.
pub fn flood(player: Str, line: Str, count: Size) {
  expect write_bytes(player, "{line}\n".repeat(count), 0s).bytes().is_empty()
}

pub fn expect_dropped_as_quiet(player: Str) {
  reply = write_bytes(player, "", 1s)
  expect reply.bytes() == "You've been quiet for too long. Goodbye.\n"
  expect reply.is_closed()
}
