// Every limit on a connection, and what keeps each one.
//
// There are three on silence, and the first to run out closes the connection. A newcomer has 10
// minutes, until their first request to the lobby lifts that limit and leaves them the hour. Half a
// line only ever has 10 minutes.
import sockets { Sockets }
import tasks
import server/listener

// How long a connection may send nothing, if it's yet to make a request. The listener keeps this.
const max_newcomer_silence = 10m

// How long it may send nothing partway through a line. The listener keeps this too.
const max_silence_in_a_line = 10m

// How long it may go without sending a line or being sent one. read_line_or keeps this.
const max_quiet = 1h

// How long a player may leave what they're sent unread, or their machine leave it unacknowledged.
// The listener keeps the first, and limit_outages the second.
const max_outage = 190s

const max_line_size = 256

pub const options: listener.Options = listener.Options {
  idle_timeout: max_newcomer_silence,
  read_timeout: max_silence_in_a_line,
  write_timeout: max_outage,
  shutdown_timeout: 4s,
  evict_when_full: :never,  // Whoever has been welcomed keeps the place, even before they type.
  files_per_connection: 0,
  // The listener admits as many players as fit, so this has to be the most that one can hold. With
  // a match in the maze and a full buffer of unread lines, that's about 110 KB.
  memory_per_connection: 128 << 10,
  limits: tasks.Limits { cpu: :per_slice(10s), memory: 4 << 20 },
}

// Keepalive allows an idle connection about max_outage, but doesn't probe one with news in flight,
// which Linux would resend for 15 minutes.
pub fn limit_outages(connection: listener.Connection) {
  // A Unix socket has no such option, and nor do some systems. Those keep their own limits.
  _ = Sockets.set_option(connection.socket, :user_timeout, :time(max_outage))
}

// Switches a connection from max_newcomer_silence to max_quiet, by turning the shorter one off.
// Someone who has made a request may be thinking, or waiting for another player.
pub fn lift_newcomer_limit(edit connection: listener.Connection) {
  connection.idle_timeout = forever
}

// Returns the next line, or none if `has_news` is true first. That's asked each time `bell` rings.
pub fn read_line_or(
  edit connection: listener.Connection,
  bell: tasks.Notify,
  has_news: concurrent nonblocking fn() -> Bool,
) -> List<u8>? {
  // The listener's idle_timeout can't keep this limit, since it takes no account of what the player
  // is sent, and starts again at each byte of an unfinished line.
  tasks.limit_waits(max_quiet, () => connection.read_line_or(max_line_size, bell, has_news))
}
