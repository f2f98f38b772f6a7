// Handles one connection: it reads each line, and sends the reply.
import net
import shared_state
import sockets { Sockets }
import tasks
import server/listener
import ./command
import ./guide
import ./lobby { Lobby, Shared }

const max_line_size = 256

// How long a connection may go without sending a line or being sent one.
const max_quiet = 1h

// How long a player may leave what they're sent unread, or their machine leave it unacknowledged.
// Keepalive allows an idle connection as long, but doesn't probe one with news in flight, which
// Linux resends for 15 minutes.
const max_outage = 190s

pub const options: listener.Options = listener.Options {
  idle_timeout: 10m,
  read_timeout: 10m,
  write_timeout: max_outage,
  shutdown_timeout: 4s,
  evict_when_full: :never,  // Whoever has been welcomed keeps the place, even before they type.
  files_per_connection: 0,
  // The listener admits as many players as fit, so this has to be the most that one can hold. With
  // a match in the maze and a full buffer of unread lines, that's about 110 KB.
  memory_per_connection: 128 << 10,
  limits: tasks.Limits { cpu: :per_slice(10s), memory: 4 << 20 },
}

// However the connection ends, even in a panic, its Guest is dropped, and that frees its seat.
unique type Guest { id: Int } cleanup depart(id)

fn depart(id: Int) {
  shared_state.change(Shared, (state, tx) => state.depart(edit tx, id))
}

pub fn handle_connection(edit connection: listener.Connection) {
  // A connection speaks for the player that it arrived as, and is only given that player's news.
  claim before Lobby.handle(_, _, id, _, _) { Lobby.arrive returned id }
  claim before Lobby.take_output(_, id) { Lobby.arrive returned id }
  claim before Lobby.handle(_, _, _, _, now) { last Clock.monotonic returned now }

  // A Unix socket has no such option, and nor do some systems. Those keep their own limits.
  _ = Sockets.set_option(connection.socket, :user_timeout, :time(max_outage))

  guest = Guest { id: shared_state.change(Shared, (state, _) => state.arrive()) }
  connection.send(guide.welcome)
  loop {
    connection.send(shared_state.change(Shared, (state, _) => state.take_output(guest.id)))
    connection.flush()  // Otherwise the replies to a burst of lines would pile up in memory.
    connection.mark_idle()

    // The listener's idle_timeout can't keep this limit, since it takes no account of what the
    // player is sent, and starts again at each byte of an unfinished line.
    line = tasks.limit_waits(
      max_quiet,
      () => connection.read_line_or(
        max_line_size,
        lobby.bell(guest.id),
        () => shared_state.read(Shared, state => state.has_output(guest.id)),
      ),
    ) else continue
    if line.trim().is_empty() { continue }

    // People make typos, so a line that isn't a command doesn't end the connection.
    match command.parse(line) {
      some(:help) => connection.send(guide.help)
      some(:rules) => connection.send(guide.rules)
      some(:gardens) => connection.send(guide.gardens())
      some(:quit) => return connection.send("Goodbye.\n")
      some(:request(request)) => {
        // A player may think, or wait for another, for up to max_quiet. A connection that has died
        // is dropped after max_outage.
        connection.idle_timeout = forever
        shared_state.change(Shared, (state, tx) => {
          state.handle(edit tx, guest.id, request, Clock.monotonic())
        })
      }
      none => connection.send("That isn't a command. Type 'help' for the list.\n")
    }
  }
}

// The listener calls this whenever a connection ends, unless handle_connection returned normally.
pub fn send_goodbye(socket: net.Conn, reason: listener.EndReason) {
  goodbye = match reason {
    :full => "The server is full. Try again later.\n"
    :draining => "The server is shutting down. Goodbye.\n"
    :idle => "You've been quiet for too long. Goodbye.\n"
    :too_long => "That line is too long. Goodbye.\n"
    :stopped(_) | :closed | :aborted => return
  }

  _ = Net.write(socket, goodbye)
}
