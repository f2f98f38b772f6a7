// Handles one connection: it reads each line, and sends the reply.
import net
import shared_state
import server/listener
import ./command
import ./connection_limits
import ./guide
import ./lobby { Lobby, Shared }

// However the connection ends, even in a panic, its Guest is dropped, and that frees its seat.
unique type Guest { id: Int } cleanup depart(id)

fn depart(id: Int) {
  shared_state.change(Shared, (state, tx) => state.depart(edit tx, id))
}

pub fn handle_connection(edit connection: listener.Connection) {
  // A connection speaks for the player that it arrived as, and is only given that player's news.
  claim before Lobby.handle(_, _, id, _, _) { Lobby.arrive returned id }
  claim before Lobby.take_output(_, id) { Lobby.arrive returned id }
  claim before Lobby.handle(_, _, _, _, now) { last Clock.monotonic returned now }

  connection_limits.limit_outages(connection)
  guest = Guest { id: shared_state.change(Shared, (state, _) => state.arrive()) }
  connection.send(guide.welcome)
  loop {
    send_news(edit connection, guest.id)
    line = next_line(edit connection, guest.id) else continue
    if answer(edit connection, guest.id, line) is :hang_up { return }
  }
}

fn send_news(edit connection: listener.Connection, id: Int) {
  connection.send(shared_state.change(Shared, (state, _) => state.take_output(id)))
  connection.flush()  // Otherwise the replies to a burst of lines would pile up in memory.
  connection.mark_idle()
}

// Returns none if there's news for the player first.
fn next_line(edit connection: listener.Connection, id: Int) -> List<u8>? {
  connection_limits.read_line_or(
    edit connection,
    lobby.bell(id),
    () => shared_state.read(Shared, state => state.has_output(id)),
  )
}

type Afterward = keep_talking | hang_up

// The lobby's reply to a request is left with the player's news, for send_news.
fn answer(edit connection: listener.Connection, id: Int, line: [u8]) -> Afterward {
  if line.trim().is_empty() { return :keep_talking }
  match command.parse(line) {
    some(:help) => connection.send(guide.help)
    some(:rules) => connection.send(guide.rules)
    some(:gardens) => connection.send(guide.gardens())
    some(:quit) => {
      connection.send("Goodbye.\n")
      return :hang_up
    }
    some(:request(request)) => {
      connection_limits.lift_newcomer_limit(edit connection)
      shared_state.change(Shared, (state, tx) => {
        state.handle(edit tx, id, request, Clock.monotonic())
      })
    }
    // People make typos, so this doesn't end the connection.
    none => connection.send("That isn't a command. Type 'help' for the list.\n")
  }

  :keep_talking
}

// The listener calls this whenever a connection ends, unless handle_connection returned normally.
pub fn send_goodbye(socket: net.Conn, reason: listener.EndReason) {
  goodbye = match reason {
    :full => "The server is full. Try again later.\n"
    :draining => "The server is shutting down. Goodbye.\n"
    :idle => "You've been quiet for too long. Goodbye.\n"
    :too_long => "That line is too long. Goodbye.\n"
    :stopped(_) | :closed | :aborted => return
  }

  _ = Net.write(socket, goodbye)
}
