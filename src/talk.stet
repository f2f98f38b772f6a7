// Handles one connection: it reads each line, and sends the reply.
import net
import tasks
import server/listener
import ./command
import ./guide

const max_line_size = 256

pub const options: listener.Options = listener.Options {
  idle_timeout: 10m,
  read_timeout: 10m,
  shutdown_timeout: 4s,
  files_per_connection: 0,
  limits: tasks.Limits { cpu: :per_slice(10s), memory: 4 << 20 },
}

pub fn handle_connection(edit connection: listener.Connection) {
  connection.send(guide.welcome)
  loop {
    connection.mark_idle()
    line = connection.read_line(max_line_size)
    if line.trim().is_empty() { continue }

    // People make typos, so a line that isn't a command doesn't end the connection.
    match command.parse(line) {
      some(:help) => connection.send(guide.help)
      some(:gardens) => connection.send(guide.gardens())
      some(:quit) => return connection.send("Goodbye.\n")
      none => connection.send("That isn't a command. Type 'help' for the list.\n")
    }
  }
}

// The listener calls this whenever a connection ends, unless handle_connection returned normally.
pub fn send_goodbye(socket: net.Conn, reason: listener.EndReason) {
  goodbye = match reason {
    :full => "The server is full. Try again later.\n"
    :draining => "The server is shutting down. Goodbye.\n"
    :idle => "You've been quiet for too long. Goodbye.\n"
    :too_long => "That line is too long. Goodbye.\n"
    :stopped(_) | :closed | :aborted => return
  }

  _ = Net.write(socket, goodbye)
}
