// Reads the server's replies for a script, and answers its questions.
import net

pub const end_of_welcome = "commands.\n"
pub const server_is_full = "The server is full. Try again later.\n"
pub const first_question = "Your bid, 0 to 20?\n"

// Reads until what has arrived ends with one of `endings`, and returns all of it.
pub fn read_until(client: net.Conn, endings: [Str]) -> Text {
  var text = ""
  while not endings.any(ending => text.ends_with(ending)) {
    text.add((client.next() else panic("the server hung up after: {text}")).utf8_lossy())
  }

  text
}

// Every message in a match ends with a question, apart from the last.
fn read_message(client: net.Conn) -> Text { read_until(client, ["?\n", "another match.\n"]) }

// Takes the first move on offer, or bids a third of the purse.
fn answer(message: Str) -> Text {
  question = (message.lines().last() else panic("an empty message")).trim_suffix("?")
  if question.strip_prefix("Your move: ") is some(moves) { return "{moves.cut(',').0}\n" }
  purse = question.trim_prefix("Your bid, 0 to ").to_int() else panic("an odd prompt: {question}")
  "{purse / 3}\n"
}

// Plays all of the matches at once, an answer at a time.
pub fn play_all(clients: [net.Conn]) {
  var messages: List<Text> = List.filled(clients.size, first_question)
  while not messages.all(message => message.contains("REVIEW")) {
    playing = List.filled_by(clients.size, i => i).filter(i => not messages[i].contains("REVIEW"))
    for i in playing { clients[i].add(answer(messages[i]).bytes) }
    for i in playing { messages[i] = read_message(clients[i]) }
  }
}
