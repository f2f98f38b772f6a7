// What the scripts share.
import net

// Reads until what has arrived ends with one of `endings`, and returns all of it.
pub fn read_until(client: net.Conn, endings: [Str]) -> Text {
  var text = ""
  while not endings.any(ending => text.ends_with(ending)) {
    text.add((client.next() else panic("the server hung up after: {text}")).utf8_lossy())
  }

  text
}
