// Draws a garden in plain ASCII.
import ./garden { Garden, Link, Spot }

pub const legend = "/ \\ path   # hedge   o empty spot   seed, mice: the match ends there\n"

// `trail` has the spots that the griffin has stood on, in order. It's drawn at the last, and each
// of the others shows the number of the turn that was played there.
pub fn draw(garden: Garden, trail: [Size]) -> Text {
  var lines = List<Text>()
  for at, spot in garden.spots {
    lines.grow_to(spot.row + 2, "")
    center = 4 + 2 * spot.column
    write(edit lines[spot.row], center, label(spot, at, trail))
    if spot.left is some(link) { write(edit lines[spot.row + 1], center - 2, mark(link, "/")) }
    if spot.right is some(link) {
      write(edit lines[spot.row + 1], center + 2, mark(link, "\\"))
    }
  }

  "{lines.join("\n").trim_end()}\n"
}

fn label(spot: Spot, at: Size, trail: [Size]) -> Text {
  is_griffin_here = trail.last() == at
  if spot.food is some(eater) {
    food = match eater {
      :eagle => "seed"
      :lion => "mice"
    }

    return if is_griffin_here { "({food.upper_ascii()})" } else { food }
  }

  if is_griffin_here { return "(G)" }
  if trail.find(at) is some(turn) { "{turn + 1}" } else { "o" }
}

fn mark(link: Link, path: Str) -> Str {
  if link.is_hedge { "#" } else { path }
}

// Adds `text` to a line, centered on a column that's to the right of what the line already has.
fn write(edit line: Text, center: Int, text: Str) {
  line = line.pad_end(center - (text.size - 1) / 2) + text
}
