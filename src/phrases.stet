// Writes lists of choices, for both hints and the review.
import ./bidding { Tokens }
import ./garden { Move }

// Writes moves as in "'walk left' or 'fly right'".
pub fn alternatives(moves: [Move]) -> Text { moves.map(move => "'{move.words()}'").join(" or ") }

// Writes rising numbers as in "2 or 5 to 7".
pub fn ranges(numbers: [Tokens]) -> Text {
  var runs = List<(Int, Int)>()
  for number in numbers {
    if runs.last() is some((first, last)) and last + 1 == number {
      runs[runs.size - 1] = (first, number)
    } else {
      runs.push((number, number))
    }
  }

  runs
    .map(((first, last)) => if first == last { "{first}" } else { "{first} to {last}" })
    .join(" or ")
}
