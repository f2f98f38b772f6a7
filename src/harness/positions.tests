// Every position of a garden, for tests that try them all.
import ../bidding { Purses, Side, total_tokens }
import ../garden { Garden }
import ../model { State }
import ../solver { Position }

pub fn all_positions(garden: Garden) -> List<Position> {
  var positions = List<Position>()
  for spot in 0..garden.spots.size {
    for eagle in 0..=total_tokens {
      for feather in Side.all {
        positions.push(Position { spot, purses: Purses { eagle, feather } })
      }
    }
  }

  positions
}

// The positions in which there's still a bid to make.
pub fn positions_short_of_food(garden: Garden) -> List<Position> {
  all_positions(garden).filter(position => garden.spots[position.spot].food is none)
}

// The same position, as the plain model has it. This is here so that the model needs none of the
// program's types.
pub fn model_state(garden: Garden, position: Position) -> State {
  (place, purses) = (garden.spots[position.spot], position.purses)
  State { row: place.row, column: place.column, eagle: purses.eagle, feather: purses.feather.name }
}
