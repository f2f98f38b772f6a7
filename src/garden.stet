// The map, and how each half of the griffin may move on it.
import ./bidding { Side }

pub type Way = left | right

// What joins a spot to one in the row below it. `to` is that spot's index.
pub data Link { to: Size, is_hedge: Bool }

// `food` is the side that eats here, which ends the match. `row` and `column` are for drawing.
pub data Spot { row: Size, column: Size, food: Side?, left: Link?, right: Link? }

pub fn Spot.link(self, way: Way) -> Link? {
  match way {
    :left => @left
    :right => @right
  }
}

// Where the path in that direction leads. It's none if there's a hedge there, or nothing.
fn Spot.path(self, way: Way) -> Size? {
  link = try @link(way)
  if link.is_hedge { none } else { link.to }
}

// The spots are in reading order, and the griffin starts at the first.
pub type Garden { pub readonly spots: List<Spot> }
  where not spots.is_empty() and every at in 0..spots.size { is_sound(spots[at], at, spots.size) }

// A spot's links lead onward, and it isn't a dead end for the lion unless it has food.
fn is_sound(spot: Spot, at: Int, spot_count: Int) -> Bool {
  leads_onward(spot.left, at, spot_count)
    and leads_onward(spot.right, at, spot_count)
    and (spot.food is not none or spot.path(:left) is not none or spot.path(:right) is not none)
}

fn leads_onward(link: Link?, at: Int, spot_count: Int) -> Bool {
  if link is some(onward) { at < onward.to < spot_count } else { true }
}

pub table Gait | verb: Str {
  walk         | "walks"
  fly          | "flies"
  pounce       | "pounces"
}

pub data Move { gait: Gait, way: Way }

// A move as a player types it.
pub fn Move.words(self) -> Text { "{@gait.name} {@way.name}" }

pub const all_moves = [
  Move { gait: :walk, way: :left },
  Move { gait: :walk, way: :right },
  Move { gait: :fly, way: :left },
  Move { gait: :fly, way: :right },
  Move { gait: :pounce, way: :left },
  Move { gait: :pounce, way: :right },
]

pub proof fn no_move_is_left_out(move: Move) { claim all_moves.has(move) }

// The spot where a move from `at` ends, or none if that side can't make it.
pub fn Garden.destination(self, at: Size, side: Side, move: Move) -> Size? {
  require at < @spots.size

  // No move leads back, or out of the garden, and none leads on from food.
  claim if result is some(to) { at < to < @spots.size and @spots[at].food is none }

  // Only the eagle crosses a hedge, and only the lion goes further than the next spot.
  claim if result is some(to) {
    @spots[at].link(move.way) is some(link)
      and (side == :eagle or not link.is_hedge)
      and (side == :lion or to == link.to)
  }

  // A pounce goes straight on from the next spot, and doesn't cross a hedge there either.
  claim if result is some(to) and @spots[at].link(move.way) is some(first) and to != first.to {
    @spots[first.to].link(move.way) == Link { to, is_hedge: false }
  }

  // Only the eagle flies, and only the lion pounces.
  claim if result is not none {
    move.gait != if side == :eagle { :pounce } else { :fly }
  }

  // Short of food, each side has every move that the map allows it, and it ends where it should.
  claim if @spots[at].food is none and @spots[at].link(move.way) is some(first) {
    match move.gait {
      :walk => result == if first.is_hedge { none } else { first.to }
      :fly => result == if side == :eagle and first.is_hedge { first.to } else { none }
      :pounce => if side == :lion
          and not first.is_hedge
          and @spots[first.to].link(move.way) is some(second)
          and not second.is_hedge {
        result == second.to
      } else {
        result is none
      }
    }
  }

  spot = @spots[at]
  if spot.food is not none { return none }
  match (move.gait, side) {
    (:walk, _) => spot.path(move.way)
    (:fly, :eagle) => {
      link = try spot.link(move.way)
      if link.is_hedge { link.to } else { none }
    }
    (:pounce, :lion) => @spots[try spot.path(move.way)].path(move.way)
    (:fly, :lion) | (:pounce, :eagle) => none
  }
}

pub fn Garden.moves(self, at: Size, side: Side) -> List<Move> {
  require at < @spots.size

  // The griffin is never stuck short of food, whoever steers.
  claim result.is_empty() == (@spots[at].food is not none)
  claim every move: Move {
    result.has(move) == (@destination(at, side, move) is not none)
  }

  all_moves.filter(move => @destination(at, side, move) is not none)
}

// Reads a picture, in which `o` is a spot, `S` is birdseed and `M` is mice. On the lines between
// them, a slash is a path and `#` is a hedge. Pictures are part of the program, so a bad one
// panics.
pub fn Garden.from_picture(picture: Str) -> Garden {
  lines = picture.lines()
  var places = List<(Size, Size)>()
  for row in 0..lines.size by 2 {
    for column, mark in lines[row].bytes {
      if mark != ' ' { places.push((row, column)) }
    }
  }

  spots = places.map(((row, column)) => Spot {
    row,
    column,
    food: food_of(lines[row][column]),
    left: read_link(lines, places, row, column, -1),
    right: read_link(lines, places, row, column, 1),
  })

  Garden { spots }
}

fn food_of(mark: u8) -> Side? {
  match mark {
    'o' => none
    'S' => :eagle
    'M' => :lion
    else => panic("a spot has to be o, S or M")
  }
}

fn read_link(lines: [Str], places: [(Size, Size)], row: Int, column: Int, slope: Int) -> Link? {
  mark = try (try lines.get(row + 1)).get(column + slope)
  if mark == ' ' { return none }
  to = places.find_where(place => place.0 == row + 2 and place.1 == column + 2 * slope)
    else panic("a link has to lead to a spot")
  Link { to, is_hedge: mark == '#' }
}
