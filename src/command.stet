// Reads what a player types.
import ./bidding { Side }
import ./bot { Skill }
import ./garden { Gait, Move, Way, all_moves }
import ./layouts { Layout }
import ./lobby { Request }

pub type Command = help | rules | gardens | quit | request(Request)

const default_side = Side.eagle
const default_layout = Layout.orchard
const default_skill = Skill.gentle

// Returns none if the line isn't a command. Case and extra spaces don't matter.
pub fn parse(line: [u8]) -> Command? {
  text = (try line.utf8()).lower_ascii()
  match text.words().list() {
    ["help"] => :help
    ["rules"] => :rules
    ["gardens"] => :gardens
    ["quit"] => :quit
    words => :request(try parse_request(words))
  }
}

fn parse_request(words: [Str]) -> Request? {
  // A whole number is read by its value, however many digits it has.
  claim if words.size == 1 and whole_number(words[0]) is some(amount) {
    result == :act(:bid(amount))
  }

  claim if words.size == 2 and whole_number(words[1]) is some(number) {
    match words[0] {
      "bid" => result == :act(:bid(number))
      "give" => result == :give(number)
      "join" => result == :join(number)
      "retry" => result == :retry(number, none)
      else => true
    }
  }

  match words {
    ["play", ..] => {
      choices = try parse_choices(words[1..])
      :play(
        choices.side else default_side,
        choices.layout else default_layout,
        choices.skill else default_skill,
      )
    }
    ["host", ..] => {
      choices = try parse_choices(words[1..])
      if choices.skill is not none { return none }
      :host(choices.side else default_side, choices.layout else default_layout)
    }
    ["join", table] => :join(try parse_number(table))
    ["retry", ..] => parse_retry(words[1..])
    ["give", amount] => :give(try parse_number(amount))
    ["tables"] => :tables
    ["look"] => :look
    ["hint"] => :hint
    ["review"] => :review
    ["leave"] => :leave
    ["bid", amount] => :act(:bid(try parse_number(amount)))
    [word] => if parse_number(word) is some(amount) {
      :act(:bid(amount))
    } else {
      :act(:steer(try move_with_initials(word)))
    }
    [gait, way] =>
      :act(:steer(Move { gait: try Gait.from_name(gait), way: try Way.from_name(way) }))
    else => none
  }
}

// The turn and the skill may come in either order.
fn parse_retry(words: [Str]) -> Request? {
  var turn: Int? = none, skill: Skill? = none
  for word in words {
    if turn is none and parse_number(word) is some(number) {
      turn = number
    } else if skill is none and Skill.from_name(word) is some(named) {
      skill = named
    } else {
      return none
    }
  }

  :retry(turn, skill)
}

// A number that's too long for an Int is read as the nearest that fits, so it's refused like any
// other that's out of range on that side.
fn parse_number(word: Str) -> Int? {
  word.parse_int() catch reason {
    if reason is :malformed { return none }
    if word.starts_with("-") { Int.min_value() } else { Int.max_value() }
  }
}

fn move_with_initials(word: Str) -> Move? {
  for move in all_moves {
    if word == "{move.gait.name[..1]}{move.way.name[..1]}" { return move }
  }

  none
}

type Choices { side: Side? = none, layout: Layout? = none, skill: Skill? = none }

// The words may come in any order, but each thing can only be chosen once.
fn parse_choices(words: [Str]) -> Choices? {
  var choices = Choices {}
  for word in words {
    if choices.side is none and Side.from_name(word) is some(side) {
      choices.side = side
    } else if choices.layout is none and Layout.from_name(word) is some(layout) {
      choices.layout = layout
    } else if choices.skill is none and Skill.from_name(word) is some(skill) {
      choices.skill = skill
    } else {
      return none
    }
  }

  choices
}

// The value of a word that's all digits after any sign, or the nearest to it that fits in an Int.
spec fn whole_number(word: Str) -> Int? {
  value = try parsed_int(word)
  if value < Int.min_value() { return Int.min_value() }
  if value > Int.max_value() { return Int.max_value() }
  value
}
