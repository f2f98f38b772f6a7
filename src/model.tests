// A plain version of the whole game, which reads the picture itself. It shares no code with the
// program, whose proofs take the picture's reading as given. Sides are "eagle" and "lion".

// Where the griffin is in the picture, the eagle's purse, and who has the feather.
pub data State { row: Int, column: Int, eagle: Int, feather: Text }

pub fn State.purse(self, side: Str) -> Int {
  if side == "eagle" { @eagle } else { 40 - @eagle }
}

// Who wins these bids, and the state once they've paid.
pub fn State.auction(self, eagle: Int, lion: Int) -> (Text, State) {
  steers = eagle > lion or (eagle == lion and @feather == "eagle")
  paid = State {
    ..self,
    eagle: if steers { @eagle - eagle } else { @eagle + lion },
    feather: if eagle == lion { rival(@feather) } else { @feather },
  }

  (if steers { "eagle" } else { "lion" }, paid)
}

// The state once `giver` has given the other side `amount` tokens.
pub fn State.after_gift(self, giver: Str, amount: Int) -> State {
  State { ..self, eagle: if giver == "eagle" { @eagle - amount } else { @eagle + amount } }
}

pub fn rival(side: Str) -> Text {
  if side == "eagle" { "lion" } else { "eagle" }
}

// A move as it's typed, as it's reported, and where it leads.
pub data Option { typed: Text, told: Text, after: State }

pub type Model { lines: List<Text>, known: Map<(Text, State), Bool> = Map() }

pub fn Model.new(picture: Str) -> Model { Model { lines: picture.lines().map(line => "{line}") } }

pub fn Model.start(self, feather: Str) -> State {
  State { row: 0, column: @lines[0].size - 1, eagle: 20, feather }
}

fn Model.mark(self, row: Int, column: Int) -> u8 { @lines.get(row)?.get(column) else ' ' }

// The side whose food the griffin is on.
pub fn Model.eater(self, state: State) -> Text? {
  match @mark(state.row, state.column) {
    'S' => "eagle"
    'M' => "lion"
    else => none
  }
}

pub fn Model.options(self, side: Str, state: State) -> List<Option> {
  var found = List<Option>()
  for (gait, verb, spots) in [("walk", "walks", 1), ("fly", "flies", 1), ("pounce", "pounces", 2)] {
    for (way, slope, path) in [("left", -1, u8('/')), ("right", 1, u8('\\'))] {
      first = @mark(state.row + 1, state.column + slope)
      second = @mark(state.row + 3, state.column + 3 * slope)
      is_open = match gait {
        "walk" => first == path
        "fly" => side == "eagle" and first == '#'
        else => side == "lion" and first == path and second == path
      }

      if not is_open { continue }
      after = State {
        ..state,
        row: state.row + 2 * spots,
        column: state.column + 2 * spots * slope,
      }

      found.push(Option { typed: "{gait} {way}", told: "{side} {verb} {way}", after })
    }
  }

  found
}

pub fn Model.wins(edit self, side: Str, state: State) -> Bool {
  if @eater(state) is some(eater) { return eater == side }
  if @known.get((side, state)) is some(answer) { return answer }

  answer = not @winning_bids(side, state).is_empty()
  @known[(side, state)] = answer
  answer
}

pub fn Model.winning_bids(edit self, side: Str, state: State) -> List<Int> {
  var bids = List<Int>()
  for own in 0..=state.purse(side) {
    if @bid_wins(side, state, own) { bids.push(own) }
  }

  bids
}

fn Model.bid_wins(edit self, side: Str, state: State, own: Int) -> Bool {
  for theirs in 0..=state.purse(rival(side)) {
    (mover, paid) = if side == "eagle" {
      state.auction(own, theirs)
    } else {
      state.auction(theirs, own)
    }

    if not @wins_after_bids(side, mover, paid) { return false }
  }

  true
}

pub fn Model.wins_after_bids(edit self, side: Str, mover: Str, paid: State) -> Bool {
  var results = List<Bool>()
  for option in @options(mover, paid) { results.push(@wins(side, option.after)) }
  if mover == side { results.has(true) } else { not results.has(false) }
}
