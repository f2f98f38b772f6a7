// Plays a match through the lobby alone, with no server or network. That's quick enough for
// hundreds of matches, and a Sitting can be copied to try two futures.
import random
import shared_state { Tx }
import ../bidding { Side }
import ../command
import ../layouts { Layout }
import ../lobby { Lobby, empty_lobby, expect_consistent, has_matches, start }

// Who a match is against. One who `leaves` does so after a few answers, at any point of a turn.
pub type Rival = stays | leaves | gentle | fierce

// A lobby with one match in it, and all that each of the two players has been sent.
pub data Sitting {
  lobby: Lobby = empty_lobby(),
  sent: List<Text> = ["", ""],
  now: MonotonicTime = start,
}

// Players 0 and 1 have the ids 1 and 2. Player 0 takes `side`, and has the feather.
pub fn Sitting.new(layout: Layout, side: Side, rival: Rival) -> Sitting {
  var sitting = Sitting {}
  for _ in 0..2 { _ = sitting.lobby.arrive() }
  if rival is :gentle | :fierce {
    sitting.say(0, "play {side.name} {layout.name} {rival.name}")
  } else {
    sitting.say(1, "host {side.other().name} {layout.name}")
    sitting.say(0, "join 1")
  }

  sitting
}

// Returns what each player has been sent since the last call.
fn Sitting.collect(edit self) -> List<Text> {
  expect_consistent(@lobby)
  news = List.filled_by(2, index => @lobby.take_output(index + 1))
  for index in 0..2 { @sent[index].add(news[index]) }
  news
}

pub fn Sitting.say(edit self, player: Int, line: Str) {
  some(:request(request)) = command.parse(line) else panic("that isn't a request: {line}")
  var tx = Tx.for_test()
  @lobby.handle(edit tx, player + 1, request, @now)
  _ = @collect()
}

pub fn Sitting.reply_to(edit self, player: Int, line: Str) -> Text {
  already_sent = @sent[player].size
  @say(player, line)
  @sent[player][already_sent..]
}

// Lets time pass, and then does as the timekeeper would. Returns what each player is sent.
pub fn Sitting.wait(edit self, time: Duration) -> List<Text> {
  var tx = Tx.for_test()
  @now += time
  for (_, table) in @lobby.alarms_until(@now) { @lobby.check_clock(edit tx, table, @now) }
  @collect()
}

pub fn Sitting.question(self, player: Int) -> Str? {
  (try @sent[player].lines().last()).strip_suffix("?")
}

// The most that a player may bid, if they're being asked to.
pub fn Sitting.purse(self, player: Int) -> Int? {
  (try (try @question(player)).strip_prefix("Your bid, 0 to ")).to_int()
}

pub fn Sitting.is_over(self) -> Bool { not has_matches(@lobby) }

// Has a player who's being asked something answer at random. Returns who, and what they typed.
pub fn Sitting.answer(edit self, edit rng: random.Rng) -> (Int, Text) {
  asked = [0, 1].filter(player => @question(player) is not none)
  player = copy rng.choice(asked) else panic("nobody is being asked anything")
  line: Text = if @purse(player) is some(purse) {
    // Small bids make for ties, and for a lead that changes hands.
    "{rng.below(1 + min(purse, if rng.below(4) == 0 { 40 } else { 6 }))}"
  } else {
    moves = (@question(player) else "").trim_prefix("Your move: ").split(',').list()
    moves[rng.below(moves.size)].trim()
  }

  @say(player, line)
  (player, line)
}

// Plays on at random, while player 0 asks for a hint now and then.
pub fn Sitting.finish_with_hints(edit self, edit rng: random.Rng) {
  while not @is_over() {
    if rng.below(3) == 0 { @say(0, "hint") } else { _ = @answer(edit rng) }
  }
}
