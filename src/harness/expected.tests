// The replies that tests of several subjects expect. They're written out here, and never taken from
// the program, so that a slip in its words fails a test.

pub const welcome = """
  HALF EAGLE, HALF LION
  One griffin, two appetites, and an auction for every step.
  Type 'rules' to learn, 'play' to start, or 'help' for all the commands.

  """

pub const not_a_command = "That isn't a command. Type 'help' for the list.\n"
pub const not_in_a_match = "You aren't in a match. Type 'play' to start one.\n"
pub const already_seated = "You're already at a table. Type 'leave' first.\n"
pub const no_free_seat = "That table has no free seat. Type 'tables' for those that do.\n"
pub const no_tables = "Nobody is waiting. Type 'host' to open a table.\n"
pub const no_last_match = "You haven't finished a match yet.\n"
pub const you_leave = "You leave the table.\n"

pub fn waiting_at(table: Int) -> Text { "Waiting for another player to type 'join {table}'.\n" }

pub const opening_with_a_clock = """
  The match is in the patio, against another player.
  You have 2 minutes for each bid and each move.

  """

pub const bid_warning = "You have 30 seconds left.\nYour bid, 0 to 20?\n"
pub const move_warning = "You have 30 seconds left.\nYour move: walk left, pounce left?\n"
pub const out_of_time = "You ran out of time, and leave the table.\n"
pub const lion_is_out_of_time = "The lion ran out of time, and the gentle server takes that seat.\n"
pub const lion_has_left = "The lion has left, and the gentle server takes that seat.\n"

// What follows the review at the end of a match, if a plain `retry` would go back to `turn`.
pub fn last_lines(turn: Int) -> Text {
  "Type 'retry' to go back to turn {turn}.\nType 'play' or 'host' for another match.\n"
}
