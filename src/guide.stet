// The fixed texts that explain the game.

pub const welcome = """
  HALF EAGLE, HALF LION
  One griffin, two appetites, and an auction for every step.
  Type 'help' for the commands.

  """

pub const help = """
  help                 show this list
  quit                 hang up

  """
