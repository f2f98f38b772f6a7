// The fixed texts that explain the game.
import ./drawing
import ./layouts { Layout }

pub const welcome = """
  HALF EAGLE, HALF LION
  One griffin, two appetites, and an auction for every step.
  Type 'help' for the commands.

  """

pub const help = """
  gardens              show the maps
  help                 show this list
  quit                 hang up

  """

pub fn gardens() -> Text {
  maps = Layout.all.map(
    layout => "The {layout.name}, {layout.summary}:\n{drawing.draw(layout.garden(), [0])}\n"
  )
  maps.join("") + drawing.legend
}
