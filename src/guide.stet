// The fixed texts that explain the game.
import ./bidding { total_tokens }
import ./drawing
import ./layouts { Layout }
import ./room { time_allowed }

pub const welcome = """
  HALF EAGLE, HALF LION
  One griffin, two appetites, and an auction for every step.
  Type 'rules' to learn, 'play' to start, or 'help' for all the commands.

  """

pub const help = """
  play [SIDE] [GARDEN] [SKILL]   play against the server, as in 'play lion patio'
      SIDE is eagle or lion, GARDEN is patio, orchard or maze,
      and SKILL is gentle or fierce. 'play' is 'play eagle orchard gentle'.
  host [SIDE] [GARDEN]           open a table, and wait for another player
  tables                         list the tables that have a free seat
  join 3                         take the free seat at table 3
  bid 5, or just 5               make your secret bid
  walk, fly or pounce, then left or right
                                 move, as in 'fly left', or just 'fl'
  give 5                         give another player a head start from your
                                 purse, before you make your first bid
  look                           show the match again
  hint                           get advice, when you're playing the server
  leave                          give up your seat, which the server takes over
  review                         show the review of your last match again
  retry [TURN] [SKILL]           go back to a turn of your last match, and play
                                 the server from there, as in 'retry 3 fierce'
  rules, gardens, help, quit

  """

pub const rules = """
  You are half of a griffin. The eagle half wants birdseed, and the lion half
  wants mice. The first food that the griffin lands on decides who wins.

  Each half starts with {total_tokens / 2} tokens. Every turn, both bid in secret. The higher
  bidder pays that bid to the other, and has to move the griffin. A tie goes to
  whoever holds the feather, who pays as usual and hands the feather over.
  You start with the feather if you join a table, or play the server.

  Every move goes down the map, to the left or right as you see it:
    walk     either half follows a path to the next spot
    fly      the eagle crosses a hedge to the next spot
    pounce   the lion leaps along two paths in a straight line, even over food

  Against another player, there's a clock. You have {time_allowed / 1m} minutes for each bid and
  each move, and if you run out of time, the server takes your seat.

  You can also give that player a head start. Until you make your first bid,
  'give 5' moves 5 tokens from your purse to theirs.

  Afterward, the server reviews the bids that decided the match.

  """

pub fn gardens() -> Text {
  maps = Layout.all.map(
    layout => "The {layout.name}, {layout.summary}:\n{drawing.draw(layout.garden(), [0])}\n"
  )
  maps.join("") + drawing.legend
}
