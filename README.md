# Half Eagle, Half Lion

A board game where two players share one griffin. The eagle half wants birdseed and the lion half wants mice. Every turn both bid in secret, and the higher bidder pays the other and takes the next step down the garden. The server runs the match, can take either seat, and afterward reviews the decisive bids.

    stet build
    tmp/main --listen 127.0.0.1:9000

Connect with any line-by-line client, such as `nc 127.0.0.1 9000`, and type `rules`.

| Type | To |
|-|-|
| `play lion patio fierce` | Play the server. Each word is optional: `eagle` or `lion`; `patio`, `orchard` or `maze`; `gentle` or `fierce` |
| `host eagle maze`, `tables`, `join 1` | Play another person |
| `bid 5`, or `5` | Make your secret bid |
| `walk left`, `fly right`, `pounce left`, or `wl`, `fr`, `pl` | Move, once you've won the bid |
| `look`, `gardens`, `help`, `leave`, `quit` | See the match, the maps or the commands, or go |

A turn looks like this. `G` is the griffin, slashes are paths and `#` is a hedge.

    Turn 1. You are the lion, and want mice.
                       (G)
                      /   #
                    o       o
                  /   #   #   \
                o       o       o
              /   \   #   \   /   \
            o       o      seed     o
          #   \   /   \   /   \   /   \
       seed    mice     o       o      seed
              /   \   /   \   /   #
           seed    seed    mice    seed
    Purses: eagle 20, lion 20. The lion has the feather.
    Your bid, 0 to 20?

In every garden, whoever starts with the feather can force a win, but only just. Against the server that's you, so even the fierce one can be beaten.

There are no accounts and no encryption, and nothing is saved. Anyone who can reach the port can play.

## What's proved
- The purses always add up to 40, and nobody bids more than they have.
- The higher bidder wins and pays exactly their bid. A tie goes to the feather's holder, and the feather changes hands then and only then.
- Each side gets one bid a turn, and the bids that are settled are the ones that were made. Until you've bid, the state of the match that you can be shown is the same whatever the other side bid.
- Only the winner of the bid moves. The lion never crosses a hedge, and the eagle never goes further than the next spot. No move leads back, and there's always a move until the griffin reaches food.
- The review's verdict on a position is "won" for a side exactly when that side could force a win, and never for both. The bids and moves that it finds as advice are exactly those that would have kept the win.
- The fierce server's choice of bid or move never gives up a forced win.

## What's only tested
- Reading the maps, and that the moves on offer are all that the map allows. The solver is compared with a plain version that reads the maps itself, in every position of every garden. Each garden's balance is tested too.
- All the words that are sent: that the review prints its verdicts and advice faithfully, and that no message gives away a sealed bid.
- Reading commands, seating players, keeping others out of a match, and the server taking over from a player who goes. That includes players who act at the same moment, and 200 matches at once on real sockets.

That a map's links only lead onward, and that it has no dead ends, is checked when the program is built.
