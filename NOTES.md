# Notes

## Open questions about the spec
- **What is a pounce?** The spec doesn't say. Here it's two paths in a straight line in one step, over whatever lies between, even food. It can't cross a hedge.
- **May the feather's holder decline a tie?** Here they can't, and the winner of a bid has to move. So the feather can be a burden, and in a few positions neither side can force a win. The review calls those "open".
- **What does "force a win" allow for?** Here it means winning for certain, even against someone who guesses every bid. A good chance doesn't count.
- **Should a turn have a clock?** Here it has none. So a player who is losing can stall for good, and their opponent can only `leave`, with no win and no review. With a clock, the server would take the staller's seat.
- **Should a player who does nothing keep their place?** Here they do, once they've typed as much as `tables`. So twenty absent hosts hide every later table from the list, and idle connections can fill the server. A time limit outside a match would end both, but hosts couldn't wait as long as they like.
- **Should a table be private?** Here anyone can take the seat that a host meant for a friend. The other way is a code that the host passes on.
- **Should the review mention a bad bid that went unpunished?** Here it doesn't, so a player who took a risk and won is told that the match was won all the way.

## Rules that must always hold
1. The two purses always add up to the same number of tokens, and nobody bids more than they have.
2. The higher bidder steers, and pays exactly their bid to the other. A tie goes to the holder of the feather, which then changes hands, and only then.
3. Nobody learns my bid before making their own, and that includes the server when it plays. A bid can't be changed.
4. Only the winner of the bid moves the griffin. Only the eagle flies, only the lion pounces, and no move leads back, so every match ends at food.
5. The review calls a position won only if that side could force a win from there.
6. Nobody else can act for my seat, and an opponent who disconnects doesn't leave me stuck.

## Other rules
- The player who joins a table starts with the feather, since the host chose the side and the garden.
- The food that the griffin lands on decides the winner, whoever steered it there.
- `play` and `host` default to the eagle and the orchard, and `play` to the gentle server.
- The gentle server's bids are off by up to 4 tokens either way, but it moves as well as the fierce one.
- When a player leaves or disconnects, the gentle server takes the seat, and a bid that they'd made stands. The seat can't be taken back. A match with no people left is dropped.
- The review is sent once, at the end, to those who are still seated. A bid or a step is "decisive" if it changed who could force a win, so a bad bid that went unpunished isn't mentioned.
- There's no clock on a turn, and a player whose opponent stalls can `leave`. A connection is dropped after 10 minutes of silence only if it has never gone beyond `help`, `rules` and `gardens`, or has sent half a line.
- A player whose network goes dead loses their seat after about three minutes. It can take twice that, if their opponent plays late in those three.
- The server admits one player for each 256 KB of its memory limit, if it has the file descriptors, and tells any more that it's full.
- `tables` lists the 20 that have waited longest. Any table can be joined by its number.
- A line that isn't a command gets a hint, and one over 256 bytes ends the connection. Case doesn't matter.
