# Notes

## Rules that must always hold
1. The two purses always add up to the same number of tokens, and nobody bids more than they have.
2. The higher bidder steers, and pays exactly their bid to the other. A tie goes to the holder of the feather, which then changes hands, and only then.
3. Nobody learns my bid before making their own, and that includes the server when it plays. The clock, its messages and a hint are the same whatever a sealed bid is.
4. A bid can't be changed, even by a hint, and a bid or a move that was accepted stands.
5. Only the winner of the bid moves the griffin. Only the eagle flies, only the lion pounces, and no move leads back, so every match ends at food.
6. The review calls a position won only if that side could force a win from there. A hint calls a position won, or names a bid or a move, exactly when I could force a win that way.
7. No connection is given a hint while a person has the other seat in its match.
8. Nobody else can act for my seat, and the clock only takes it when I've had my full 2 minutes and still haven't acted.
9. My opponent never leaves me stuck. Whatever they type or don't type, and even if they stop reading or disconnect, I wait no more than 2 minutes for any one bid or move of theirs.
10. A gift moves exactly the tokens named, out of the giver's own purse. A refused one changes nothing.
11. The review and a retry go by the purses that the first turn was really settled with. A retry starts exactly where my own match stood at that turn, and never changes another player's match or review.
12. Once I've been welcomed, nobody else's arrival costs me my place, and unread replies never end my connection in under three minutes.
13. A whole number is judged by its value, whatever its sign, its leading zeros or its length. So in every command, a long one that's out of range is answered as a short one on the same side is.

## Other rules
**Bids and moves**
- A pounce goes in a straight line, over whatever lies between, even food. It can't cross a hedge.
- The feather's holder can't decline a tie, and the winner of a bid has to move. So in a few positions neither side can force a win, and the review calls those "open".
- To "force a win" is to win for certain, even against someone who guesses every bid.
- A bid below 0 is refused as that, unless its player has already bid, and is told so instead.

**Tables and seats**
- `play` and `host` default to the eagle and the orchard, and `play` to the gentle server.
- The gentle server's bids are off by up to 4 tokens either way, but it moves as well as the fierce one.
- `tables` lists the 20 newest, newest first, and counts the rest. Any table can be joined by its number.
- When a player leaves or disconnects, it's the gentle server that takes the seat, and it keeps it. A match with no people left is dropped.

**Reviews, retries and hints**
- After the review, each player who is still seated is told the turn that their plain `retry` would choose.
- A bid or a step is "decisive" if it changed who could force a win, so a bad bid that went unpunished isn't decisive, and isn't mentioned.
- `review` works anywhere, even in a match against a person, and doesn't ask the player's question again.
- A retry's turn defaults to the last that began won for the player and didn't end so, or else 1. Its skill defaults to that of the server that had the other seat at the end, or gentle if a person did.
- `retry` is refused first for being at a table, then for having no last match, and then for a number that isn't one of its turns. A line such as `retry 2 3` isn't a command, even at a table, as with `play`.
- The purse that a hint names is for the griffin and the feather where they are. For a move, that's once the bid is paid and a tie has passed the feather on. Outside a match `hint` is answered as `look` is.
- A review ends by listing the turns in which a hint gave advice, whether or not a win could be forced. A refused hint doesn't count. A retry keeps just the marks of the turns before it.

**Gifts**
- The opponent needn't accept a gift. Either player may give, more than once, and even after the other has bid. A gift stands if its giver leaves, and the review has no line for it.
- After a gift, both players are told the purses, and get their question or waiting line again.
- A gift is refused first if the server has the other seat, even one that it took over, then if the first turn's bids have been revealed, then for a number below 1 or above the purse, and last if the giver has bid. The giver then gets their question or waiting line again.
- Outside a match `give 5` is answered as `look` is, and without exactly one whole number `give` isn't a command.

**The clock**
- The opening of a match between two people mentions the clock, and so does `rules`. There's no clock while the server has a seat, including one that it took over.
- The warning only goes to a player who is yet to act, and asks them again.
- A player who runs out of time leaves the table and stays connected, and the match goes on as it does after `leave`. If neither has bid, both leave, and the match is dropped.

**Connections**
- A connection's quiet hour starts again whenever it sends a line or is sent one, wherever its player is.
- A player whose network goes dead is disconnected after about three minutes. It can take twice that, if they're sent something late in those three.
- A player who stops reading is disconnected about three minutes after the unread replies have filled their connection's buffers. Their later lines wait behind those replies, which come in order if they catch up.
- The server admits one player for each 256 KB of its memory limit, if it has the file descriptors.
- A line that isn't a command is pointed to `help`, and one over 256 bytes ends the connection. Case doesn't matter.
