# Reviews

## 2027-01-08, at ca7bd9b: no bug found
All of this was tried on the built server, over real sockets.
- **Play.** 12,000 random matches, 5,842 of them retries, in every garden, against a person and both servers, with gifts, hints and players who leave. The purses, refusals of gifts, hints, reviews and turns to retry all agreed with a solver written for this review. By that solver, the gardens are as long and as balanced as they say, and in no position do more tokens lose a forced win.
- **Input.** Signs, leading zeros, numbers too long to fit, tabs, CR LF, bytes that aren't text, lines of 255 to 257 bytes, and hanging up in the middle of a line. A bid too big for 64 bits is told that it isn't a command, and not that it's too much, which does no harm.
- **The clock, in real time.** Gifts before and after the warning, a bid at 1:59.5 followed by a stalled move, both players stalling, half a line, and the 10-minute limits on silence. The hour's limit and a dead network weren't tried.
- **Crowds.** Five players joining one table at once, gifts and bids sent together, a full server, and a restart in the middle of a match. With 14,000 tables open and 1,000 hosts flooding `tables`, a bystander waited 0.3 s at most. Replies took the same time, to within 1%, whether the sealed bid was 0 or 20.

### For the owner to decide
These are known limits and not bugs, but each could hurt a player.
1. **You can't give once you've bid,** though the ticket allows a gift until the bids are revealed. After `7`, `give 5` gets `You can't give tokens once you've bid.`, although the purse covers both. So a player who bids too soon can't give the head start in that match. This is the open question in NOTES.md.
2. **A stranger can take a friend's seat.** Table numbers count up, `tables` lists them, and the first to type `join` gets the seat. The host isn't told who that is, and so may give the head start to the wrong person.
3. **A dropped connection loses everything.** The server takes the seat at once, `join` can't get it back, and the player's last match is gone too.
4. **One client can keep everyone else out.** With a 24 MB limit, 96 connections from one address filled the server, and the next was told that it's full. One command an hour is enough to keep each place. Just 20 newer tables push a real host off the `tables` list.

A second connection does get hints while the first plays a person, which the owner has already accepted.
