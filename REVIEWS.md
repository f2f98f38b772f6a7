# Reviews

## 2027-01-08, at ca7bd9b: no bug found
All of this was tried on the built server, over real sockets.
- **Play.** 12,000 random matches, 5,842 of them retries, in every garden, against a person and both servers, with gifts, hints and players who leave. The purses, refusals of gifts, hints, reviews and turns to retry all agreed with a solver written for this review. By that solver, the gardens are as long and as balanced as they say, and in no position do more tokens lose a forced win.
- **Input.** Signs, leading zeros, numbers too long to fit, tabs, CR LF, bytes that aren't text, lines of 255 to 257 bytes, and hanging up in the middle of a line. A bid too big for 64 bits is told that it isn't a command, and not that it's too much, which does no harm.
- **The clock, in real time.** Gifts before and after the warning, a bid at 1:59.5 followed by a stalled move, both players stalling, half a line, and the 10-minute limits on silence. The hour's limit and a dead network weren't tried.
- **Crowds.** Five players joining one table at once, gifts and bids sent together, a full server, and a restart in the middle of a match. With 14,000 tables open and 1,000 hosts flooding `tables`, a bystander waited 0.3 s at most. Replies took the same time, to within 1%, whether the sealed bid was 0 or 20.

### For the owner to decide
These are known limits and not bugs, but each could hurt a player.
1. **You can't give once you've bid,** though the ticket allows a gift until the bids are revealed. After `7`, `give 5` gets `You can't give tokens once you've bid.`, although the purse covers both. So a player who bids too soon can't give the head start in that match. This is the open question in NOTES.md.
2. **A stranger can take a friend's seat.** Table numbers count up, `tables` lists them, and the first to type `join` gets the seat. The host isn't told who that is, and so may give the head start to the wrong person.
3. **A dropped connection loses everything.** The server takes the seat at once, `join` can't get it back, and the player's last match is gone too.
4. **One client can keep everyone else out.** With a 24 MB limit, 96 connections from one address filled the server, and the next was told that it's full. One command an hour is enough to keep each place. Just 20 newer tables push a real host off the `tables` list.

A second connection does get hints while the first plays a person, which the owner has already accepted.

## 2027-01-08, at 37f224a: no bug found
A second review of the same code, which looked where the first didn't. All of it was on the built server, over real sockets.
- **The hour's limit, in real time.** A host, a player facing the server and one at no table were each closed on the hour, and the host's table went too. A blank line, a typo, `help` or news from the match put that off, and half a line or a drip of spaces didn't. A host who was joined at 59:30 could bid at 61:00.
- **Bad connections.** A dead network (slow/vanish.py passes), an opponent who stops reading, 500 bids followed at once by hanging up, news in the middle of a typed line, closing just the sending half, and feeding the server its own output. Also telnet's opening bytes, a byte order mark, an HTTP request, and commands in capitals that look like one.
- **What's only tested.** 20,000 matches against the server, 16,000 of them retries, were checked against a solver that knew just the maps that `gardens` draws. Each drawn map and trail, the moves on offer, a retry's skill, the turns with a hint and `review`'s repeat were right. The gentle server's bid was never more than 4 from a winning one, when it had one. A match of all 10 turns and its `retry 10` were read by eye.
- **The clock under load.** With 3,000 players flooding `review`, or 14,000 flooding `leave` and `retry`, it was at most 0.5 s late, and a bid at 1:59.5 stood. It kept time on full, flooded servers of 16, 24 and 128 MB, and nobody was dropped. Bids sent while the server was suspended past their deadline stood too.
- **Memory.** 14,936 players each held a maze match and a last match, in about 320 MB, and each got their own review back. Memory didn't grow over 80,000 matches that both players reset, or 40,000 in a row between the same two.
- **Starting and stopping.** Bad options, a port in use, IPv6, and SIGTERM or SIGINT in the middle of a match.

### For the owner to decide
The four limits above still stand. By the server library's documentation, the fourth is milder for an address on the Internet, which may hold only half of the places once the server is three quarters full. That couldn't be tried here.

These two are the library's way of holding off callers, and not bugs, but NOTES.md gives neither.

5. **On a full server, a newcomer can be pushed out while reading the welcome.** One who had typed nothing for 6 seconds got `The server is full. Try again later.` and was disconnected, and the next caller got the place.
6. **A player who stops reading can lose the seat after one minute, and not two.** It takes a large backlog: after 8,000 unread `gardens`, the connection was dropped at 61 s, and the opponent was told `The lion has left`.
