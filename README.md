# Half Eagle, Half Lion

This is a server for a two-player board game, which you play by typing lines of text. You can play another person, or the server itself.

The players share one griffin. The eagle half wants birdseed, and the lion half wants mice. Every turn both bid tokens in secret, and the higher bidder pays the other and takes the griffin's next step down a garden. A tie goes to whoever holds the feather, who then hands it over. The first food that the griffin lands on decides the winner, and the server then reviews the bids that decided the match.

## Start it and play
Build the server and start it from this folder:

    stet build
    tmp/main --listen 127.0.0.1:9000

In another terminal, connect with any line-by-line client:

    nc 127.0.0.1 9000

Here's the start of a match against the server. Type the two lines that are marked with `>`, without the mark.

```
HALF EAGLE, HALF LION
One griffin, two appetites, and an auction for every step.
Type 'rules' to learn, 'play' to start, or 'help' for all the commands.
> play lion patio
The match is in the patio, against the gentle server.
/ \ path   # hedge   o empty spot   seed, mice: the match ends there

Turn 1. You are the lion, and want mice.
                   (G)
                  /   #
                o       o
              /   #   #   \
            o       o       o
          /   \   #   \   /   \
        o       o      seed     o
      #   \   /   \   /   \   /   \
   seed    mice     o       o      seed
          /   \   /   \   /   #
       seed    seed    mice    seed
Purses: eagle 20, lion 20. The lion has the feather.
Your bid, 0 to 20?
> hint
A bid of 5 would keep it won for you.
Your bid, 0 to 20?
```

`G` is the griffin, slashes are paths and `#` is a hedge. Now type `5` to make that bid. The server's own bid varies, so from here on each match is different. If you win the bid, you're offered your moves, and you type one, such as `pounce left`. Either half can walk along a path, the eagle can fly over a hedge, and the lion can pounce along two paths at once. Type `rules` to read all of the rules.

To play a friend, you both connect to the same server. One of you types `host`, and is told what the other has to type, such as `join 1`. A friend on another machine needs the server to listen on an address that they can reach, which `127.0.0.1` isn't.

| Type | To |
|-|-|
| `play lion patio fierce` | Play the server. Each word is optional: `eagle` or `lion`; `patio`, `orchard` or `maze`; `gentle` or `fierce` |
| `host eagle maze`, `tables`, `join 1` | Play another person |
| `give 5` | Give the other person a head start of 5 tokens from your purse. You can do that until you make your first bid |
| `bid 5`, or `5` | Make your secret bid |
| `walk left`, `fly right`, `pounce left`, or `wl`, `fr`, `pl` | Move, once you've won the bid |
| `hint` | See the bids or moves that would force a win, or else the purse that it would take. The server has to have the other seat |
| `review` | See the review of your last finished match again |
| `retry 3 fierce` | Play the server from a turn of that match. Both words are optional, and a plain `retry` goes back to where you last let a forced win slip |
| `look`, `gardens`, `help`, `leave`, `quit` | See the match, the maps or the commands, or go |

In every garden, with even purses, whoever starts with the feather can force a win, but only just. Against the server that's you, so even the fierce one can be beaten. Between two people it's the one who joins, and a gift can even that out. The match, its review and any retry then go by the new purses.

Against another person, you have 2 minutes for each bid and each move, with a warning when 30 seconds are left. If you run out of time, the server takes your seat.

## Limits
**A stranger can take a seat that was meant for a friend.** There are no accounts and no encryption, and anyone who can reach the port can play. They can list the open tables, and the first to type `join` gets the seat. The host isn't told who that is.

**If you disconnect, you lose your seat and your last match.** The server takes the seat, and you can't get it back by connecting again. Nothing is saved, so you can no longer review or retry the last match that you finished. A connection that's quiet for an hour is closed, with the same result.

**An opponent could still get hints.** A hint is only refused in the match against a person. Someone who is playing you could get hints on a second connection, or reread an old review.

**One client can fill the server.** Friends may share an address, so the game has no limit of its own for each one. A caller on the server's own machine or a private network can take every place, of which there are 96 with a 24 MB memory limit, and keep each with a command an hour. Later callers are then told that the server is full, except that the server library keeps a few spare places for addresses that have none.

For callers from the Internet, that library's documentation gives a limit. Once three quarters of the places are taken, an address (for IPv6, a /48) that holds half of all places gets no more, and the last eighth are kept for addresses that hold fewer than eight. So one such address can take three quarters of an empty server, but not all of it. A proxy on the server's machine or network makes every caller count as local.

Filling the server from its own machine is tested, in test/places.stet. The spare places, a private network and the limit for the Internet aren't tested.

## What's proved
A rule that's proved has been checked by `stet prove` for every possible input. One that's only tested has been tried on some inputs, by `stet test --scripts` or by a script in slow/.

Two gaps apply to all of the proved rules:
- The proofs say what a bid, a move, a gift or any other request does once it's acted on. That what you type is read correctly, and is acted on at all, is only tested, apart from the rule on numbers below.
- They don't rule out a panic, or running out of memory. Either would end a player's connection, or hold up their match's clock.

**The auction and the moves**
- The purses are even before any gift, and always add up to 40, and nobody bids more than they have.
- The higher bidder wins and pays exactly their bid. A tie goes to the feather's holder, and the feather changes hands then and only then.
- Each side gets one bid a turn, and the bids that are settled are the ones that were made. A bid stands even if its player leaves.
- Only the winner of the bid moves, and may make exactly the moves that the map allows their half. Only the eagle flies, and only the lion pounces. No move leads back, and there's always a move until the griffin reaches food.

**Sealed bids**
- Until you've bid, what the match tells you is the same whatever the other side bid. That holds in every garden and at every turn: when they bid, when you look, when either of you is refused, when either of you gives tokens or tries to, when they leave, when the clock warns you, and when the bid is the server's.
- The times at which you're warned and run out of time don't depend on their bid either.
- The server chooses its bid knowing just the garden, its own side and skill, and where the griffin, the tokens and the feather are. That holds even if it takes over a seat after you've bid.

These proofs say nothing of how long a reply takes. The first is proved for one kind of event at a time, in src/secrecy.stet, so a new kind needs a case there.

**The clock**
- In a match between two people, a bid or a move that falls due starts with a fresh clock. Nothing restarts it until that bid or move is made.
- When a match's clock is checked, whoever has had 2 minutes and still hasn't acted loses their seat. The clock takes nobody else's, and only drops a match if that's true of both.

That each clock is checked on time is only tested, and so are the clock's messages and that the warning comes once, with 30 seconds left.

**Gifts**
- A gift is made exactly when a person has the other seat, the giver is yet to make their first bid, and it's from 1 token up to their whole purse.
- It moves exactly the tokens named from the giver's purse to the other, and both sides are told. It changes no bid, and leaves the feather and the clock alone.
- A refused gift changes nothing, and the other side isn't told.
- Only a gift changes the purses that a match starts with. The first turn is recorded with the purses that it was settled with, and the review and a retry go by that record.

The wording, and which reason a refusal gives, are only tested.

**The review**
- The record of a match is an unbroken chain of legal turns in its garden, from the start to where the griffin is.
- When a match ends, both sides get the review of that record. Each turn is judged once, in order, in the garden where it was played.
- The verdict on a position is "won" for a side exactly when that side could force a win, and never for both. The bids and moves that are found as advice are exactly those that would have kept the win.
- The fierce server's bid or move never gives up a forced win.

The verdicts are proved, but writing them out is only tested. That includes putting the right verdict on each line of the table, and picking out the decisive bids and steps.

**Hints and retries**
- A hint calls your position won exactly when you could force a win, and then finds exactly the bids or moves that keep it. Otherwise, the purse that it finds is the smallest that would do.
- A hint is the same whatever the other side's sealed bid is, and changes no bid, position or clock. While a person has the other seat, `hint` is refused and changes nothing in the match.
- A match that reaches food becomes the last match of those who are still seated, and of nobody else.
- A retry is of your own last match, on your side and against the server. It has the turns before the one that you named, and the griffin, the purses and the feather are as they were then, with your bid still to make. Starting it changes nobody else's seat, match or last match.

Whether a retry's server is gentle or fierce is only tested, even when you name one. So are the turn that a plain `retry` chooses, the list of turns with a hint, a hint's wording, and that `review` repeats the review. That a hint can always name a purse that would do is tested in every position of every garden.

**Seats**
- You can only bid, move, give, look, ask for a hint or leave from your own seat. A bid, a move or a gift is played at most once, as you asked for it, and the server only plays its own seats.
- A message for one side is queued for the player in that seat, and for nobody else.
- No seat stays with a player who is known to have gone, and no match is ever left waiting for the server. The server's bids and moves are always legal, and it can't play on forever.

Noticing that a connection has ended, and sending a player their queued messages, are only tested.

**Numbers**
- A whole number by itself, or as the only word after `bid`, `give`, `join` or `retry`, is read by its value, however many digits it has. One that's beyond 64 bits is read as the nearest that fits, which is far out of range on the same side.

Splitting a line into words is only tested. So are a `retry` with both a number and a skill, and that a long number gets the same reply as a short one.

## What's only tested
- **The maps are read correctly.** The solver is compared with a plain version that reads the maps itself, in every position of every garden. Each garden's balance is tested too.
- **The words are right.** A referee follows 360 matches from nothing but what a player is sent, in every garden and against every kind of opponent. It checks the garden, the griffin's place, the purses, the moves on offer, the winner and each verdict and piece of advice against that plain version. It also checks the review of each turn that starts or could end in an open position. It follows 288 retries too, with their hints, and checks the hint on each bid and move in every position. And it follows 120 matches in which both players try gifts, and a retry of each.
- **The lobby's own messages don't give away a sealed bid.** The list of tables is one of those. This is tried at every turn of 30 matches, with every possible bid.
- **Each request gets an answer,** and a match opens with the side, garden and skill that were asked for. The list of tables comes in the right order.
- **A player who hangs up or is dropped loses their seat,** at each point of a turn. The tests include players who act or go at the same moment, and 200 matches at once on real sockets.
- **Nobody waits more than 2 minutes for an opponent,** whether that opponent types nonsense, sends half a line or stops reading. The tests include bids that come just as time runs out. slow/stall.py has 5,000 matches stall on a flooded server, and allows the clock a second. It takes over two minutes, so it's run by hand.
- **A dead network doesn't hold up a match either,** and its connection is let go. That test, slow/vanish.py, needs Linux and takes about five minutes, so it's run by hand too.
- **A player who stops reading keeps their connection for three minutes.** They get every reply if they catch up, and are let go if they don't. slow/backlog.py tries that on real sockets. It needs Linux and takes over three minutes, so it's run by hand as well.
- **A quiet connection is closed on time, and no sooner.** That's after an hour, or after 10 minutes if it has sent half a line or nothing beyond `help`, `rules` and `gardens`.
- **Whoever has been welcomed keeps their place,** typing or not, and it's the later caller who is told that the server is full.
- **Nobody is dropped from a full server with little memory,** while most of its players flood it with lines and read no replies.
- **The example above runs as shown.** A test types its lines, and compares the replies.

When the program is built, it checks that a map's links only lead onward, and that the map has no dead ends.
