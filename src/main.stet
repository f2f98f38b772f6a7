// griffin --listen HOST:PORT
//
// Serves Half Eagle, Half Lion to players who connect with a line-by-line client, such as nc.

import cli
import net
import tasks
import server/listener
import ./advice
import ./bot
import ./connection_limits
import ./game { Game }
import ./lobby { Lobby, Shared }
import ./room { LastMatch, Room }
import ./talk
import ./timekeeper

// Every bid, move and gift goes through a function whose claims say whose it may be.
claim never uses Game.bid except [Room.act, Room.carry_on]
claim never uses Game.steer except [Room.act, Room.carry_on]
claim never uses Game.give except [Room.give]
claim never uses bot.choose_bid except [Room.carry_on]

// A match can't be started over, which would take back its bids and turns. A retry is a new match,
// made from one that's finished.
claim never uses Game.new except [room.open_new_game]
claim never uses Game.back_at except [LastMatch.retry]
claim never uses room.open_existing_game except [room.open_new_game, LastMatch.retry]
claim never uses LastMatch.retry except [Lobby.retry]
claim never uses Room.as_last_match except [Lobby.publish]

// A sealed bid can only be read through `stage`, and secrecy.stet covers these ways to it.
claim never uses Game.stage except [
  room.open_existing_game,
  Room.look,
  Room.hint,
  Room.act,
  Room.give,
  Room.hand_to_server,
  Room.overdue,
  Room.warn,
]

// A seat is only used by way of the lobby, whose claims say that it's the player's own.
claim never uses Room.act except [Lobby.handle]
claim never uses Room.give except [Lobby.handle]
claim never uses Room.look except [Lobby.handle]
claim never uses Room.hint except [Lobby.handle]
claim never uses Room.hand_to_server except [Lobby.vacate]
claim never uses Room.warn except [Lobby.check_clock]

// Advice only comes from a function whose claims say that the server has the other seat.
claim never uses advice.on_bid except [Room.hint]
claim never uses advice.on_move except [Room.hint]

// A player only loses their seat by going, by running out of time, or at the end of the match.
claim never uses Lobby.vacate except [Lobby.handle, Lobby.depart, Lobby.check_clock]
claim never uses Lobby.clear except [Lobby.publish, Lobby.check_clock]

data Options is cli.Cli {
  listen: net.Address,  // where players connect
}

// The exit code is 2 for a bad option, and 1 for any other failure.
fn main() { serve(connection_limits.options) }

// This is apart from main so that a test can run the real server with just a few places, and fill
// it. See with_places in main.tests.
fn serve(listener_options: listener.Options) {
  Options { listen: address } = cli.read<Options>("griffin")
  with Shared = lobby.new() {
    has_listened = listener.serve(
      address.host,
      address.port,
      listener_options,
      port => Console.line("listening on {address.line_with_port(port)}"),
      connection => talk.handle_connection(edit connection),
      talk.send_goodbye,
      background: timekeeper.run,
    )
    if not has_listened { tasks.quit(1) }
  }
}
