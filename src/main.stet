// Odds on the Tortoise: a bookmaking game that players reach with a line-by-line TCP client.
import cli
import net
import tasks
import server/listener
import ./game
import ./hall { Shared }
import ./room
import ./talk
import ./ticker

// Each race's dice get a random seed of their own, which is drawn as that race begins.
claim before game.Game.run_race(_, dice) inside room.Room.begin_race {
  last room.fresh_rng returned fresh and identical(dice, fresh)
}

// Serves Odds on the Tortoise.
data Options is cli.Cli {
  listen: net.Address,  // where players connect, as HOST:PORT
}

// The exit code is 2 for a bad option, and 1 for any other failure.
fn main() {
  Options { listen: address } = cli.read<Options>("tortoise")
  with Shared = hall.new() {
    has_listened = listener.serve(
      address.host,
      address.port,
      talk.options,
      port => Console.line("listening on {address.line_with_port(port)}"),
      talk.handle_connection,
      talk.send_goodbye,
      background: ticker.run,
    )
    if not has_listened { tasks.quit(1) }
  }
}
