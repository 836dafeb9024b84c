// no-two-edges --listen HOST:PORT [--seed N] [--turn-seconds N]
//
// The server for No Two Edges Alike, a quilting game. README.md says how to play.

import cli
import net
import tasks
import server/listener
import ./hall { Shared }
import ./session
import ./timer
import ./turn_clock { TurnSeconds }

data Options is cli.Cli {
  listen: net.Address,              // where players connect
  seed: Int?,                       // deals the same patches on every run (random by default)
  turn_seconds: TurnSeconds = 600,  // how long a person has for a turn, if another is playing
}

// The exit code is 2 for a bad option, and 1 for any other failure.
fn main() {
  Options { listen: address, seed, turn_seconds } = cli.read<Options>("no-two-edges")
  with Shared =
      hall.new(seed else Random.below(Int.max_value()), Duration.from_seconds(turn_seconds)) {
    has_listened = listener.serve(
      address.host,
      address.port,
      session.options,
      port => Console.line("listening on {address.line_with_port(port)}"),
      connection => session.handle_connection(edit connection),
      session.send_goodbye,
      background: timer.run,
    )
    if not has_listened { tasks.quit(1) }
  }
}
