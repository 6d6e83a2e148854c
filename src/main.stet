// The Helicopter Line Crew: a cooperative game that players reach with a line-by-line TCP client.

import cli
import net
import shared_state
import tasks
import server/listener
import ./room { Shared }
import ./talk

type MinuteLength = Duration where it > 0s

data Options is cli.Cli {
  listen: net.Address,        // where players connect
  minute: MinuteLength = 2s,  // how long a minute on the island takes
  seed: Int?,                 // repeats the same run of days
}

// The exit code is 2 for a bad option, and 1 for any other failure.
fn main() {
  Options { listen: address, minute, seed } = cli.read<Options>("linecrew")
  with Shared = room.new(seed else Random.below(Int.max_value())) {
    has_listened = listener.serve(
      address.host,
      address.port,
      talk.options,
      port => Console.line("listening on {address.line_with_port(port)}"),
      connection => talk.handle_connection(edit connection),
      talk.send_goodbye,
      background: () => run_clock(minute),
    )
    if not has_listened { tasks.quit(1) }
  }
}

fn run_clock(minute: Duration) {
  while tasks.sleep(minute) is :woke {
    shared_state.change(Shared, (room, tx) => room.pass_minute(edit tx))
  }
}
