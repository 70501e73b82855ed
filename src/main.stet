// robbers --listen HOST:PORT
//
// Hosts one party of Show Your Working, Robbers, for players with a line-by-line TCP client.

import cli
import net
import tasks
import server/listener
import ./party { Party }
import ./talk { Bank }

data Options is cli.Cli {
  listen: net.Address,  // where players connect
}

// The exit code is 2 for a bad option, and 1 for any other failure.
fn main() {
  Options { listen: address } = cli.read<Options>("robbers")
  with Bank = talk.share(Party.new(Random.below(Int.max_value()))) {
    has_listened = listener.serve(
      address.host,
      address.port,
      talk.options,
      port => Console.line("listening on {address.line_with_port(port)}"),
      connection => talk.handle_connection(edit connection),
      talk.send_goodbye,
    )
    if not has_listened { tasks.quit(1) }
  }
}
