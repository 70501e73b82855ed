// robbers --listen HOST:PORT [--thinking-time 60s]
//
// Hosts one party of Show Your Working, Robbers, for players with a line-by-line TCP client.

import cli
import net
import tasks
import server/listener
import ./game
import ./heist
import ./mail
import ./party { Party }
import ./talk { Bank }

// No new code can read a secret or somebody's mail without being listed here. If it's to be listed,
// have heist/privacy.stet cover it.
claim never uses game.Game.hand except [
  heist.Heist.view,
  heist.Heist.is_undecided,
  heist.make_promises,
  heist.make_choices,
]

claim never uses game.Game.slip except [heist.Heist.private_sum]
claim never uses game.Game.slips except [heist.Heist.working]
claim never uses mail.Mail.collect except [Party.collect]

type ThinkingTime = Duration where 1s <= it <= 24h, "has to be from 1s to 24h"

data Options is cli.Cli {
  listen: net.Address,                // where players connect
  thinking_time: ThinkingTime = 60s,  // the longest that a round can last
}

// The exit code is 2 for a bad option, and 1 for any other failure.
fn main() {
  Options { listen: address, thinking_time } = cli.read<Options>("robbers")
  with Bank = talk.share(Party.new(thinking_time, Random.below(Int.max_value()))) {
    has_listened = listener.serve(
      address.host,
      address.port,
      talk.options,
      port => Console.line("listening on {address.line_with_port(port)}"),
      connection => talk.handle_connection(edit connection),
      talk.send_goodbye,
      background: talk.keep_time,
    )
    if not has_listened { tasks.quit(1) }
  }
}
