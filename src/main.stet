// broker --listen HOST:PORT
//
// Hands each subscriber a topic's events in the record version that it declared. README.md
// describes the protocol.

import cli
import net
import semaphore
import tasks
import server/listener
import ./broker { Shared }
import ./outbox { default_backlog }
import ./talk

data Options is cli.Cli {
  listen: net.Address,  // where publishers and subscribers connect
}

// The exit code is 2 for a bad option, and 1 for any other failure.
fn main() {
  Options { listen: address } = cli.read<Options>("broker")
  with Shared = broker.new(default_backlog), talk.Turn = semaphore.Semaphore.new(1) {
    has_listened = listener.serve(
      address.host,
      address.port,
      talk.options,
      port => Console.line("listening on {address.line_with_port(port)}"),
      connection => talk.handle_connection(edit connection),
      talk.send_goodbye,
    )
    if not has_listened { tasks.quit(1) }
  }
}
