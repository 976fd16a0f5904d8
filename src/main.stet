// broker --listen HOST:PORT [--backlog BYTES]
//
// Hands each subscriber a topic's events in the record version that it declared. README.md
// describes the protocol.

import cli
import net
import semaphore
import tasks
import server/listener
import ./broker { Shared }
import ./sizes { BacklogSize, default_backlog }
import ./talk

data Options {
  listen: net.Address,                     // where publishers and subscribers connect
  backlog: BacklogSize = default_backlog,  // how much may wait for each subscriber
}

Options is cli.Cli { backlog as "--backlog BYTES" }

// The exit code is 2 for a bad option, and 1 for any other failure.
fn main() {
  Options { listen: address, backlog } = cli.read<Options>("broker")
  with Shared = broker.new(backlog), talk.Turn = semaphore.Semaphore.new(1) {
    has_listened = listener.serve(
      address.host,
      address.port,
      talk.options,
      port => Console.line("listening on {address.line_with_port(port)}"),
      connection => talk.handle_connection(edit connection),
      talk.send_goodbye,
    )
    if not has_listened { tasks.quit(1) }
  }
}
