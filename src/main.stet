// server --listen HOST:PORT
//
// Blanks the small counts in statistical tables, and enough other cells to protect them. README.md
// describes the protocol.

import cli
import net
import tasks
import server/listener
import ./talk

data Options is cli.Cli {
  listen: net.Address,  // where analysts connect
}

// A table can only leave by way of `handle_connection`, whose claims say what it sends.
claim never uses network.io except [listener.serve, talk.handle_connection, talk.send_goodbye]

// The exit code is 2 for a bad option, and 1 for any other failure.
fn main() {
  Options { listen: address } = cli.read<Options>("server")
  has_listened = listener.serve(
    address.host,
    address.port,
    talk.options,
    port => Console.line("listening on {address.line_with_port(port)}"),
    connection => talk.handle_connection(edit connection),
    talk.send_goodbye,
  )
  if not has_listened { tasks.quit(1) }
}
