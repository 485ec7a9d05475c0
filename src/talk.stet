// Handles one connection. A frame is one line of JSON, in either direction.
import json { Json }
import net
import tasks
import server/listener
import ./publish { PublicTable, Publication }
import ./reasons { Reasons }
import ./request { Request }

const max_line_size = 4 << 20

pub const options: listener.Options = listener.Options {
  files_per_connection: 0,
  shutdown_timeout: 4s,
}

type Frame = public(PublicTable) | internal(Reasons) | error(Refusal)
data Refusal { message: Text }
Frame is Json { tag = :member("frame") }

fn Frame.line(self) -> Text { "{json.encode(self)}\n" }

fn error_line(message: Str) -> Text { Frame.error(Refusal { message }).line() }

fn answer(request: Request) -> Text {
  Publication { public, internal } = publish.publish(request)
  Frame.public(public).line() + Frame.internal(internal).line()
}

pub fn handle_connection(edit connection: listener.Connection) {
  loop {
    connection.mark_idle()  // A shutdown doesn't wait for a connection that is between tables.
    line = connection.read_line(max_line_size)
    request = json.decode_strict<Request>(line) catch e {
      connection.send(error_line("{e}"))

      // A client that doesn't send JSON may be speaking some other protocol.
      if e.cause is :not_json { return }
      continue
    }

    connection.send(answer(request))
  }
}

// The listener calls this whenever a connection ends, unless handle_connection returned normally.
pub fn send_goodbye(socket: net.Conn, reason: listener.EndReason) {
  message = match reason {
    :full => "the server is full, so try again later"
    :too_long => "a line can have at most {max_line_size} bytes"
    :draining | :idle | :stopped(_) | :closed | :aborted => return
  }

  _ = Net.write(socket, error_line(message))
}
