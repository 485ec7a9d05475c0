// Handles one connection. A frame is one line of JSON, in either direction.
import cores
import json { Json }
import net
import tasks
import server/listener
import ./publish { PublicTable, Publication }
import ./reasons { Reasons }
import ./request { Request }

const max_line_size = 4 << 20

// How much of a stream an analyst can send before reading any of the replies.
const max_read_ahead = 32 << 20

// Answering a table was measured to take about 300 bytes for each cell.
const memory_per_cell = 500

pub const options: listener.Options = listener.Options {
  files_per_connection: 0,
  memory_per_connection: 2 * max_line_size,
  shutdown_timeout: 20s,
  limits: tasks.Limits { cpu: :per_slice(60s), memory: 256 << 20 },
}

type Frame = public(PublicTable) | internal(Reasons) | error(Refusal)
data Refusal { message: Text }
Frame is Json { tag = :member("frame") }

fn Frame.line(self) -> Text { "{json.encode(self)}\n" }

fn error_line(message: Str) -> Text { Frame.error(Refusal { message }).line() }

fn answer(request: Request) -> Text {
  Publication { public, internal } = publish.publish(request)
  Frame.public(public).line() + Frame.internal(internal).line()
}

pub fn handle_connection(edit connection: listener.Connection) {
  loop {
    connection.mark_idle()  // A shutdown doesn't wait for a connection that is between tables.
    line = read_frame(edit connection)
    request = json.decode_strict<Request>(line) catch e {
      connection.send_while_reading(error_line("{e}"), max_read_ahead)

      // A client that doesn't send JSON may be speaking some other protocol.
      if e.cause is :not_json { return }
      continue
    }

    // The largest tables take seconds, which mustn't hold up other analysts. Only the end of a
    // shutdown cancels this work.
    connection.reserve_memory(request.rows.size * request.columns.size * memory_per_cell)
    frames = cores.compute(() => answer(request)) else fail listener.EndReason.draining
    connection.send_while_reading(frames, max_read_ahead)
  }
}

// The last line of a stream needs no line ending. If it was cut short, it won't be JSON.
fn read_frame(edit connection: listener.Connection) -> List<u8> {
  connection.read_line(max_line_size) catch :closed {
    if connection.buffered_size() == 0 { fail listener.EndReason.closed }
    connection.read_some(max_line_size)
  }
}

// The listener calls this whenever a connection ends, unless handle_connection returned normally.
pub fn send_goodbye(socket: net.Conn, reason: listener.EndReason) {
  message = match reason {
    :full => "the server is full, so try again later"
    :too_long => "a line can have at most {max_line_size} bytes"
    :draining | :idle | :stopped(_) | :closed | :aborted => return
  }

  _ = Net.write(socket, error_line(message))
}
