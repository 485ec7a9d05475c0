// Handles one connection: reads each line in turn, and sends its answer.
import cores
import net
import runtime
import tasks
import server/listener
import ./frames { answer, error_line, frames_for }
import ./request { Request }
import ./set_publish { publish_set }
import ./set_request { SetRequest }
import ./submission
import ./workload { Workload }

const max_line_size = 4 << 20

// How much of a stream an analyst can send before reading any of the replies.
const max_read_ahead = 32 << 20

pub const options: listener.Options = listener.Options {
  files_per_connection: 0,
  memory_per_connection: 2 * max_line_size,
  shutdown_timeout: 20s,
  queues_new_callers: false,  // On one core, a newcomer would wait behind all the slow tables.
  limits: tasks.Limits { cpu: :per_slice(60s), memory: 256 << 20 },
}

pub fn handle_connection(edit connection: listener.Connection) {
  // All that's sent is the answer to the table or the set that was last read, or a refusal if that
  // line was neither. `answer_line` says more.
  claim before listener.Connection.send_while_reading(_, sent, _) {
    (last submission.decode(_) returned :table(table)
        and any answer(asked) returned frames { asked == table and sent == frames })
      or (last submission.decode(_) returned :set(set) and any publish_set(asked) returned tables {
        asked == set
          and any frames_for(table) returned frames { tables.has(table) and sent == frames }
      })
      or (not (last submission.decode(_) returned _)
        and last error_line(_) returned refusal
        and sent == refusal)
  }

  claim never uses network.io except [
    listener.Connection.read_line,
    listener.Connection.reserve_memory,
    listener.Connection.send_while_reading,
  ]

  // Nothing from a table is logged or printed. Only the listener writes to the log.
  claim never uses Console
  claim never uses Log except [
    listener.Connection.read_line,
    listener.Connection.reserve_memory,
    listener.Connection.send_while_reading,
  ]

  address_tenant = runtime.tenant()
  loop {
    connection.mark_idle()  // A shutdown doesn't wait for a connection that is between tables.
    line = read_frame(edit connection)
    if not answer_line(edit connection, line, address_tenant) { return }
  }
}

// Returns whether the connection may stay open.
fn answer_line(edit connection: listener.Connection, line: [u8], address_tenant: Int) -> Bool {
  // A line that isn't valid gets just a refusal.
  claim before listener.Connection.send_while_reading(_, sent, _) {
    last submission.decode(line) returned _
      or (not (submission.decode(_) returned _)
        and listener.Connection.send_while_reading.calls.size == 0
        and last error_line(_) returned refusal
        and sent == refusal)
  }

  submitted = submission.decode(line) catch refusal {
    connection.send_while_reading(error_line(refusal.message), max_read_ahead)
    return not refusal.closes_connection
  }

  match submitted {
    :table(table) => answer_table(edit connection, table, address_tenant)
    :set(set) => answer_set(edit connection, set, address_tenant)
  }

  true
}

// The largest tables take seconds, which mustn't hold up other analysts. Only the end of a shutdown
// cancels this work.
fn answer_table(edit connection: listener.Connection, table: Request, address_tenant: Int) {
  prepare_for(edit connection, workload.of_table(table), address_tenant)
  frames = cores.compute(() => answer(table)) else fail listener.EndReason.draining
  connection.send_while_reading(frames, max_read_ahead)
}

fn answer_set(edit connection: listener.Connection, set: SetRequest, address_tenant: Int) {
  // A set gets just its tables' frames, in order.
  claim before listener.Connection.send_while_reading(_, sent, _) {
    earlier = listener.Connection.send_while_reading.calls.size
    last frames_for(table) returned frames
      and sent == frames
      and any publish_set(asked) returned tables {
        asked == set and earlier < tables.size and table == tables[earlier]
      }
  }

  claim if succeeds {
    every publish_set(_) returned tables {
      listener.Connection.send_while_reading.calls.size == tables.size
    }
  }

  prepare_for(edit connection, workload.of_set(set), address_tenant)
  tables = cores.compute(() => publish_set(set)) else fail listener.EndReason.draining

  prove every publish_set(_) returned made { made == tables }

  // Each table repeats the labels, so a short line can have a reply of over 100 MB. It's written a
  // table at a time, and other connections get their turns in between.
  for at, table in tables {
    invariant listener.Connection.send_while_reading.calls.size == at

    connection.send_while_reading(frames_for(table), max_read_ahead)
    if not tasks.yield_now() { fail listener.EndReason.draining }
  }
}

// Waits until there's memory for the work, and has the next `cores.compute` wait in its queue.
fn prepare_for(edit connection: listener.Connection, work: Workload, address_tenant: Int) {
  connection.reserve_memory(work.memory)
  runtime.set_tenant(work.tenant(address_tenant))
}

// The last line of a stream needs no line ending. If it was cut short, it won't be JSON.
fn read_frame(edit connection: listener.Connection) -> List<u8> {
  // A frame is never part of a line. It runs up to a line ending, or to the end of what has
  // arrived.
  claim if succeeds {
    through_frame = old connection.consumed + result
    connection.consumed == through_frame + listener.line_ending(connection.had_crlf)
      or (connection.consumed == through_frame and connection.buffered().is_empty())
  }

  claim if succeeds { result.size <= max_line_size }

  connection.read_line(max_line_size) catch :closed {
    rest = copy connection.buffered()
    if rest.is_empty() { fail listener.EndReason.closed }
    if rest.size > max_line_size { fail listener.EndReason.too_long }
    connection.skip(rest.size)
    rest
  }
}

// The listener calls this whenever a connection ends, unless handle_connection returned normally.
pub fn send_goodbye(socket: net.Conn, reason: listener.EndReason) {
  message = match reason {
    :full => "the server is full, so try again later"
    :too_long => "a line can have at most {max_line_size} bytes"
    :draining | :idle | :stopped(_) | :closed | :aborted => return
  }

  _ = Net.write(socket, error_line(message))
}
