// Handles one connection. A frame is one line of JSON, in either direction.
import cores
import json { Json }
import net
import runtime
import tasks
import server/listener
import ./fault
import ./publication { PublicTable, Publication }
import ./publish
import ./reasons { Reasons }
import ./request { Request, refusal_message }
import ./set_publish { publish_set }
import ./set_request { SetRequest }

const max_line_size = 4 << 20

// How much of a stream an analyst can send before reading any of the replies.
const max_read_ahead = 32 << 20

// Answering a table was measured to take about 300 bytes for each cell.
const memory_per_cell = 500

// A set took up to about 1,200 bytes for each figure, counting the totals.
const memory_per_figure = 1_300

pub const options: listener.Options = listener.Options {
  files_per_connection: 0,
  memory_per_connection: 2 * max_line_size,
  shutdown_timeout: 20s,
  queues_new_callers: false,  // On one core, a newcomer would wait behind all the slow tables.
  limits: tasks.Limits { cpu: :per_slice(60s), memory: 256 << 20 },
}

type Frame = public(PublicTable) | internal(Reasons) | error(Refusal)
data Refusal { message: Text }
Frame is Json { tag = :member("frame") }

fn Frame.line(self) -> Text { "{json.encode(self)}\n" }

fn error_line(message: Str) -> Text {
  claim result.parts('\n').size == 2 and result.parts('\n')[1].is_empty()
  claim json.spells(result.parts('\n')[0], Frame.error(Refusal { message }))

  Frame.error(Refusal { message }).line()
}

fn answer(request: Request) -> Text {
  // The reply is two lines, which any JSON reader takes for the public table and for its reasons.
  claim result.parts('\n').size == 3 and result.parts('\n')[2].is_empty()
  claim if publish.publish(request) returns made {
    json.spells(result.parts('\n')[0], Frame.public(made.public))
      and json.spells(result.parts('\n')[1], Frame.internal(made.internal))
  }

  frames_for(publish.publish(request))
}

fn frames_for(take table: Publication) -> Text {
  claim result.parts('\n').size == 3 and result.parts('\n')[2].is_empty()
  claim json.spells(result.parts('\n')[0], Frame.public(table.public))
  claim json.spells(result.parts('\n')[1], Frame.internal(table.internal))

  Publication { public, internal } = take table
  Frame.public(public).line() + Frame.internal(internal).line()
}

// Where `publish.reasons_never_show` finds two tables alike, their public frames have the same
// bytes.
pub proof fn reasons_never_show_in_a_frame(a: Request, b: Request) {
  require a.region == b.region, a.title == b.title, a.rows == b.rows, a.columns == b.columns
  require a.percent_of == b.percent_of
  claim if answer(a) returns first and answer(b) returns second {
    if publish.publish(a) returns made_a
        and publish.publish(b) returns made_b
        and publish.look_alike(a, made_a.public, b, made_b.public) {
      first.parts('\n')[0] == second.parts('\n')[0]
    }
  }

  publish.reasons_never_show(a, b)
}

// The same goes for `set_publish.reasons_never_show`, since a public frame has only its table.
pub proof fn public_frame_ignores_reasons(a: Publication, b: Publication) {
  require a.public == b.public
  claim frames_for(a).parts('\n')[0] == frames_for(b).parts('\n')[0]
}

pub fn handle_connection(edit connection: listener.Connection) {
  // All that's sent is the answer to the table that was last read. If that line wasn't a valid
  // table, it's a refusal, or else a table of a set, of which `answer_set` says more.
  claim before listener.Connection.send_while_reading(_, sent, _) {
    (last json.decode_strict<Request>(_) returned request
        and any answer(asked) returned frames { asked == request and sent == frames })
      or (not (last json.decode_strict<Request>(_) returned _)
        and last error_line(_) returned refusal
        and sent == refusal)
      or (not (last json.decode_strict<Request>(_) returned _)
        and last set_request.decode(_) returned set
        and any publish_set(asked) returned tables {
          asked == set
            and any frames_for(table) returned frames { tables.has(table) and sent == frames }
        })
  }

  claim never uses network.io except [
    listener.Connection.read_line,
    listener.Connection.reserve_memory,
    listener.Connection.send_while_reading,
  ]

  // Nothing from a table is logged or printed. Only the listener writes to the log.
  claim never uses Console
  claim never uses Log except [
    listener.Connection.read_line,
    listener.Connection.reserve_memory,
    listener.Connection.send_while_reading,
  ]

  address_tenant = runtime.tenant()
  loop {
    connection.mark_idle()  // A shutdown doesn't wait for a connection that is between tables.
    line = read_frame(edit connection)
    request = json.decode_strict<Request>(line) catch e {
      if e.cause is not :not_json and set_request.has_parts(line) {
        answer_set(edit connection, line, address_tenant)
        continue
      }

      error = fault.syntax_error(line, e) else e
      connection.send_while_reading(error_line(refusal_message(line, error)), max_read_ahead)

      // A client that doesn't send JSON may be speaking some other protocol.
      if error.cause is :not_json { return }
      continue
    }

    // The largest tables take seconds, which mustn't hold up other analysts. Only the end of a
    // shutdown cancels this work.
    cell_count = request.rows.size * request.columns.size
    connection.reserve_memory(cell_count * memory_per_cell)
    runtime.set_tenant(tenant_for(address_tenant, cell_count, is_set: false))
    frames = cores.compute(() => answer(request)) else fail listener.EndReason.draining
    connection.send_while_reading(frames, max_read_ahead)
  }
}

fn answer_set(edit connection: listener.Connection, line: [u8], address_tenant: Int) {
  // A set that isn't valid gets just a refusal. Any other gets just its tables' frames, in order.
  claim before listener.Connection.send_while_reading(_, sent, _) {
    earlier = listener.Connection.send_while_reading.calls.size
    (last set_request.decode(line) returned set
        and last frames_for(table) returned frames
        and sent == frames
        and any publish_set(asked) returned tables {
          asked == set and earlier < tables.size and table == tables[earlier]
        })
      or (not (set_request.decode(_) returned _)
        and earlier == 0
        and last error_line(_) returned refusal
        and sent == refusal)
  }

  claim if succeeds {
    every publish_set(_) returned tables {
      listener.Connection.send_while_reading.calls.size == tables.size
    }
  }

  set = set_request.decode(line) catch e {
    connection.send_while_reading(error_line(e.message), max_read_ahead)
    return
  }

  connection.reserve_memory(memory_for(set))
  cell_count = set.parts.size * set.rows.size * set.columns.size
  runtime.set_tenant(tenant_for(address_tenant, cell_count, is_set: true))
  tables = cores.compute(() => publish_set(set)) else fail listener.EndReason.draining

  // Each table repeats the labels, so a short line can have a reply of over 100 MB. It's written a
  // table at a time, and other connections get their turns in between.
  for at, table in tables {
    invariant listener.Connection.send_while_reading.calls.size == at

    connection.send_while_reading(frames_for(table), max_read_ahead)
    if not tasks.yield_now() { fail listener.EndReason.draining }
  }
}

// Each table has its own labels, which are copied once more as they come back from `cores.compute`.
fn memory_for(set: SetRequest) -> Int {
  figures = (set.rows.size + 1) * (set.columns.size + 1)
  labels = set.rows.sum(label => label.size) + set.columns.sum(label => label.size)
  (set.parts.size + 1) * (figures * memory_per_figure + 2 * labels)
}

// Tenants take turns in `cores.compute`, but one tenant's work waits in line. The listener makes
// each address a tenant, and analysts may share an address. So that their ordinary tables don't
// wait behind large ones, this splits it by the number of digits in a table's size. A set takes
// longer than a table of its size, so sets have tenants of their own.
fn tenant_for(address_tenant: Int, cell_count: Int, is_set: Bool) -> Int {
  address_tenant *% 13 +% (1 + cell_count.ilog10() + if is_set { 6 } else { 0 })
}

// The last line of a stream needs no line ending. If it was cut short, it won't be JSON.
fn read_frame(edit connection: listener.Connection) -> List<u8> {
  // A frame is never part of a line. It runs up to a line ending, or to the end of what has
  // arrived.
  claim if succeeds {
    through_frame = old connection.consumed + result
    connection.consumed == through_frame + listener.line_ending(connection.had_crlf)
      or (connection.consumed == through_frame and connection.buffered().is_empty())
  }

  claim if succeeds { result.size <= max_line_size }

  connection.read_line(max_line_size) catch :closed {
    rest = copy connection.buffered()
    if rest.is_empty() { fail listener.EndReason.closed }
    if rest.size > max_line_size { fail listener.EndReason.too_long }
    connection.skip(rest.size)
    rest
  }
}

// The listener calls this whenever a connection ends, unless handle_connection returned normally.
pub fn send_goodbye(socket: net.Conn, reason: listener.EndReason) {
  message = match reason {
    :full => "the server is full, so try again later"
    :too_long => "a line can have at most {max_line_size} bytes"
    :draining | :idle | :stopped(_) | :closed | :aborted => return
  }

  _ = Net.write(socket, error_line(message))
}
