// How much memory a table or a set takes to answer, and whose work it waits behind.
import ./request { Request, max_cells }
import ./set_request { SetRequest }

// Answering a table was measured to take about 300 bytes for each cell.
const memory_per_cell = 500

// A set took up to about 1,200 bytes for each figure, counting the totals.
const memory_per_figure = 1_300

// `memory` is in bytes. `queue` is which of an address's queues the work waits in.
pub data Workload { memory: Int, queue: Int }

pub fn of_table(table: Request) -> Workload {
  cell_count = table.rows.size * table.columns.size
  Workload { memory: cell_count * memory_per_cell, queue: digits(cell_count) }
}

// Each table has its own labels, which are copied once more as they come back from `cores.compute`.
pub fn of_set(set: SetRequest) -> Workload {
  figures = (set.rows.size + 1) * (set.columns.size + 1)
  labels = set.rows.sum(label => label.size) + set.columns.sum(label => label.size)
  Workload {
    memory: (set.parts.size + 1) * (figures * memory_per_figure + 2 * labels),
    queue: most_digits + digits(set.parts.size * set.rows.size * set.columns.size),
  }
}

// Analysts may share an address, and their ordinary tables mustn't wait behind large ones. So an
// address has a queue for each number of digits that a table's size can have. A set takes longer
// than a table of its size, so there are as many again for sets. They're numbered from 1.
const most_digits = digits(max_cells)
const last_queue = 2 * most_digits

fn digits(cell_count: Int) -> Int { 1 + cell_count.ilog10() }

// Tenants take turns in `cores.compute`, but one tenant's work waits in line, so each queue is a
// tenant. The listener has made the address one already, and each address gets its own run of
// numbers. Those only tell tenants apart, and the address's can be any Int, so they may wrap.
pub fn Workload.tenant(self, address_tenant: Int) -> Int {
  address_tenant *% (last_queue + 1) +% @queue
}
