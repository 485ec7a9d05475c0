// Finds the evidence that secrecy.stet asks for: a drift, which changes all the blanks at once and
// keeps every total true. In the graph that exposure.stet describes, that's a flow along every
// edge, with as much going into each line as comes out.
import ./exposure {
  Line, can_cross, can_fall, cell_between, crossing_lines, line_count, rising_edge,
}
import ./grid { Grid }

// Returns the change to each cell, in linear time. If some blank is exposed there's no drift, and
// the result won't pass the check.
pub fn find(counts: Grid, public: [List<Int?>]) -> List<List<Int>> {
  lines = line_count(counts)
  var flow = Flow { counts, changes: counts.rows.map(row => row.map(_ => 0)) }
  var order = Order { numbers: List.filled(lines, none) }
  var roots = List<Line>()
  for row, cells in public {
    if order.numbers[row] is none and cells.any(cell => cell is none) {
      _ = flow.orient(public, row, edit order)
      roots.push(row)
    }
  }

  // First no line is left short, and then none is left with a surplus.
  for direction in [1, -1] {
    var is_seen = List.filled(lines, false)
    for root in roots { flow.balance(root, direction, edit is_seen) }
  }

  flow.changes
}

type Flow { counts: read Grid, changes: List<List<Int>> }

// The order in which a depth-first search has reached the lines.
type Order { numbers: List<Int?>, next: Int = 0 }

fn Flow.amount(self, from: Line, to: Line) -> Int {
  cell = cell_between(@counts, from, to)
  change = @changes[cell.row][cell.column]
  if rising_edge(@counts, cell).0 == from { change } else { -change }
}

fn Flow.send(edit self, from: Line, to: Line, amount: Int) {
  cell = cell_between(@counts, from, to)
  is_rising = rising_edge(@counts, cell).0 == from
  @changes[cell.row][cell.column] += if is_rising { amount } else { -amount }
}

// Sends 1 along each blank, in directions that put them all on cycles (Chung, Garey and Tarjan,
// 1985). Returns the earliest number in `order` that the search from this line came to.
//
// allow(may-not-terminate): each call visits a new line, and a table has only about 1,000.
fn Flow.orient(edit self, public: [List<Int?>], line: Line, edit order: Order) -> Int {
  var earliest = order.next
  order.numbers[line] = earliest
  order.next += 1
  (first, end) = crossing_lines(@counts, line)
  for next in first..end {
    cell = cell_between(@counts, line, next)
    is_unused_blank = public[cell.row][cell.column] is none and @amount(line, next) == 0
    if not is_unused_blank or not can_cross(@counts, cell, line) { continue }
    @send(line, next, 1)
    if order.numbers[next] is some(number) {
      earliest = min(earliest, number)
      continue
    }

    number = order.next
    reached = @orient(public, next, edit order)
    earliest = min(earliest, reached)

    // If there was no other way out of there, this blank has to be the way out, and not the way in.
    if reached == number and can_fall(@counts.at(cell)) { @send(next, line, 2) }
  }

  earliest
}

// With a direction of 1, follows the flow from this line, and sends each line that it comes to as
// much as that one is short of. With -1, goes against the flow, and takes back each one's surplus.
//
// allow(may-not-terminate): each call visits a new line, and a table has only about 1,000.
fn Flow.balance(edit self, line: Line, direction: Int, edit is_seen: List<Bool>) {
  is_seen[line] = true
  (first, end) = crossing_lines(@counts, line)
  for next in first..end {
    if is_seen[next] or @amount(line, next) * direction <= 0 { continue }
    @balance(next, direction, edit is_seen)
    shortage = @outflow(next)
    if shortage * direction > 0 { @send(line, next, shortage) }
  }
}

fn Flow.outflow(self, line: Line) -> Int {
  var total = 0
  (first, end) = crossing_lines(@counts, line)
  for next in first..end { total += @amount(line, next) }
  total
}
