// Finds the cheapest way to protect one blank or one line, which is a cycle through it in the graph
// that exposure.stet describes.
import ./exposure {
  Line, can_cross, can_fall, cell_between, crossing_lines, line_count, rising_edge,
}
import ./grid { Cell, Grid }
import ./loss { Loss }

pub fn loss_of(values: Grid, cell: Cell) -> Loss {
  Loss.of_figure(values.at(cell), values.is_total(cell))
}

// Returns the cells to blank so that `target` is on a cycle, with the least loss to readers. The
// target's count can't be 0.
pub fn cheapest_cover(
  counts: Grid,
  values: Grid,
  is_blank: [List<Bool>],
  target: Cell,
) -> List<Cell> {
  claim every cell in result { counts.is_positive_at(cell) }
  claim every cell in result { not is_marked(is_blank, cell) }

  (from, to) = rising_edge(counts, target)
  var best = cheapest_path(counts, values, is_blank, target, to, from)
    else panic("a count can always rise along with the totals that include it")
  if can_fall(counts.at(target))
      and cheapest_path(counts, values, is_blank, target, from, to) is some(falling)
      and falling.loss < best.loss {
    best = falling
  }

  best.cells.filter(cell => not is_blank[cell.row][cell.column])
}

// Returns the cells to blank so that a count in `line` that isn't small is on a cycle, with the
// least loss to readers. The line's total has to be at least the minimum, and every small count has
// to be on a cycle already. Then it doesn't matter which way a 1 is crossed, since its own cycle
// leads around it for nothing.
pub fn cheapest_headroom(
  counts: Grid,
  values: Grid,
  is_blank: [List<Bool>],
  line: Line,
  minimum: Int,
) -> List<Cell> {
  claim every cell in result { counts.is_positive_at(cell) }
  claim every cell in result { not is_marked(is_blank, cell) }

  // A search for each of the line's cells would be too slow. But the cheapest cycle is made of two
  // cheapest ways that leave the line by different cells, and a link between their ends.
  arrivals = cheapest_ways(counts, values, is_blank, line)
  exits = List.filled_by(arrivals.size, end => copy cells_on_way(counts, arrivals, end).last())
  var best: (Loss, Cell)? = none
  for row in 0..counts.height() {
    invariant if best is some((_, cell)) { counts.is_positive_at(cell) }

    to_row = arrivals[row] else continue
    for column in 0..counts.width {
      link = Cell { row, column }
      if counts.at(link) <= 0 { continue }
      to_column = arrivals[counts.height() + column] else continue
      loss = to_row.loss.plus(to_column.loss).plus(added_loss(values, is_blank, link))
      if best is some((least, _)) and least <= loss { continue }

      // A way that ends where it began only leaves the line by the link.
      (out, back) = (exits[row] else link, exits[counts.height() + column] else link)
      if out != back and max(counts.at(out), counts.at(back)) >= minimum { best = (loss, link) }
    }
  }

  (_, link) = best else panic("a total can always rise along with one of its counts")
  cells = cells_on_way(counts, arrivals, link.row)
    + [link]
    + cells_on_way(counts, arrivals, counts.height() + link.column)
  cells.filter(cell => not is_blank[cell.row][cell.column])
}

// Cells that are already blank cost nothing.
fn added_loss(values: Grid, is_blank: [List<Bool>], cell: Cell) -> Loss {
  if is_blank[cell.row][cell.column] { Loss {} } else { loss_of(values, cell) }
}

pub spec fn is_marked(marks: [List<Bool>], cell: Cell) -> Bool {
  cell.row < marks.size and cell.column < marks[cell.row].size and marks[cell.row][cell.column]
}

data Route { loss: Loss, cells: List<Cell> }

// The best way to a line that has been found so far. The start has no previous line.
data LineArrival { loss: Loss, previous: Line? }

fn cheapest_path(
  counts: Grid,
  values: Grid,
  is_blank: [List<Bool>],
  avoided: Cell,
  start: Line,
  goal: Line,
) -> Route? {
  claim if result is some(route) {
    every cell in route.cells { counts.is_positive_at(cell) }
  }

  arrivals = cheapest_ways(counts, values, is_blank, start, goal, avoided)
  arrival = try arrivals[goal]
  Route { loss: arrival.loss, cells: cells_on_way(counts, arrivals, goal) }
}

// Dijkstra's algorithm, without crossing `avoided`. If there's a goal, it stops there.
fn cheapest_ways(
  counts: Grid,
  values: Grid,
  is_blank: [List<Bool>],
  start: Line,
  goal: Line? = none,
  avoided: Cell? = none,
) -> List<LineArrival?> {
  claim crosses_no_zero(counts, result)

  var arrivals: List<LineArrival?> = List.filled(line_count(counts), none)
  var frontier = Heap<(Loss, Line)>()
  arrivals[start] = LineArrival { loss: Loss {}, previous: none }
  frontier.push((Loss {}, start), (a, b) => a < b)
  while frontier.pop((a, b) => a < b) is some((loss, line)) {
    if line == goal { break }
    if arrivals[line] is some(best) and best.loss < loss { continue }

    (first, end) = crossing_lines(counts, line)
    for next in first..end {
      cell = cell_between(counts, line, next)
      if cell == avoided or not can_cross(counts, cell, line) { continue }
      total = loss.plus(added_loss(values, is_blank, cell))
      if arrivals[next] is some(known) and known.loss <= total { continue }
      arrivals[next] = LineArrival { loss: total, previous: line }
      frontier.push((total, next), (a, b) => a < b)
    }
  }

  arrivals
}

spec fn crosses_no_zero(counts: Grid, arrivals: [LineArrival?]) -> Bool {
  every line, arrival in arrivals {
    if arrival is some(known) and known.previous is some(previous) {
      row = min(previous, line)
      column = max(previous, line) - counts.rows.size
      row < counts.rows.size and 0 <= column < counts.width and counts.rows[row][column] > 0
    }
  }
}

fn cells_on_way(counts: Grid, arrivals: [LineArrival?], goal: Line) -> List<Cell> {
  proved require crosses_no_zero(counts, arrivals)
  claim every cell in result { counts.is_positive_at(cell) }

  var cells = List<Cell>(), line = goal
  while arrivals[line]?.previous is some(previous) {
    cells.push(cell_between(counts, previous, line))
    line = previous
  }

  cells
}
