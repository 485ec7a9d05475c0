// Why a drift keeps every blank secret.
//
// Number the rows and then the columns, and call them lines. Read each cell of a table as a flow
// from its row to its column, or the other way for a row's or a column's total. The table adds up
// just when as much flows out of each line as flows in. So a drift that flows into a set of lines
// also flows out of it, and by following it we can get from one end of any blank back to the other.
// Changing each cell on that way by 1 makes a second table that fits.
part of secrecy

pub proof fn true_table_adds_up(numbers: [List<Count>], truth: Guess) {
  require truth.is_rectangle(), truth.rows.size == numbers.size + 1
  require every row in numbers { row.size == truth.width - 1 }
  require every r in 0..truth.rows.size {
    every c in 0..truth.width { truth.at(r, c) == true_figure(numbers, r, c) }
  }

  claim truth.adds_up()

  (last_row, last_column) = (numbers.size, truth.width - 1)
  rows = range_list(0, last_row)
  columns = range_list(0, last_column)
  prove every r in 0..last_row { truth.at(r, last_column) == columns.sum(c => truth.at(r, c)) }
  prove every c in 0..truth.width { truth.at(last_row, c) == rows.sum(r => truth.at(r, c)) }
  sum_by_rows_or_columns(
    rows,
    columns,
    (r, c) => truth.at(r, c),
    r => truth.at(r, last_column),
    c => truth.at(last_row, c),
  )
}

proof fn drift_keeps_secrets(drift: Guess, truth: Guess, public: [List<Int?>]) {
  require fits(truth, public), drift.adds_up(), drift.has_shape_of(truth)
  require every r, row in public {
    every c, cell in row {
      match cell {
        some(_) => drift.at(r, c) == 0
        none => drift.at(r, c) > 0 or (drift.at(r, c) < 0 and truth.at(r, c) > 1)
      }
    }
  }

  claim keeps_every_secret(public)

  adds_up_when_balanced(drift)
  adds_up_when_balanced(truth)  // The way back begins from a balanced table.
  prove every r in 0..public.size {
    every c in 0..truth.width {
      if public[r][c] is none { is_secret(public, r, c) }
    }
  } by {
    other = second_table(drift, truth, Position { row: r, column: c })
    adds_up_when_balanced(other)  // It's balanced, so it adds up.
    prove fits(other, public)
    prove other.at(r, c) != truth.at(r, c)  // So it and the truth are the two guesses.
  }
}

spec data Position { row: Int, column: Int }

spec fn Guess.has(self, cell: Position) -> Bool {
  0 <= cell.row < @rows.size and 0 <= cell.column < @width
}

spec fn Guess.has_shape_of(self, other: Guess) -> Bool {
  @is_rectangle()
    and other.is_rectangle()
    and @rows.size == other.rows.size
    and @width == other.width
}

spec fn Guess.lines(self) -> Int { @rows.size + @width }

// What flows from a cell's row to its column.
spec fn Guess.flow(self, row: Int, column: Int) -> Int {
  if (row == @rows.size - 1) == (column == @width - 1) {
    @at(row, column)
  } else {
    -@at(row, column)
  }
}

spec fn Guess.out_of_row(self, row: Int) -> Int { range_list(0, @width).sum(c => @flow(row, c)) }

spec fn Guess.into_column(self, column: Int) -> Int {
  range_list(0, @rows.size).sum(r => @flow(r, column))
}

spec fn Guess.outflow(self, line: Int) -> Int {
  if line < @rows.size { @out_of_row(line) } else { -@into_column(line - @rows.size) }
}

spec fn Guess.is_balanced(self) -> Bool {
  @is_rectangle() and every line in 0..@lines() { @outflow(line) == 0 }
}

proof fn adds_up_when_balanced(table: Guess) {
  require table.is_rectangle()
  claim table.adds_up() == table.is_balanced()

  height = table.rows.size
  prove every r in 0..height {
    (table.outflow(r) == 0)
      == (table.at(r, table.width - 1) == range_list(0, table.width - 1).sum(c => table.at(r, c)))
  } by {
    sum_scaled(
      range_list(0, table.width - 1),
      if r == height - 1 { -1 } else { 1 },
      c => table.at(r, c),
      c => table.flow(r, c),
    )
  }

  prove every c in 0..table.width {
    (table.outflow(height + c) == 0)
      == (table.at(height - 1, c) == range_list(0, height - 1).sum(r => table.at(r, c)))
  } by {
    sum_scaled(
      range_list(0, height - 1),
      if c == table.width - 1 { -1 } else { 1 },
      r => table.at(r, c),
      r => table.flow(r, c),
    )
  }

  prove if table.adds_up() {
    every line in 0..table.lines() { table.outflow(line) == 0 }
  } by {
    prove every line in height..table.lines() { table.outflow(line) == 0 } by {
      prove table.at(height - 1, line - height)
        == range_list(0, height - 1).sum(r => table.at(r, line - height))
    }
  }
}

// The line that a cell's flow leaves, and the one that it enters.
spec fn Guess.source(self, cell: Position) -> Int {
  if @flow(cell.row, cell.column) > 0 { cell.row } else { @rows.size + cell.column }
}

spec fn Guess.target(self, cell: Position) -> Int {
  if @flow(cell.row, cell.column) > 0 { @rows.size + cell.column } else { cell.row }
}

spec fn is_in(set: [Bool], line: Int) -> Bool { 0 <= line < set.size and set[line] }

spec fn Guess.moves(self, cell: Position) -> Bool { @has(cell) and @at(cell.row, cell.column) != 0 }

spec fn Guess.leaves(self, set: [Bool], cell: Position) -> Bool {
  @moves(cell) and is_in(set, @source(cell)) and not is_in(set, @target(cell))
}

spec fn Guess.enters(self, set: [Bool], cell: Position) -> Bool {
  @moves(cell) and is_in(set, @target(cell)) and not is_in(set, @source(cell))
}

spec fn Guess.way_out(self, set: [Bool]) -> Position? {
  claim if result is some(cell) { @leaves(set, cell) }
  claim if result is none {
    every row in 0..@rows.size {
      every column in 0..@width { not @leaves(set, Position { row, column }) }
    }
  }

  for row in 0..@rows.size {
    for column in 0..@width {
      if @leaves(set, Position { row, column }) { return Position { row, column } }
    }
  }

  none
}

spec fn Guess.flow_to_set(self, set: [Bool], row: Int, column: Int) -> Int {
  if is_in(set, @rows.size + column) { @flow(row, column) } else { 0 }
}

spec fn Guess.row_to_set(self, set: [Bool], row: Int) -> Int {
  range_list(0, @width).sum(c => @flow_to_set(set, row, c))
}

// What flows into a set of lines has to flow out again.
proof fn has_way_out(drift: Guess, set: [Bool], entry: Position) {
  require drift.is_balanced(), drift.enters(set, entry)
  claim drift.way_out(set) is not none

  rows = range_list(0, drift.rows.size)
  columns = range_list(0, drift.width)
  if drift.way_out(set) is none {
    // All told, nothing flows into the set's columns.
    prove every c in 0..drift.width { rows.sum(r => drift.flow_to_set(set, r, c)) == 0 } by {
      prove drift.outflow(drift.rows.size + c) == 0
    }

    sum_by_rows_or_columns(
      rows,
      columns,
      (r, c) => drift.flow_to_set(set, r, c),
      r => drift.row_to_set(set, r),
      _ => 0,
    )

    // But with no way out, no row takes from those columns, and the entry's row gives to them.
    prove every r in 0..drift.rows.size { drift.row_to_set(set, r) >= Int(r == entry.row) } by {
      inside = Int(is_in(set, r))
      prove every c in 0..drift.width {
        inside * drift.flow(r, c) <= drift.flow_to_set(set, r, c)
      } by {
        // This is where having no way out comes in.
        prove not drift.leaves(set, Position { row: r, column: c })
      }

      sum_scaled(columns, inside, c => drift.flow(r, c), c => inside * drift.flow(r, c))
      if r == entry.row {
        sum_less(
          drift.width,
          entry.column,
          c => inside * drift.flow(r, c),
          c => drift.flow_to_set(set, r, c),
        )
      }
    }

    sum_less(drift.rows.size, entry.row, _ => 0, r => drift.row_to_set(set, r))
  }
}

proof fn sum_less(size: Int, at: Int, f: fn(Int) -> Int, g: fn(Int) -> Int) {
  require 0 <= at < size, f(at) < g(at), every i in 0..size { f(i) <= g(i) }
  claim range_list(0, size).sum(f) < range_list(0, size).sum(g)

  if at < size - 1 { sum_less(size - 1, at, f, g) }
}

// Changes one cell by 1, in the direction of the drift.
spec fn nudged(table: Guess, drift: Guess, cell: Position) -> Guess {
  opaque

  require table.has_shape_of(drift), drift.moves(cell)
  claim result.has_shape_of(drift)
  claim every row in 0..drift.rows.size {
    every column in 0..drift.width {
      result.at(row, column)
        == table.at(row, column)
          + if row == cell.row and column == cell.column { drift.step(row, column) } else { 0 }
    }
  }

  count = table.at(cell.row, cell.column) + drift.step(cell.row, cell.column)
  row = table.rows[cell.row].with_item_at(cell.column, count)
  Guess { rows: table.rows.with_item_at(cell.row, row), width: table.width }
}

spec fn Guess.step(self, row: Int, column: Int) -> Int {
  if @at(row, column) > 0 { 1 } else if @at(row, column) < 0 { -1 } else { 0 }
}

proof fn nudge_moves_one(table: Guess, drift: Guess, cell: Position) {
  require table.has_shape_of(drift), drift.moves(cell)
  claim every line in 0..drift.lines() {
    nudged(table, drift, cell).outflow(line)
      == table.outflow(line) + Int(line == drift.source(cell)) - Int(line == drift.target(cell))
  }

  after = nudged(table, drift, cell)
  one = if drift.flow(cell.row, cell.column) > 0 { 1 } else { -1 }
  prove every r in 0..drift.rows.size {
    after.out_of_row(r) == table.out_of_row(r) + if r == cell.row { one } else { 0 }
  } by {
    sum_differs_at(
      range_list(0, drift.width),
      cell.column,
      c => after.flow(r, c),
      c => table.flow(r, c),
    )
  }

  prove every c in 0..drift.width {
    after.into_column(c) == table.into_column(c) + if c == cell.column { one } else { 0 }
  } by {
    sum_differs_at(
      range_list(0, drift.rows.size),
      cell.row,
      r => after.flow(r, c),
      r => table.flow(r, c),
    )
  }
}

// The true table, with the cells nudged along a way that begins at the line `start`.
spec data Way { start: Int, table: Guess }

// Follows the drift from some line of a set to the source of `blank`, without entering the set.
spec fn way_back(drift: Guess, truth: Guess, blank: Position, set: [Bool]) -> Way {
  opaque

  require drift.is_balanced(), truth.is_balanced(), truth.has_shape_of(drift), drift.moves(blank)
  require set.size == drift.lines(), is_in(set, drift.target(blank))
  decreases set.count(is_member => not is_member)
  claim is_in(set, result.start) and result.table.has_shape_of(drift)
  claim every line in 0..drift.lines() {
    result.table.outflow(line) == Int(line == result.start) - Int(line == drift.source(blank))
  }

  claim every row in 0..drift.rows.size {
    every column in 0..drift.width {
      change = result.table.at(row, column) - truth.at(row, column)
      change == 0
        or (change == drift.step(row, column)
          and not is_in(set, drift.target(Position { row, column })))
    }
  }

  if is_in(set, drift.source(blank)) { return Way { start: drift.source(blank), table: truth } }

  proof has_way_out(drift, set, blank)
  exit = drift.way_out(set) else blank
  rest = way_back(drift, truth, blank, set.with_item_at(drift.target(exit), true))
  if rest.start != drift.target(exit) { return rest }

  proof nudge_moves_one(rest.table, drift, exit)
  Way { start: drift.source(exit), table: nudged(rest.table, drift, exit) }
}

// The true table, with the cells nudged along a cycle through `blank`.
spec fn second_table(drift: Guess, truth: Guess, blank: Position) -> Guess {
  opaque

  require drift.is_balanced(), truth.is_balanced(), truth.has_shape_of(drift), drift.moves(blank)
  claim result.has_shape_of(drift) and result.is_balanced()
  claim result.at(blank.row, blank.column) != truth.at(blank.row, blank.column)
  claim every row in 0..drift.rows.size {
    every column in 0..drift.width {
      change = result.at(row, column) - truth.at(row, column)
      change == 0 or change == drift.step(row, column)
    }
  }

  set = range_list(0, drift.lines()).map(line => line == drift.target(blank))
  way = way_back(drift, truth, blank, set)
  proof nudge_moves_one(way.table, drift, blank)
  nudged(way.table, drift, blank)
}
