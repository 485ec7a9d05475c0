// A set's tables with their totals, one behind another, and the whole's last.
//
// A *line* is a row, a column, or one position taken through all the tables. Each runs along one
// axis, and ends with its total.
import ./grid { true_figure }
import ./request { Count }

// A position in a Stack, counted from 0.
pub data Place { table: Size, row: Size, column: Size }

pub type Axis = table | row | column

pub fn Place.on(self, axis: Axis) -> Size {
  match axis {
    :table => @table
    :row => @row
    :column => @column
  }
}

// Another place in the line that runs through this one along `axis`.
pub fn Place.moved(self, axis: Axis, to: Size) -> Place {
  match axis {
    :table => Place { ..self, table: to }
    :row => Place { ..self, row: to }
    :column => Place { ..self, column: to }
  }
}

// `last` is the place of the whole's grand total.
pub type Stack { pub readonly tables: List<List<List<Int>>>, pub readonly last: Place }
  claim @tables.size == @last.table + 1
  claim every rows in @tables {
    rows.size == @last.row + 1 and every row in rows { row.size == @last.column + 1 }
  }

pub fn Stack.at(self, place: Place) -> Int { @tables[place.table][place.row][place.column] }

pub fn Stack.has(self, place: Place) -> Bool {
  place.table <= @last.table and place.row <= @last.row and place.column <= @last.column
}

// Each figure of the whole is a total.
pub fn Stack.is_total(self, place: Place) -> Bool {
  place.table == @last.table or place.row == @last.row or place.column == @last.column
}

// What belongs at a position of a part's table or the whole's, worked out from the numbers alone.
pub spec fn true_figure_in(parts: [List<List<Count>>], table: Int, row: Int, column: Int) -> Int {
  if 0 <= table < parts.size {
    true_figure(parts[table], row, column)
  } else {
    parts.sum(numbers => true_figure(numbers, row, column))
  }
}

pub fn with_whole(parts: [List<List<Count>>], rows: Size, columns: Size) -> Stack {
  require parts.all(numbers => numbers.size == rows and numbers.all(row => row.size == columns))
  claim result.last == Place { table: parts.size, row: rows, column: columns }
  claim every t in 0..=parts.size {
    every r in 0..=rows {
      every c in 0..=columns { result.tables[t][r][c] == true_figure_in(parts, t, r, c) }
    }
  }

  tables = parts.map(numbers => grid.with_totals(numbers, columns).rows)
  whole = List.filled_by(rows + 1, row => {
    List.filled_by(columns + 1, column => tables.sum(table => table[row][column]))
  })

  Stack { tables: tables + [whole], last: Place { table: parts.size, row: rows, column: columns } }
}

expect with_whole([[[1, 2]], [[30, 40]]], 1, 2).tables
  == [[[1, 2, 3], [1, 2, 3]], [[30, 40, 70], [30, 40, 70]], [[31, 42, 73], [31, 42, 73]]]
