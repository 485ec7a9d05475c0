// A table of numbers, with a last column and a last row that hold its totals.
import ./request { Count }

pub type Grid { pub readonly rows: List<List<Int>>, pub readonly width: Size }
  claim every row in @rows { row.size == @width }

// A position in a Grid, counted from 0.
pub data Cell { row: Size, column: Size }

pub fn Grid.height(self) -> Size { @rows.size }

pub fn Grid.at(self, cell: Cell) -> Int { @rows[cell.row][cell.column] }

pub spec fn Grid.has(self, cell: Cell) -> Bool { cell.row < @rows.size and cell.column < @width }

pub spec fn Grid.is_positive_at(self, cell: Cell) -> Bool {
  @has(cell) and @rows[cell.row][cell.column] > 0
}

// All the positions, in reading order.
pub fn Grid.cells(self) -> List<Cell> {
  claim every cell in result { @has(cell) }
  claim every cell: Cell { result.count_of(cell) == Int(@has(cell)) }

  cells_of(@height(), @width)
}

pub fn cells_of(height: Size, width: Size) -> List<Cell> {
  claim every cell in result { cell.row < height and cell.column < width }
  claim every cell: Cell {
    result.count_of(cell) == Int(cell.row < height and cell.column < width)
  }

  var cells = List<Cell>()
  for row in 0..height {
    for column in 0..width {
      invariant every cell: Cell {
        cells.count_of(cell) == Int(
          cell.column < width and (cell.row < row or (cell.row == row and cell.column < column))
        )
      }

      cells.push(Cell { row, column })
    }
  }

  cells
}

pub fn Grid.is_in_last_row(self, cell: Cell) -> Bool { cell.row == @height() - 1 }

pub fn Grid.is_in_last_column(self, cell: Cell) -> Bool { cell.column == @width - 1 }

pub fn Grid.is_total(self, cell: Cell) -> Bool { @is_in_last_row(cell) or @is_in_last_column(cell) }

// What belongs at a position of the table with totals, worked out from the numbers alone.
pub spec fn true_figure(numbers: [List<Count>], row: Int, column: Int) -> Int {
  if 0 <= row < numbers.size {
    figure_in_row(numbers[row], column)
  } else {
    numbers.sum(each => figure_in_row(each, column))
  }
}

spec fn figure_in_row(numbers: [Count], column: Int) -> Int {
  if 0 <= column < numbers.size { numbers[column] } else { numbers.sum() }
}

pub fn with_totals(numbers: [List<Count>], columns: Size) -> Grid {
  require numbers.all(row => row.size == columns)
  claim result.rows.size == numbers.size + 1 and result.width == columns + 1
  claim every row in 0..=numbers.size {
    every column in 0..=columns {
      result.rows[row][column] == true_figure(numbers, row, column)
    }
  }

  var rows = numbers.map(row => List.filled_by(columns + 1, column => entry(row, column)))
  rows.push(List.filled_by(columns + 1, column => numbers.sum(row => entry(row, column))))
  Grid { rows, width: columns + 1 }
}

// A row's number in a column, or its total in the column after its last.
fn entry(row: [Count], column: Size) -> Int { row.get(column) else row.sum() }

expect with_totals([[1, 2], [30, 40]], 2).rows == [[1, 2, 3], [30, 40, 70], [31, 42, 73]]
