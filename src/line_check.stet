// The last check of each line by itself, in a lone table or in a set. It only looks at what's
// published, and shares no code with the searches for blanks.
import ./headroom { has_headroom }
import ./request { Minimum }

// The line doesn't have exactly one blank, or show that a blank is below the minimum.
pub spec fn is_safe_line(line: [Int?], minimum: Int) -> Bool {
  opaque
  line.count(cell => cell is none) != 1 and has_headroom(line, minimum)
}

pub fn rows_and_columns_are_safe(cells: [List<Int?>], width: Size, minimum: Minimum) -> Bool {
  require cells.size >= 1, width >= 1, cells.all(row => row.size == width)
  claim if result {
    every row in cells { is_safe_line(row, minimum) }
  }

  claim if result {
    every c in 0..width { is_safe_line(cells.map(row => row[c]), minimum) }
  }

  for column in 0..width {
    if not is_safe(cells.map(row => row[column]), minimum) { return false }
  }

  cells.all(row => is_safe(row, minimum))
}

// The lines that only a set has, each of which is one position taken through all its tables.
pub fn lines_through_are_safe(
  tables: [List<List<Int?>>],
  height: Size,
  width: Size,
  minimum: Minimum,
) -> Bool {
  require tables.size >= 1
  require tables.all(rows => rows.size == height and rows.all(row => row.size == width))
  claim if result {
    every r in 0..height {
      every c in 0..width { is_safe_line(tables.map(rows => rows[r][c]), minimum) }
    }
  }

  for row in 0..height {
    for column in 0..width {
      invariant every c in 0..column { is_safe_line(tables.map(rows => rows[row][c]), minimum) }

      if not is_safe(tables.map(rows => rows[row][column]), minimum) { return false }
    }
  }

  true
}

fn is_safe(line: [Int?], minimum: Minimum) -> Bool {
  claim if result { is_safe_line(line, minimum) }

  line.count(cell => cell is none) != 1 and headroom.leaves_enough(line, minimum)
}
