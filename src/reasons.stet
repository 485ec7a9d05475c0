// The internal record of why each cell of a public table is blank.
import json { Json }
import ./grid { Cell }

// This holds no counts, but it says which blanks are small, so it mustn't be published.
pub data Reasons is Json { region: Text, title: Text?, minimum: Int, blanks: List<Blank> }

pub type Blank = small(Cell) | protective(Protection)
pub Blank is Json { tag = :member("reason") }

// If this cell were published, the small count at `protects` could be worked out, or one of its
// lines would show it to be small once the reader had filled in the blanks that could. In a set,
// this cell is blank for that count's sake, but may not be strictly needed.
pub data Protection { row: Size, column: Size, protects: SmallCount }

// Only in a set does it have a `table`, which is that table's position in the reply.
pub data SmallCount { table: Size? = none, row: Size, column: Size }

// One table's further blanks, each with the small count that it protects.
pub type FurtherBlanks = Map<Cell, SmallCount>

pub spec fn SmallCount.cell(self) -> Cell { Cell { row: @row, column: @column } }

pub spec fn Blank.cell(self) -> Cell {
  match self {
    :small(cell) => cell
    :protective(protection) => Cell { row: protection.row, column: protection.column }
  }
}

// Lists the small counts and then the further blanks, each in reading order.
pub fn explain(small: [Cell], further: FurtherBlanks) -> List<Blank> {
  claim every cell: Cell {
    result.count(blank => blank.cell() == cell) == small.count_of(cell) + Int(further.has(cell))
  }

  claim every blank in result {
    match blank {
      :small(cell) => small.has(cell)
      :protective(protection) => further.get(blank.cell()) == protection.protects
    }
  }

  protections = further
    .map((cell, protects) => Protection { row: cell.row, column: cell.column, protects })
    .sorted_by(each => (each.row, each.column))
  prove every cell: Cell {
    further.entry_list().count(entry => entry.key == cell) == Int(further.has(cell))
  }

  prove every cell: Cell {
    protections.map(each => Blank.protective(each)).count(blank => blank.cell() == cell)
      == Int(further.has(cell))
  }

  small.map(cell => Blank.small(cell)) + protections.map(each => Blank.protective(each))
}
