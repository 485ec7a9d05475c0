// The internal record of why each cell of a public table is blank.
import json { Json }
import ./grid { Cell }
import ./request { Request }

// This holds no counts, but it says which blanks are small, so it mustn't be published.
pub data Reasons is Json { region: Text, title: Text?, minimum: Int, blanks: List<Blank> }

pub type Blank = small(Cell) | protective(Protection)
pub Blank is Json { tag = :member("reason") }

// If this cell were published, the small count at `protects` could be worked out.
pub data Protection { row: Size, column: Size, protects: Cell }

// Lists the small counts and then the further blanks, each in reading order.
pub fn explain(request: Request, small: [Cell], further: Map<Cell, Cell>) -> Reasons {
  protections = further
    .map((cell, protects) => Protection { row: cell.row, column: cell.column, protects })
    .sorted_by(each => (each.row, each.column))
  Reasons {
    region: request.region,
    title: request.title,
    minimum: request.minimum,
    blanks: small.map(cell => Blank.small(cell)) + protections.map(each => Blank.protective(each)),
  }
}
