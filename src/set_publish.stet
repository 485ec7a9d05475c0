// Makes the tables of a set that may be published, and the reasons that go beside each.
import ./grid { Cell }
import ./headroom
import ./publish { PublicTable, Publication, is_small, with_total_label }
import ./reasons { Blank, Protection, Reasons, SmallCount }
import ./request { Minimum }
import ./set_protect { Choice }
import ./set_request { SetRequest }
import ./set_secrecy
import ./stack { Place, Stack }

// Returns the parts' tables in the order sent, and then the whole's.
pub fn publish_set(set: SetRequest) -> List<Publication> {
  (rows, columns) = (set.rows.size, set.columns.size)
  counts = stack.with_whole(set.parts.map(part => part.counts), rows, columns)
  values = stack.with_whole(set.parts.map(part => part.values else part.counts), rows, columns)
  Choice { further, shifts } = set_protect.choose(counts, values, search_order(set), set.minimum)
  cells = blanked(counts, set.minimum, further)

  // The search is tested and not proved, so nothing leaves on its word alone.
  if not all_have_cause(further, counts, set.minimum) {
    panic("the search blanked a cell without cause")
  }

  if not set_secrecy.shifts_every_blank(shifts, counts, cells) {
    panic("the search left a blank exposed")
  }

  if not all_lines_are_safe(cells, counts.last, set.minimum) {
    panic("the search left a blank alone in its line, or plainly small")
  }

  List.filled_by(cells.size, table => {
    region: Text = if table < set.parts.size { set.parts[table].region } else { set.region }
    Publication {
      public: PublicTable {
        region,
        title: set.title,
        rows: with_total_label(set.rows),
        columns: with_total_label(set.columns),
        cells: cells[table],
      },
      internal: Reasons {
        region,
        title: set.title,
        minimum: set.minimum,
        blanks: blanks_in(table, counts, set.minimum, further),
      },
    }
  })
}

// The blanks mustn't depend on how the parts are listed, or a set that was sent again could show a
// cell that it hid before. No two parts have the same name, so there are no ties.
fn search_order(set: SetRequest) -> List<Size> {
  var order: List<Size> = List.filled_by(set.parts.size, table => table)
  keys = set.parts.map(part => (part.counts, part.values else part.counts, part.region))
  order.sort_with((a, b) => keys[a] < keys[b])
  order + [set.parts.size]
}

fn blanked(counts: Stack, minimum: Int, further: Map<Place, Place>) -> List<List<List<Int?>>> {
  List.filled_by(counts.last.table + 1, table => {
    List.filled_by(counts.last.row + 1, row => List.filled_by(counts.last.column + 1, column => {
      place = Place { table, row, column }
      count = counts.at(place)
      if is_small(count, minimum) or further.has(place) { none } else { some(count) }
    }))
  })
}

// Whether each further blank is neither 0 nor small, and names a small count.
fn all_have_cause(further: Map<Place, Place>, counts: Stack, minimum: Minimum) -> Bool {
  further.all((place, protected) => {
    counts.has(place)
      and counts.at(place) >= minimum
      and counts.has(protected)
      and is_small(counts.at(protected), minimum)
  })
}

fn all_lines_are_safe(cells: [List<List<Int?>>], last: Place, minimum: Minimum) -> Bool {
  for rows in cells {
    if not rows.all(row => is_safe(row, minimum)) { return false }
    for c in 0..=last.column {
      if not is_safe(rows.map(row => row[c]), minimum) { return false }
    }
  }

  every r in 0..=last.row {
    every c in 0..=last.column { is_safe(cells.map(rows => rows[r][c]), minimum) }
  }
}

fn is_safe(line: [Int?], minimum: Minimum) -> Bool {
  line.count(cell => cell is none) != 1 and headroom.leaves_enough(line, minimum)
}

// Lists one table's small counts and then its further blanks, each in reading order.
fn blanks_in(table: Size, counts: Stack, minimum: Int, further: Map<Place, Place>) -> List<Blank> {
  var small = List<Blank>(), protective = List<Blank>()
  for row in 0..counts.last.row + 1 {
    for column in 0..counts.last.column + 1 {
      place = Place { table, row, column }
      if is_small(counts.at(place), minimum) {
        small.push(:small(Cell { row, column }))
      } else if further.get(place) is some(other) {
        protects = SmallCount { table: other.table, row: other.row, column: other.column }
        protective.push(:protective(Protection { row, column, protects }))
      }
    }
  }

  small + protective
}
