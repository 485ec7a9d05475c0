// Publishes the tables of a set. publication.stet says how that differs from a lone table.
import ./grid { Cell }
import ./line_check { is_safe_line }
import ./percent
import ./publication {
  Heading, Publication, differs_only_in_percents, has_same_blanks, is_blank, is_labelled, is_small,
}
import ./reasons { Blank, FurtherBlanks, Protection, SmallCount }
import ./request { Minimum }
import ./set_protect { Choice }
import ./set_request { Part, SetRequest }
import ./set_secrecy { Change }
import ./stack { Place, Stack, true_figure_in }

// Returns the parts' tables in the order sent, and then the whole's.
pub fn publish_set(set: SetRequest) -> List<Publication> {
  // Each table has its region's name, and the set's title, labels and minimum.
  claim result.size == set.parts.size + 1
  claim every t, table in result {
    table.public.region == (if t < set.parts.size { set.parts[t].region } else { set.region })
      and table.public.title == set.title
      and is_labelled(table.public.rows, set.rows)
      and is_labelled(table.public.columns, set.columns)
      and table.internal.region == table.public.region
      and table.internal.title == set.title
      and table.internal.minimum == set.minimum
  }

  claim has_shape_of(set, public_cells(result))
  claim shows_only_what_it_may(set, public_cells(result))
  claim has_safe_lines(public_cells(result), last_place(set), set.minimum)

  // For each blank, two sets fit all that's published and have different counts there.
  claim set_secrecy.keeps_every_secret(public_cells(result), last_place(set))

  claim every t, table in result { explains(set, t, table.public.cells, table.internal.blanks) }

  // Any percentages are the right ones for the figures that their own table publishes.
  claim every table in result {
    percent.are_right(table.public.percents, table.public.cells, set.percent_of)
  }

  counts = stack.with_whole(set.parts.map(part => part.counts), set.rows.size, set.columns.size)
  (further, shifts) = search(set.parts, counts, set.minimum)
  cells = all_blanked(counts, set.minimum, further)
  check_blanks(set, counts, further, shifts, cells)

  SetRequest { title, minimum, rows, columns, percent_of, .. } = set
  tables = List.filled_by(cells.size, table => {
    region: Text = if table < set.parts.size { set.parts[table].region } else { set.region }
    heading = Heading { region, title, minimum, rows, columns, percent_of }
    small = publication.small_cells(counts.tables[table], columns.size + 1, minimum)
    blanks = reasons.explain(small, further[table])
    prove explains(set, table, cells[table], blanks)
    Publication.new(heading, cells[table], blanks)
  })

  prove public_cells(tables) == cells
  tables
}

spec fn public_cells(tables: [Publication]) -> [List<List<Int?>>] {
  tables.map(table => table.public.cells)
}

spec fn last_place(set: SetRequest) -> Place {
  Place { table: set.parts.size, row: set.rows.size, column: set.columns.size }
}

spec fn figure(set: SetRequest, table: Int, row: Int, column: Int) -> Int {
  true_figure_in(set.parts.map(part => part.counts), table, row, column)
}

spec fn has_small_count_at(set: SetRequest, table: Int, row: Int, column: Int) -> Bool {
  0 <= table <= set.parts.size
    and 0 <= row <= set.rows.size
    and 0 <= column <= set.columns.size
    and 0 < figure(set, table, row, column) < set.minimum
}

spec fn has_small_count(set: SetRequest) -> Bool {
  any place: Place {
    has_small_count_at(set, place.table, place.row, place.column)
  }
}

spec fn has_figures_of(set: SetRequest, counts: Stack) -> Bool {
  counts.last == last_place(set) and every t in 0..=set.parts.size {
    every r in 0..=set.rows.size {
      every c in 0..=set.columns.size { counts.tables[t][r][c] == figure(set, t, r, c) }
    }
  }
}

// Each further blank of a table is neither 0 nor small, and names a small count.
spec fn is_justified(set: SetRequest, table: Int, further: FurtherBlanks) -> Bool {
  every cell: Cell {
    if further.get(cell) is some(protects) {
      cell.row <= set.rows.size
        and cell.column <= set.columns.size
        and figure(set, table, cell.row, cell.column) >= set.minimum
        and protects.table is some(other)
        and has_small_count_at(set, other, protects.row, protects.column)
    }
  }
}

// Each table has a row and a column added for the totals.
spec fn has_shape_of(set: SetRequest, cells: [List<List<Int?>>]) -> Bool {
  cells.size == set.parts.size + 1 and every rows in cells {
    rows.size == set.rows.size + 1 and every row in rows { row.size == set.columns.size + 1 }
  }
}

// Each published figure is true, and isn't a small count. A 0 is always published, and a set with
// no small count has no blank.
spec fn shows_only_what_it_may(set: SetRequest, cells: [List<List<Int?>>]) -> Bool {
  every t, rows in cells {
    every r, row in rows {
      every c, cell in row {
        match cell {
          some(shown) => shown == figure(set, t, r, c) and not (0 < shown < set.minimum)
          none => figure(set, t, r, c) > 0 and has_small_count(set)
        }
      }
    }
  }
}

// No row, column or position through the tables has exactly one blank, or shows by itself that a
// blank is below the minimum.
spec fn has_safe_lines(cells: [List<List<Int?>>], last: Place, minimum: Int) -> Bool {
  require every rows in cells {
    rows.size == last.row + 1 and every row in rows { row.size == last.column + 1 }
  }

  (every rows in cells {
    every row in rows { is_safe_line(row, minimum) }
  })
    and (every rows in cells {
      every c in 0..=last.column { is_safe_line(rows.map(row => row[c]), minimum) }
    })
    and every r in 0..=last.row {
      every c in 0..=last.column { is_safe_line(cells.map(rows => rows[r][c]), minimum) }
    }
}

// The reasons list a table's blanks once each, and no other cell. A blank is called small just when
// it is, and any other names a small count that it protects.
spec fn explains(set: SetRequest, table: Int, cells: [List<Int?>], blanks: [Blank]) -> Bool {
  (every cell: Cell {
    blanks.count(blank => blank.cell() == cell) == Int(is_blank(cells, cell))
  })
    and every blank in blanks {
      match blank {
        :small(cell) => has_small_count_at(set, table, cell.row, cell.column)
        :protective(Protection { row, column, protects }) => not has_small_count_at(
          set, table, row, column,
        )
          and protects.table is some(other)
          and has_small_count_at(set, other, protects.row, protects.column)
      }
    }
}

// If two sets have the same names, and one of their tables has the same cells blank and the same
// figures elsewhere, it's published alike. So a blank doesn't show its reason.
pub proof fn reasons_never_show(a: SetRequest, b: SetRequest, t: Size) {
  require a.region == b.region, a.title == b.title, a.rows == b.rows, a.columns == b.columns
  require a.parts.size == b.parts.size, t <= a.parts.size, a.percent_of == b.percent_of
  require if t < a.parts.size { a.parts[t].region == b.parts[t].region }
  claim if publish_set(a) returns first and publish_set(b) returns second {
    look_alike = every r in 0..=a.rows.size {
      every c in 0..=a.columns.size {
        match (first[t].public.cells[r][c], second[t].public.cells[r][c]) {
          (none, none) => true
          (some(_), some(_)) => figure(a, t, r, c) == figure(b, t, r, c)
          else => false
        }
      }
    }

    if look_alike { first[t].public == second[t].public }
  }
}

pub proof fn percents_change_nothing_else(a: SetRequest, b: SetRequest) {
  require a.region == b.region, a.title == b.title, a.rows == b.rows, a.columns == b.columns
  require a.minimum == b.minimum, a.parts == b.parts, b.percent_of is none
  claim if publish_set(a) returns asked and publish_set(b) returns usual {
    every t, table in asked { differs_only_in_percents(table, usual[t]) }
  }
}

// Other labels, another title or another name for the whole never move a blank.
pub proof fn names_move_no_blank(a: SetRequest, b: SetRequest) {
  require a.minimum == b.minimum, a.parts == b.parts
  require a.rows.size == b.rows.size, a.columns.size == b.columns.size
  claim if publish_set(a) returns first and publish_set(b) returns second {
    every t, table in first { has_same_blanks(table, second[t]) }
  }
}

// The search is tested and not proved, so nothing leaves on its word alone.
fn check_blanks(
  set: SetRequest,
  counts: Stack,
  further: [FurtherBlanks],
  shifts: [List<Change>],
  cells: [List<List<Int?>>],
) {
  proved require has_figures_of(set, counts), further.size == set.parts.size + 1
  proved require cells == all_blanked(counts, set.minimum, further)
  claim every t, blanks in further { is_justified(set, t, blanks) }
  claim shows_only_what_it_may(set, cells)
  claim has_safe_lines(cells, last_place(set), set.minimum)
  claim set_secrecy.keeps_every_secret(cells, counts.last)

  if not all_have_cause(set, counts, further) { panic("the search blanked a cell without cause") }

  proof set_secrecy.true_set_adds_up(
    set.parts.map(part => part.counts),
    set_secrecy.Guess { tables: counts.tables },
    counts.last,
  )
  if not set_secrecy.shifts_every_blank(shifts, counts, cells) {
    panic("the search left a blank exposed")
  }

  if not all_lines_are_safe(cells, counts.last, set.minimum) {
    panic("the search left a blank alone in its line, or plainly small")
  }
}

// Returns each table's further blanks, and the evidence that no blank can be worked out.
fn search(
  parts: [Part],
  counts: Stack,
  minimum: Minimum,
) -> (List<FurtherBlanks>, List<List<Change>>) {
  claim result.0.size == counts.tables.size

  worths = parts.map(part => part.values else part.counts)
  values = stack.with_whole(worths, counts.last.row, counts.last.column)
  Choice { further, shifts } = set_protect.choose(counts, values, search_order(parts), minimum)
  (by_table(further, counts.tables.size), shifts)
}

// The blanks mustn't depend on how the parts are listed, or a set that was sent again could show a
// cell that it hid before. No two parts have the same name, so there are no ties.
fn search_order(parts: [Part]) -> List<Size> {
  var order: List<Size> = List.filled_by(parts.size, table => table)
  keys = parts.map(part => (part.counts, part.values else part.counts, part.region))
  order.sort_with((a, b) => keys[a] < keys[b])
  order + [parts.size]
}

fn by_table(further: Map<Place, Place>, tables: Size) -> List<FurtherBlanks> {
  claim result.size == tables

  var blanks = List.filled(tables, FurtherBlanks())
  for place, Place { table, row, column } in further {
    cell = Cell { row: place.row, column: place.column }
    blanks[place.table][cell] = SmallCount { table, row, column }
  }

  blanks
}

fn all_blanked(counts: Stack, minimum: Int, further: [FurtherBlanks]) -> List<List<List<Int?>>> {
  require further.size == counts.tables.size

  List.filled_by(counts.tables.size, table => {
    publication.blanked(counts.tables[table], counts.last.column + 1, minimum, further[table])
  })
}

fn all_have_cause(set: SetRequest, counts: Stack, further: [FurtherBlanks]) -> Bool {
  proved require has_figures_of(set, counts), further.size == set.parts.size + 1
  claim if result {
    every t, blanks in further { is_justified(set, t, blanks) }
  }

  every table, blanks in further {
    blanks.all((cell, protects) => {
      blank = Place { table, row: cell.row, column: cell.column }
      other = protects.table else return false
      small = Place { table: other, row: protects.row, column: protects.column }
      counts.has(blank)
        and counts.at(blank) >= set.minimum
        and counts.has(small)
        and is_small(counts.at(small), set.minimum)
    })
  }
}

fn all_lines_are_safe(cells: [List<List<Int?>>], last: Place, minimum: Minimum) -> Bool {
  require cells.size >= 1
  require cells.all(
    rows => rows.size == last.row + 1 and rows.all(row => row.size == last.column + 1)
  )
  claim if result { has_safe_lines(cells, last, minimum) }

  (height, width) = (last.row + 1, last.column + 1)
  cells.all(rows => line_check.rows_and_columns_are_safe(rows, width, minimum))
    and line_check.lines_through_are_safe(cells, height, width, minimum)
}
