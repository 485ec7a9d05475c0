// Publishes a table that's sent alone. publication.stet says how that differs from a set.
import ./drift
import ./grid { Cell, true_figure }
import ./headroom { has_headroom }
import ./line_check
import ./percent
import ./protect
import ./publication {
  Heading, PublicTable, Publication, differs_only_in_percents, has_same_blanks, is_blank,
  is_labelled, is_small,
}
import ./reasons { FurtherBlanks, SmallCount }
import ./request { Request }
import ./secrecy

pub fn publish(request: Request) -> Publication {
  // The table keeps its names and its shape, with a row and a column added for the totals.
  claim result.public.region == request.region and result.public.title == request.title
  claim is_labelled(result.public.rows, request.rows)
  claim is_labelled(result.public.columns, request.columns)
  claim result.public.cells.size == request.rows.size + 1
  claim every row in result.public.cells { row.size == request.columns.size + 1 }

  // No nonzero count below the minimum is published.
  claim every row in result.public.cells {
    every cell in row {
      if cell is some(figure) { figure == 0 or figure >= request.minimum }
    }
  }

  // Published figures are unchanged, and published totals are true.
  claim every r, row in result.public.cells {
    every c, cell in row {
      if cell is some(figure) { figure == true_figure(request.counts, r, c) }
    }
  }

  // A 0 is always published.
  claim every r, row in result.public.cells {
    every c, cell in row {
      if cell is none { true_figure(request.counts, r, c) > 0 }
    }
  }

  // A table with no small count comes back whole.
  claim if not has_small_count(request) {
    every row in result.public.cells {
      every cell in row { cell is not none }
    }
  }

  // No row or column has exactly one blank. This holds because of the check below.
  claim every row in result.public.cells { row.count(cell => cell is none) != 1 }
  claim every c in 0..=request.columns.size {
    result.public.cells.count(row => row[c] is none) != 1
  }

  // For each blank, two tables fit all that's published and have different counts there. This holds
  // because of the check below too.
  claim secrecy.keeps_every_secret(result.public.cells)

  // No row or column shows, by itself, that one of its blanks is below the minimum. This also holds
  // because of a check below.
  claim every row in result.public.cells { has_headroom(row, request.minimum) }
  claim every c in 0..=request.columns.size {
    has_headroom(result.public.cells.map(row => row[c]), request.minimum)
  }

  // Any percentages are the right ones for the figures that are published.
  claim percent.are_right(result.public.percents, result.public.cells, request.percent_of)

  // The reasons are for this table, and list its blanks once each, and no other cell.
  claim result.internal.region == request.region and result.internal.title == request.title
  claim result.internal.minimum == request.minimum
  claim every cell: Cell {
    result.internal.blanks.count(blank => blank.cell() == cell)
      == Int(is_blank(result.public.cells, cell))
  }

  // A blank is called small just when it is, and any other names a small count that it protects.
  claim every blank in result.internal.blanks {
    match blank {
      :small(cell) => has_small_count_at(request, cell)
      :protective(protection) => not has_small_count_at(request, blank.cell())
        and protection.protects.table is none
        and has_small_count_at(request, protection.protects.cell())
    }
  }

  counts = grid.with_totals(request.counts, request.columns.size)
  values = grid.with_totals(request.values else request.counts, request.columns.size)
  small = publication.small_cells(counts.rows, counts.width, request.minimum)
  further = with_small_counts(protect.further_blanks(counts, values, small, request.minimum))
  prove if small.size > 0 { has_small_count(request) } by {
    prove is_small(true_figure(request.counts, small[0].row, small[0].column), request.minimum)
  }

  prove every cell, protects in further {
    counts.is_positive_at(cell) and not small.has(cell) and small.has(protects.cell())
  }

  cells = publication.blanked(counts.rows, counts.width, request.minimum, further)

  // The search is tested and not proved, so nothing leaves on its word alone.
  if not line_check.rows_and_columns_are_safe(cells, counts.width, request.minimum) {
    panic("the search left a blank alone in its line, or plainly small")
  }

  proof secrecy.true_table_adds_up(request.counts, secrecy.Guess {
    rows: counts.rows,
    width: counts.width,
  })

  if not secrecy.is_drift(drift.find(counts, cells), counts.rows, cells, counts.width) {
    panic("the search left a blank exposed")
  }

  Request { region, title, minimum, rows, columns, percent_of, .. } = request
  heading = Heading { region, title, minimum, rows, columns, percent_of }
  Publication.new(heading, cells, reasons.explain(small, further))
}

// Gives each protected count as the reasons do, which for a lone table is without a `table`.
fn with_small_counts(further: Map<Cell, Cell>) -> FurtherBlanks {
  claim every cell, protects in result {
    protects.table is none and further.get(cell) == protects.cell()
  }

  var blanks = FurtherBlanks()
  for cell, Cell { row, column } in further { blanks[cell] = SmallCount { row, column } }
  blanks
}

spec fn has_small_count(request: Request) -> Bool {
  any r in 0..=request.rows.size {
    any c in 0..=request.columns.size { 0 < true_figure(request.counts, r, c) < request.minimum }
  }
}

spec fn has_small_count_at(request: Request, cell: Cell) -> Bool {
  cell.row <= request.rows.size
    and cell.column <= request.columns.size
    and 0 < true_figure(request.counts, cell.row, cell.column) < request.minimum
}

// Two tables with the same names, the same cells blank and the same figures elsewhere are published
// alike, whatever their hidden counts, minimums and values. So a blank doesn't show its reason.
pub proof fn reasons_never_show(a: Request, b: Request) {
  require a.region == b.region, a.title == b.title, a.rows == b.rows, a.columns == b.columns
  require a.percent_of == b.percent_of
  claim if publish(a) returns first and publish(b) returns second {
    if look_alike(a, first.public, b, second.public) { first.public == second.public }
  }
}

pub spec fn look_alike(
  a: Request,
  public_a: PublicTable,
  b: Request,
  public_b: PublicTable,
) -> Bool {
  every r in 0..=a.rows.size {
    every c in 0..=a.columns.size {
      match (public_a.cells[r][c], public_b.cells[r][c]) {
        (none, none) => true
        (some(_), some(_)) => true_figure(a.counts, r, c) == true_figure(b.counts, r, c)
        else => false
      }
    }
  }
}

pub proof fn percents_change_nothing_else(request: Request) {
  claim if publish(request) returns asked
      and publish(Request { ..request, percent_of: none }) returns usual {
    differs_only_in_percents(asked, usual)
  }
}

// Other labels, another title or another name never move a blank, so a table can be translated.
pub proof fn names_move_no_blank(a: Request, b: Request) {
  require a.minimum == b.minimum, a.counts == b.counts, a.values == b.values
  require a.rows.size == b.rows.size, a.columns.size == b.columns.size
  claim if publish(a) returns first and publish(b) returns second { has_same_blanks(first, second) }
}
