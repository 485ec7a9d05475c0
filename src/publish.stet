// Makes the table that may be published, and the reasons that go beside it.
import json { Json }
import ./grid { Cell, Grid }
import ./protect
import ./reasons { Reasons }
import ./request { Request, total_label }

// Every blank is a none, whatever its reason. The minimum is left out, since it would tell a reader
// how small some of the blanks are.
pub data PublicTable is Json {
  region: Text,
  title: Text?,
  rows: List<Text>,
  columns: List<Text>,
  cells: List<List<Int?>>,
}

pub data Publication { public: PublicTable, internal: Reasons }

pub fn publish(request: Request) -> Publication {
  counts = grid.with_totals(request.counts, request.columns.size)
  values = grid.with_totals(request.values else request.counts, request.columns.size)
  small = counts.cells().filter(cell => is_small(counts.at(cell), request.minimum))
  further = protect.further_blanks(counts, values, small)
  cells = blanked(counts, request.minimum, further)

  // The search is tested and not proved, so nothing leaves on its word alone.
  if has_lone_blank(cells, counts.width) { panic("the search left a blank alone in its line") }
  public = PublicTable {
    region: request.region,
    title: request.title,
    rows: with_total_label(request.rows),
    columns: with_total_label(request.columns),
    cells,
  }

  Publication { public, internal: reasons.explain(request, small, further) }
}

fn is_small(count: Int, minimum: Int) -> Bool { 0 < count < minimum }

fn blanked(counts: Grid, minimum: Int, further: Map<Cell, Cell>) -> List<List<Int?>> {
  List.filled_by(counts.height(), row => List.filled_by(counts.width, column => {
    cell = Cell { row, column }
    count = counts.at(cell)
    if is_small(count, minimum) or further.has(cell) { none } else { some(count) }
  }))
}

fn has_lone_blank(cells: [List<Int?>], width: Size) -> Bool {
  for column in 0..width {
    if cells.count(row => row[column] is none) == 1 { return true }
  }

  cells.any(row => row.count(cell => cell is none) == 1)
}

fn with_total_label(labels: [Text]) -> List<Text> { labels + [total_label] }
