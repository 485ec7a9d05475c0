// Makes the table that may be published.
import json { Json }
import ./grid
import ./request { Request, total_label }

// Every blank is a none, whatever its reason. The minimum is left out, since it would tell a reader
// how small some of the blanks are.
pub data PublicTable is Json {
  region: Text,
  title: Text?,
  rows: List<Text>,
  columns: List<Text>,
  cells: List<List<Int?>>,
}

pub fn publish(request: Request) -> PublicTable {
  counts = grid.with_totals(request.counts, request.columns.size)
  PublicTable {
    region: request.region,
    title: request.title,
    rows: with_total_label(request.rows),
    columns: with_total_label(request.columns),
    cells: counts.rows.map(row => row.map(count => shown(count, request.minimum))),
  }
}

fn shown(count: Int, minimum: Int) -> Int? {
  if 0 < count < minimum { none } else { count }
}

fn with_total_label(labels: [Text]) -> List<Text> { labels + [total_label] }
