// The table that an analyst sends, and what makes one valid.
import json { Json }
import ./naming { Label, Name }
import ./percent { PercentOf }
import ./refusal { Fault }

const max_labels = 1_000
pub const max_cells = 50_000

pub type Count = Int where 0 <= it <= 1_000_000_000
pub type Minimum = Int where 1 <= it <= 1_000_000_000
pub type Labels = List<Label> where 1 <= it.size <= max_labels, "must have 1 to 1000 labels"

pub data Request {
  region: Name,
  title: Name?,
  minimum: Minimum,
  rows: Labels,
  columns: Labels,
  counts: List<List<Count>>,
  values: List<List<Count>>? = none,  // What each cell is worth to readers, if not its count.
  percent_of: PercentOf? = none,
}
  where rows.size * columns.size <= max_cells,
    has_shape(counts, rows.size, columns.size),
    if values is some(given) { has_shape(given, rows.size, columns.size) }

// A table as it's sent. Its shape is checked afterward, just as a part's is.
data SentTable is Json {
  region: Name,
  title: Name?,
  minimum: Minimum,
  rows: Labels,
  columns: Labels,
  counts: List<List<Count>>,
  values: List<List<Count>>? = none,
  percent_of: PercentOf? = none,
} where rows.size * columns.size <= max_cells, "a table can have at most 50000 counts"

// Fails with a Refusal.
pub fn decode(line: [u8]) -> Request {
  // Once the library has read a table, only its shape gets it refused, and it's passed on
  // unchanged.
  claim every json.decode_strict<SentTable>(_) returned sent {
    succeeds
      == (has_shape(sent.counts, sent.rows.size, sent.columns.size)
        and has_shape(sent.values else sent.counts, sent.rows.size, sent.columns.size))
  }

  claim if succeeds {
    last json.decode_strict<SentTable>(line) returned SentTable {
      region: result.region,
      title: result.title,
      minimum: result.minimum,
      rows: result.rows,
      columns: result.columns,
      counts: result.counts,
      values: result.values,
      percent_of: result.percent_of,
    }
  }

  sent = json.decode_strict<SentTable>(line) catch e { fail refusal.for_table_error(line, e) }
  SentTable { region, title, minimum, rows, columns, counts, values, percent_of } = take sent
  if shape_fault(counts, values, rows.size, columns.size) is some(fault) {
    fail refusal.for_table_fault(fault)
  }

  Request { region, title, minimum, rows, columns, counts, values, percent_of }
}

pub fn shape_fault(
  counts: [List<Count>],
  values: List<List<Count>>?,
  height: Size,
  width: Size,
) -> Fault? {
  if not has_shape(counts, height, width) {
    Fault {
      field: "counts",
      reason: "must have a list for each row, with a number for each column",
    }
  } else if values is some(given) and not has_shape(given, height, width) {
    Fault { field: "values", reason: "must have the same shape as counts" }
  } else {
    none
  }
}

pub fn has_shape(numbers: [List<Count>], height: Size, width: Size) -> Bool {
  numbers.size == height and numbers.all(row => row.size == width)
}
