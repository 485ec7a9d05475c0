// The table that an analyst sends, and what makes one valid.
import json { Json }
import ./fault
import ./naming { Label, Name, reads_as_total }
import ./percent { PercentOf }

const max_labels = 1_000
pub const max_cells = 50_000

pub type Count = Int where 0 <= it <= 1_000_000_000
pub type Minimum = Int where 1 <= it <= 1_000_000_000
pub type Labels = List<Label> where 1 <= it.size <= max_labels, "must have 1 to 1000 labels"

pub data Request is Json {
  region: Name,
  title: Name?,
  minimum: Minimum,
  rows: Labels,
  columns: Labels,
  counts: List<List<Count>>,
  values: List<List<Count>>? = none,  // What each cell is worth to readers, if not its count.
  percent_of: PercentOf? = none,
}
  where rows.size * columns.size <= max_cells, "a table can have at most 50000 counts",
    has_shape(counts, rows.size, columns.size),
    "counts must have a list for each row, with a number for each column",
    if values is some(given) { has_shape(given, rows.size, columns.size) },
    "values must have the same shape as counts"

pub fn has_shape(numbers: [List<Count>], height: Size, width: Size) -> Bool {
  numbers.size == height and numbers.all(row => row.size == width)
}

// What to tell the analyst about a line that couldn't be read as a Request.
pub fn refusal_message(line: [u8], error: json.Error) -> Text {
  if label_at_fault(line, error) is some(label) and reads_as_total(label) {
    "{error} (the label is {json.quote(label)})"
  } else {
    "{error}"
  }
}

fn label_at_fault(line: [u8], error: json.Error) -> Name? {
  item = try fault.item_of(line, error)
  if item.field != "rows" and item.field != "columns" { return none }
  Name.of(try json.unquote(item.written))
}
