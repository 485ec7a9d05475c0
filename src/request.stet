// The table that an analyst sends, and what makes one valid.
import json { Json }
import unicode
import ./fault
import ./percent { PercentOf }

const max_labels = 1_000
pub const max_cells = 50_000

pub type Count = Int where 0 <= it <= 1_000_000_000
pub type Minimum = Int where 1 <= it <= 1_000_000_000
pub type Name = Text where 1 <= it.size <= 500, "must have 1 to 500 bytes"

// If an analyst's own totals were taken for counts, nothing would stop a reader subtracting from
// them.
pub type Label = Name
  where not reads_as_total(it), "leave out totals and subtotals, since the server adds the totals"

const total_words: List<Text> = ["total", "totals", "totaux", "subtotal", "sous-total"]

// Whether a label is a word for a total, alone or before a mark, as in "Total - Sex" but not "Total
// income".
fn reads_as_total(label: Str) -> Bool {
  key = as_read(label)
  total_words.any(word => {
    rest = key.strip_prefix(word) else return false
    unicode.trim(rest).chars.first() is none | some('-' | '–' | '—' | ',' | ':' | '(')
  })
}

// A name without its case, its margins or its invisible characters, such as the byte-order mark
// before a CSV file's first label.
pub fn as_read(name: Str) -> Text {
  var visible = ""
  for char in name.chars {
    if not is_invisible(char) { visible.push_char(char) }
  }

  // Unicode has a hyphen of its own, and a no-break one.
  unicode.name_key(visible).replace("\u{2010}", "-").replace("\u{2011}", "-")
}

// Unicode's own list of invisible characters leaves out the control characters, such as the NULs
// that pad an exported field, and the three that mark an annotation.
fn is_invisible(char: Char) -> Bool {
  match char {
    '\u{0}'..='\u{1f}' | '\u{7f}'..='\u{9f}' => not char.is_space()
    '\u{fff9}'..='\u{fffb}' => true
    else => unicode.is_default_ignorable(char)
  }
}

pub type Labels = List<Label> where 1 <= it.size <= max_labels, "must have 1 to 1000 labels"

pub data Request is Json {
  region: Name,
  title: Name?,
  minimum: Minimum,
  rows: Labels,
  columns: Labels,
  counts: List<List<Count>>,
  values: List<List<Count>>? = none,  // What each cell is worth to readers, if not its count.
  percent_of: PercentOf? = none,
}
  where rows.size * columns.size <= max_cells, "a table can have at most 50000 counts",
    has_shape(counts, rows.size, columns.size),
    "counts must have a list for each row, with a number for each column",
    if values is some(given) { has_shape(given, rows.size, columns.size) },
    "values must have the same shape as counts"

pub fn has_shape(numbers: [List<Count>], height: Size, width: Size) -> Bool {
  numbers.size == height and numbers.all(row => row.size == width)
}

// What to tell the analyst about a line that couldn't be read as a Request.
pub fn refusal_message(line: [u8], error: json.Error) -> Text {
  if label_at_fault(line, error) is some(label) and reads_as_total(label) {
    "{error} (the label is {json.quote(label)})"
  } else {
    "{error}"
  }
}

fn label_at_fault(line: [u8], error: json.Error) -> Name? {
  item = try fault.item_of(line, error)
  if item.field != "rows" and item.field != "columns" { return none }
  Name.of(try json.unquote(item.written))
}
