// The names of regions and the labels of rows and columns, and how a reader would take them.
import unicode

pub type Name = Text where 1 <= it.size <= 500, "must have 1 to 500 bytes"

// If an analyst's own totals were taken for counts, nothing would stop a reader subtracting from
// them.
pub type Label = Name
  where not reads_as_total(it), "leave out totals and subtotals, since the server adds the totals"

const total_words: List<Text> = ["total", "totals", "totaux", "subtotal", "sous-total"]

// Whether a label is a word for a total, alone or before a mark, as in "Total - Sex" but not "Total
// income".
pub fn reads_as_total(label: Str) -> Bool {
  key = as_read(label)
  total_words.any(word => {
    rest = key.strip_prefix(word) else return false
    unicode.trim(rest).chars.first() is none | some('-' | '–' | '—' | ',' | ':' | '(')
  })
}

// A name without its case, its margins or its invisible characters, such as the byte-order mark
// before a CSV file's first label.
pub fn as_read(name: Str) -> Text {
  var visible = ""
  for char in name.chars {
    if not is_invisible(char) { visible.push_char(char) }
  }

  // Unicode has a hyphen of its own, and a no-break one.
  unicode.name_key(visible).replace("\u{2010}", "-").replace("\u{2011}", "-")
}

// Unicode's own list of invisible characters leaves out the control characters, such as the NULs
// that pad an exported field, and the three that mark an annotation.
fn is_invisible(char: Char) -> Bool {
  match char {
    '\u{0}'..='\u{1f}' | '\u{7f}'..='\u{9f}' => not char.is_space()
    '\u{fff9}'..='\u{fffb}' => true
    else => unicode.is_default_ignorable(char)
  }
}
