// The set of tables that an analyst sends, such as the towns of a county, and what makes one valid.
import json { Json }
import ./fault
import ./naming { Label, Name, as_read }
import ./percent { PercentOf }
import ./request { Count, Labels, Minimum, has_shape, max_cells }

const max_parts = 1_000

// A part is named as a label is, since a part that was really a total would give the others away.
pub data Part is Json {
  region: Label,
  counts: List<List<Count>>,
  values: List<List<Count>>? = none,
}

pub type Parts = List<Part> where 2 <= it.size <= max_parts, "must have 2 to 1000 parts"

pub type SetRequest {
  pub readonly region: Name,  // The whole's name.
  pub readonly title: Name?,
  pub readonly minimum: Minimum,
  pub readonly rows: Labels,
  pub readonly columns: Labels,
  pub readonly parts: Parts,
  pub readonly percent_of: PercentOf?,
}
  claim every part in @parts { has_shape(part.counts, @rows.size, @columns.size) }

// A set as it's sent. Its parts are checked afterward, so that an error can say which is at fault.
data Sent is Json {
  region: Name,
  title: Name?,
  minimum: Minimum,
  rows: Labels,
  columns: Labels,
  parts: Parts,
  percent_of: PercentOf? = none,
} where parts.size * rows.size * columns.size <= max_cells, "a set can have at most 50000 counts"

data AnyObject is Json { parts: json.RawJson? = none }

// Whether a line is meant as a set, even if it isn't a valid one.
pub fn has_parts(line: [u8]) -> Bool {
  sent = json.decode<AnyObject>(line) catch _ { return false }
  sent.parts is not none
}

// What to tell the analyst about a set that isn't valid.
pub data InvalidSet { message: Text }

pub fn decode(line: [u8]) -> SetRequest {
  Sent { region, title, minimum, rows, columns, parts, percent_of } = json.decode_strict<Sent>(
    line
  ) catch e {
    fail InvalidSet { message: refusal_message(line, e) }
  }

  var names = Set.of([as_read(region)])
  for at, part in parts {
    if not names.add(as_read(part.region)) {
      fail fault_in(at, part, "region", "can't be the name of another part, or of the whole")
    }

    if not has_shape(part.counts, rows.size, columns.size) {
      fail fault_in(
        at,
        part,
        "counts",
        "must have a list for each row, with a number for each column",
      )
    }

    if part.values is some(given) and not has_shape(given, rows.size, columns.size) {
      fail fault_in(at, part, "values", "must have the same shape as counts")
    }
  }

  SetRequest { region, title, minimum, rows, columns, parts, percent_of }
}

fn fault_in(at: Size, part: Part, field: Str, reason: Str) -> InvalidSet {
  InvalidSet { message: naming_part("\"parts[{at}].{field}\": {reason}", part.region) }
}

fn naming_part(message: Str, name: Str) -> Text { "{message} (the part is {json.quote(name)})" }

fn refusal_message(line: [u8], error: json.Error) -> Text {
  if fault.item_of(line, error) is some(item) and item.field == "parts" {
    part_message(item, error)
  } else if error.path == "counts" or error.path == "values" {
    "{json.quote(error.path)}: can't be sent beside parts, since the server adds those up"
  } else {
    request.refusal_message(line, error)
  }
}

// Always gives the part's position, and gives its name if it has just one.
fn part_message(part: fault.Item, error: json.Error) -> Text {
  path = "parts[{part.at}]"
  message = if not values_of(part.written, "percent_of").is_empty() {
    "\"{path}.percent_of\": must go beside minimum, and serves every table"
  } else if error.logged_path().starts_with(path) {
    "{error}"
  } else {
    "\"{path}\": {error.reason}"  // The library hides some paths, as for half a surrogate pair.
  }

  if name_of(part.written) is some(name) { naming_part(message, name) } else { message }
}

fn name_of(part: Str) -> Name? {
  [region] = values_of(part, "region") else return none
  Name.of(try json.unquote(region))
}

// The JSON that a part has for a field, once for each time that it has that field.
fn values_of(part: Str, field: Str) -> List<Str> {
  var fields = json.Parts.of(part), values = List<Str>()
  while fields.next_member() is some((name, value)) {
    if name == field { values.push(value) }
  }

  values
}
