// The set of tables that an analyst sends, such as the towns of a county, and what makes one valid.
import json { Json }
import ./naming { Label, Name, as_read }
import ./percent { PercentOf }
import ./refusal { Fault }
import ./request { Count, Labels, Minimum, has_shape, max_cells, shape_fault }

const max_parts = 1_000

// A part is named as a label is, since a part that was really a total would give the others away.
pub data Part is Json {
  region: Label,
  counts: List<List<Count>>,
  values: List<List<Count>>? = none,
}

pub type Parts = List<Part> where 2 <= it.size <= max_parts, "must have 2 to 1000 parts"

pub type SetRequest {
  pub readonly region: Name,  // The whole's name.
  pub readonly title: Name?,
  pub readonly minimum: Minimum,
  pub readonly rows: Labels,
  pub readonly columns: Labels,
  pub readonly parts: Parts,
  pub readonly percent_of: PercentOf?,
}
  claim every part in @parts { has_shape(part.counts, @rows.size, @columns.size) }

// A set as it's sent. Its parts are checked afterward, so that an error can say which is at fault.
data SentSet is Json {
  region: Name,
  title: Name?,
  minimum: Minimum,
  rows: Labels,
  columns: Labels,
  parts: Parts,
  percent_of: PercentOf? = none,
} where parts.size * rows.size * columns.size <= max_cells, "a set can have at most 50000 counts"

// Fails with a Refusal. The line has to be JSON.
pub fn decode(line: [u8]) -> SetRequest {
  sent = json.decode_strict<SentSet>(line) catch e { fail refusal.for_set_error(line, e) }
  SentSet { region, title, minimum, rows, columns, parts, percent_of } = take sent
  var names = Set.of([as_read(region)])
  for at, part in parts {
    if not names.add(as_read(part.region)) {
      repeat = Fault {
        field: "region",
        reason: "can't be the name of another part, or of the whole",
      }

      fail refusal.for_part_fault(at, part.region, repeat)
    }

    if shape_fault(part.counts, part.values, rows.size, columns.size) is some(fault) {
      fail refusal.for_part_fault(at, part.region, fault)
    }
  }

  SetRequest { region, title, minimum, rows, columns, parts, percent_of }
}
