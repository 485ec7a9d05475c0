// Writes the lines that tests send. A test changes a draft's fields to get the line that it needs,
// or replaces some of the line's text to damage it.
import json { Json, RawJson }
import ./request { Count }

// A table or a set, which needn't be valid.
pub data Draft is Json {
  region: Text,
  title: Text? = none,
  minimum: Int = 5,
  percent_of: RawJson? = none,
  rows: List<Text>,
  columns: List<Text>,
  counts: List<List<Count>>? = none,
  values: List<List<Count>>? = none,
  parts: List<RawJson>? = none,
}

pub fn Draft.line(self) -> Text { "{json.encode(self)}\n" }

pub fn table(counts: [List<Count>], region: Str = "Elk") -> Draft {
  Draft { ..shaped_like(counts, region), counts: copy counts }
}

// Each part has the values at its position, if there are any.
pub fn set(counts: [List<List<Count>>], values: [List<List<Count>>?] = []) -> Draft {
  parts = List.filled_by(counts.size, at => part("Town {at}", counts[at], values.get(at) else none))
  Draft { ..shaped_like(counts[0], "County"), parts }
}

fn shaped_like(counts: [List<Count>], region: Str) -> Draft {
  Draft {
    region,
    rows: List.filled_by(counts.size, at => "row {at}"),
    columns: List.filled_by(counts[0].size, at => "column {at}"),
  }
}

data Part is Json { region: Text, counts: List<List<Count>>, values: List<List<Count>>? }

pub fn part(region: Str, counts: [List<Count>], values: List<List<Count>>? = none) -> RawJson {
  json.encode_raw(Part { region, counts, values })
}

// JSON that's sent just as it's written here.
pub fn raw(text: Str) -> RawJson { RawJson.read_json(text) else panic("that isn't JSON") }

// A set of 1 by 1 tables, in which these parts follow Elkford and its count of 2.
pub fn after_elkford(parts: [RawJson]) -> Draft {
  Draft { ..shaped_like([[2]], "Elk Valley"), parts: [part("Elkford", [[2]])] + parts }
}

// A table with one small count.
pub fn commuters() -> Draft {
  Draft { ..table([[2, 50], [8, 60]]), rows: ["Walk", "Drive"], columns: ["Men", "Women"] }
}

pub const elkford: List<List<Count>> = [[2, 50, 9], [8, 60, 7]]
pub const fernie: List<List<Count>> = [[20, 80, 30], [40, 90, 25]]

// The set in README.md.
pub fn elk_valley() -> Draft {
  Draft {
    region: "Elk Valley",
    rows: ["Walk", "Drive"],
    columns: ["15-24", "25-64", "65+"],
    parts: [part("Elkford", elkford), part("Fernie", fernie)],
  }
}
