// Words the error for a line that isn't a valid table or set.
import json
import ./naming { Name, reads_as_total }

// A client that doesn't send JSON may be speaking some other protocol, so it's disconnected.
pub data Refusal { message: Text, closes_connection: Bool = false }

// What's wrong with one field of a table or a part, which the JSON library couldn't have noticed.
pub data Fault { field: Str, reason: Str }

pub fn for_table_fault(fault: Fault) -> Refusal {
  Refusal { message: "{fault.field} {fault.reason}" }
}

pub fn for_part_fault(at: Int, name: Name, fault: Fault) -> Refusal {
  about_part("{part_path(at)}.{fault.field}", fault.reason, name)
}

// Any line that isn't a set is taken for a table, so this one may not be JSON at all.
pub fn for_table_error(line: [u8], error: json.Error) -> Refusal {
  if syntax_error(line, error) is some(syntax) {
    return Refusal { message: "{syntax}", closes_connection: true }
  }

  quoting_total(error, item_of(line, error))
}

pub fn for_set_error(line: [u8], error: json.Error) -> Refusal {
  item = item_of(line, error)
  if item is some(part) and part.field == "parts" {
    for_part_error(part, error)
  } else if error.path == "counts" or error.path == "values" {
    reason = "can't be sent beside parts, since the server adds those up"
    Refusal { message: "{json.quote(error.path)}: {reason}" }
  } else {
    quoting_total(error, item)
  }
}

// `decode_strict` stops at half a surrogate pair, and doesn't look at the rest of the line.
fn syntax_error(line: [u8], error: json.Error) -> json.Error? {
  if error.cause is :not_json { error } else { json.find_read_error<json.RawJson>(line) }
}

// The library's message, along with the label if it's about one that reads as a total's.
fn quoting_total(error: json.Error, item: Item?) -> Refusal {
  if item is some(Item { field, written, .. })
      and (field == "rows" or field == "columns")
      and name_in(written) is some(label)
      and reads_as_total(label) {
    Refusal { message: "{error} (the label is {json.quote(label)})" }
  } else {
    Refusal { message: "{error}" }
  }
}

fn for_part_error(part: Item, error: json.Error) -> Refusal {
  path = part_path(part.at)
  name = if members_called("region", part.written) is [region] { name_in(region) } else { none }

  // The library would only say that this name isn't allowed. An analyst who put it here needs to
  // hear where it goes, whatever else is wrong with the part.
  if not members_called("percent_of", part.written).is_empty() {
    return about_part("{path}.percent_of", "must go beside minimum, and serves every table", name)
  }

  // The library hides some paths, as for half a surrogate pair.
  exact_path = error.logged_path()
  about_part(
    if exact_path.starts_with(path) { exact_path } else { path[..] },
    "{error.reason}",
    name,
  )
}

fn part_path(at: Int) -> Text { "parts[{at}]" }

fn about_part(path: Str, reason: Str, name: Name?) -> Refusal {
  var message = "\"{path}\": {reason}"
  if name is some(known) { message.add(" (the part is {json.quote(known)})") }
  Refusal { message }
}

fn name_in(written: Str) -> Name? { Name.of(try json.unquote(written)) }

// The JSON that an object has under a name, once for each time that it has that name.
fn members_called(name: Str, object: Str) -> List<Str> {
  var members = json.Parts.of(object), found = List<Str>()
  while members.next_member() is some((each, written)) {
    if each == name { found.push(written) }
  }

  found
}

// An item of the list that's in one of a line's fields. `written` is its JSON, as it was sent.
data Item { field: Text, at: Int, written: Str }

// The label, part or other item that an error is in, if there is one. This goes by the error's
// offset, since a field's name can pass for a path. It only splits the line, since `json.parse`
// refuses one with a repeated name.
fn item_of(line: [u8], error: json.Error) -> Item? {
  // The error for a list that's too long has the offset of an item, but the path of the list.
  if error.cause is :not_json or not error.path.has('[') { return none }

  offset = try error.offset
  var fields = json.Parts.of((try line.utf8()).trim_prefix("\u{feff}"))
  while fields.next_member() is some((field, list)) {
    list_end = line.size - fields.bytes_left()
    if list_end <= offset { continue }

    var items = json.Parts.of(list)
    while items.next_item() is some(written) {
      end = list_end - items.bytes_left()
      if end - written.size <= offset < end { return Item { field, at: items.count - 1, written } }
    }

    break
  }

  none
}
