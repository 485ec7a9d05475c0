// Finds out more about why a line was refused than the JSON library's error says.
import json

// Why a refused line isn't JSON, if it isn't. `decode_strict` stops at half a surrogate pair, and
// doesn't look at the rest of the line.
pub fn syntax_error(line: [u8], error: json.Error) -> json.Error? {
  if error.cause is :not_json { error } else { json.find_read_error<json.RawJson>(line) }
}

// An item of the list that's in one of a line's fields. `written` is its JSON, as it was sent.
pub data Item { field: Text, at: Int, written: Str }

// The label, part or other item that an error is in, if there is one. This goes by the error's
// offset, since a field's name can pass for a path. It only splits the line, since `json.parse`
// refuses one with a repeated name.
pub fn item_of(line: [u8], error: json.Error) -> Item? {
  // The error for a list that's too long has the offset of an item, but the path of the list.
  if error.cause is :not_json or not error.path.has('[') { return none }

  offset = try error.offset
  var fields = json.Parts.of((try line.utf8()).trim_prefix("\u{feff}"))
  while fields.next_member() is some((field, list)) {
    list_end = line.size - fields.bytes_left()
    if list_end <= offset { continue }

    var items = json.Parts.of(list)
    while items.next_item() is some(written) {
      end = list_end - items.bytes_left()
      if end - written.size <= offset < end { return Item { field, at: items.count - 1, written } }
    }

    break
  }

  none
}
