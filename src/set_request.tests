import random
import ./drafts { Draft, elk_valley }
import ./submission
import ./samples { invisible_chars, with_char_anywhere }

fn message_for(line: Str) -> Text? {
  _ = submission.decode(line) catch e { return e.message }
  none
}

fn is_accepted(parts: Size, height: Size = 1, width: Size = 1) -> Bool {
  counts = List.filled(height, List.filled(width, Count(1)))
  message_for(drafts.set(List.filled(parts, counts)).line()) is none
}

test "a set is accepted at each limit, and refused just past it" {
  expect is_accepted(2) and not is_accepted(1)
  expect is_accepted(1000) and not is_accepted(1001)
  expect is_accepted(2, 1000, 25) and is_accepted(1000, 10, 5)
  expect not is_accepted(3, 1000, 17) and not is_accepted(21, 3, 794)
  expect not is_accepted(2, 1001) and not is_accepted(2, 1, 1001)
}

test "a part that's at fault is given by its position and its name" {
  counts = "[[20,80,30],[40,90,25]]"
  (bad, path) = each(
    ("[[20,80,30]]", "parts[1].counts"),
    ("[[20,80,30],[40,90]]", "parts[1].counts"),
    ("[[20,80,30],[40,90,1000000001]]", "parts[1].counts[1][2]"),
    (counts + `,"values":[[1,2,3]]`, "parts[1].values"),
    (counts + `,"values":[[1,2,3],[4,5,-6]]`, "parts[1].values[1][2]"),
    (counts + `,"minimum":3`, "parts[1]"),
    (counts + `,"parts":[]`, "parts[1]"),
    (counts + `,"percent_of":"row"`, "parts[1].percent_of"),
    (counts + `,"percent_of":null`, "parts[1].percent_of"),
  )
  message = message_for(elk_valley().line().replace(counts, bad)) else "accepted"
  expect message.starts_with("\"{path}\"") and message.ends_with(`(the part is "Fernie")`)
}

// Any of these is a fault, if it's added to the fields of a part or of a set.
const bad_fields: List<Text> = [
  `"counts":[[9]]`,
  `"c\u006funts":[[9]]`,
  `"values":[[-1]]`,
  `"values":[[1,2]]`,
  `"values":[[1]],"values":[[1]]`,
  `"values":` + "[".repeat(300) + "]".repeat(300),
  `"percent_of":1,"percent_of":1`,
  `"title":"\udc00"`,
  `"x\ud83d":1`,
  `"x":{"region":"],[\"}","region":2}`,
  `"parts[0]":[7]`,
  `"parts[1].counts":1`,
]

// The fields in any order, with or without spaces between them.
fn object_of(edit rng: random.Rng, take fields: List<Text>) -> Text {
  rng.shuffle(edit fields)
  space = " ".repeat(rng.below(2))
  "\{{space}" + fields.join("{space},{space}") + "{space}}"
}

// A part that's at fault, and the name that its error should give.
fn faulty_part(edit rng: random.Rng, name: Str) -> (Text, Text?) {
  (region, counts) = (`"region":` + json.quote(name), `"counts":[[9]]`)
  not_parts: List<Text> = ["7", "null", `"\ud83d"`, `["region","Elko"]`]
  not_names: List<Text> = ["7", `""`, json.quote("e".repeat(501)), `"Elko","regio\u006e":"Elko"`]
  match rng.below(8) {
    0 => (not_parts[rng.below(not_parts.size)], none)
    1 => (object_of(edit rng, [`"region":` + not_names[rng.below(not_names.size)], counts]), none)
    2 => (object_of(edit rng, [counts]), none)
    3 => (object_of(edit rng, [region]), name)
    4 => (object_of(edit rng, [`"region":"` + name + `\ud83d"`, counts]), "{name}\u{fffd}")
    else => (object_of(edit rng, [region, counts, bad_fields[rng.below(bad_fields.size)]]), name)
  }
}

test "whatever is wrong with a set, its error gives a faulty part's position and name, or neither" {
  var rng = random.new(26)
  for _ in 0..5000 {
    var parts = List<Text>(), faulty = List<(Int, Text?)>()
    for at in 0..2 + rng.below(11) {
      if rng.below(6) > 0 {
        parts.push(object_of(edit rng, ["\"region\":\"Côte {at}\"", `"counts":[[9]]`]))
      } else {
        (part, name) = faulty_part(edit rng, "Côte {at}")
        parts.push(part)
        faulty.push((at, name))
      }
    }

    spelling = if rng.below(4) == 0 { `"p\u0061rts"` } else { `"parts"` }
    var fields: List<Text> = [`"region":"Elk","minimum":5`, `"rows":["a"]`, `"columns":["b"]`]
    fields.push("{spelling}:[" + parts.join(", ") + "]")
    has_own_fault = faulty.is_empty() or rng.below(4) == 0
    if has_own_fault { fields.push(bad_fields[rng.below(bad_fields.size)]) }

    line = "\u{feff}".repeat(rng.below(2)) + object_of(edit rng, fields)
    message = message_for(line) else panic("accepted")
    if has_own_fault and not message.contains("parts[") and not message.contains("the part is") {
      continue
    }

    given = message.cut_text(" (the part is ").1.map(rest => rest.trim_suffix(")"))
    expect faulty.any(((at, name)) => {
      message.starts_with("\"parts[{at}]") and given == name.map(each => json.quote(each))
    })
  }
}

test "a set with too many parts doesn't blame one of them" {
  expect message_for(drafts.set(List.filled(1001, [[1]])).line())
    == `"parts": must have 2 to 1000 parts`
}

test "a part can't have another's name, the whole's or a total's, however it's typed" {
  name = each("Elkford", "Elk Valley", "Total - Elk Valley", "ELKFORD ", "\u{feff}Elk Valley", "")
  expect message_for(elk_valley().line().replace("Fernie", name)) is some(message)
    and message.starts_with(`"parts[1].region"`)
}

fn refuses_second_name(first: Str, second: Str, whole: Str) -> Bool {
  parts = [drafts.part(first, drafts.elkford), drafts.part(second, drafts.fernie)]
  line = Draft { ..elk_valley(), region: whole, parts }.line()
  message_for(line) is some(message) and message.starts_with(`"parts[1].region"`)
}

test "no invisible character gets a part another's name, the whole's or a total's" {
  for char in invisible_chars() {
    for total in with_char_anywhere("Total", char) {
      expect refuses_second_name("Elko", total, "County")
    }

    for elko in with_char_anywhere("Elko", char) {
      expect refuses_second_name("Elko", elko, "County")
      expect refuses_second_name(elko, "Elko", "County")
      expect refuses_second_name("Hosmer", elko, "Elko")
      expect refuses_second_name("Hosmer", "Elko", elko)
      expect not refuses_second_name("Hosmer", elko, "County")
    }
  }
}

test "names that only resemble each other are accepted, and the whole may be called a total" {
  expect message_for(elk_valley().line().replace("Fernie", each("Elkford East", "Élkford"))) is none
  expect message_for(elk_valley().line().replace("Elk Valley", "Total - Elk Valley")) is none
}

test "a set has no counts or values of its own" {
  field = each("counts", "values")
  expect message_for(
    elk_valley().line().replace(`"parts"`, "\"{field}\":[[1,2,3],[4,5,6]],\"parts\"")
  ) == "\"{field}\": can't be sent beside parts, since the server adds those up"
}

test "a set's label that reads as a total's is quoted" {
  expect message_for(elk_valley().line().replace("Drive", "Totaux")) is some(message)
    and message.ends_with(`(the label is "Totaux")`)
}
