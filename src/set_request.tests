import ./samples { elk_valley, invisible_chars, with_char_anywhere }

fn refusal(line: Str) -> Text? {
  _ = decode(line) catch e { return e.message }
  none
}

fn is_accepted(parts: Size, height: Size = 1, width: Size = 1) -> Bool {
  counts = List.filled(height, List.filled(width, Count(1)))
  refusal(samples.set_line(List.filled(parts, counts))) is none
}

test "a set is accepted at each limit, and refused just past it" {
  expect is_accepted(2) and not is_accepted(1)
  expect is_accepted(1000) and not is_accepted(1001)
  expect is_accepted(2, 1000, 25) and is_accepted(1000, 10, 5)
  expect not is_accepted(3, 1000, 17) and not is_accepted(21, 3, 794)
  expect not is_accepted(2, 1001) and not is_accepted(2, 1, 1001)
}

test "a part that's at fault is given by its position and its name" {
  counts = "[[20,80,30],[40,90,25]]"
  (bad, path) = each(
    ("[[20,80,30]]", "parts[1].counts"),
    ("[[20,80,30],[40,90]]", "parts[1].counts"),
    ("[[20,80,30],[40,90,1000000001]]", "parts[1].counts[1][2]"),
    (counts + `,"values":[[1,2,3]]`, "parts[1].values"),
    (counts + `,"values":[[1,2,3],[4,5,-6]]`, "parts[1].values[1][2]"),
    (counts + `,"minimum":3`, "parts[1]"),
    (counts + `,"parts":[]`, "parts[1]"),
    (counts + `,"percent_of":"row"`, "parts[1].percent_of"),
    (counts + `,"percent_of":null`, "parts[1].percent_of"),
  )
  message = refusal(elk_valley.replace(counts, bad)) else "accepted"
  expect message.starts_with("\"{path}\"") and message.ends_with(`(the part is "Fernie")`)
}

test "a part can't have another's name, the whole's or a total's, however it's typed" {
  name = each("Elkford", "Elk Valley", "Total - Elk Valley", "ELKFORD ", "\u{feff}Elk Valley", "")
  expect refusal(elk_valley.replace("Fernie", name)) is some(message)
    and message.starts_with(`"parts[1].region"`)
}

fn refuses_second_name(first: Str, second: Str, whole: Str) -> Bool {
  line = elk_valley
    .replace(`"Elkford"`, json.quote(first))
    .replace(`"Fernie"`, json.quote(second))
    .replace(`"Elk Valley"`, json.quote(whole))
  refusal(line) is some(message) and message.starts_with(`"parts[1].region"`)
}

test "no invisible character gets a part another's name, the whole's or a total's" {
  for char in invisible_chars() {
    for total in with_char_anywhere("Total", char) {
      expect refuses_second_name("Elko", total, "County")
    }

    for elko in with_char_anywhere("Elko", char) {
      expect refuses_second_name("Elko", elko, "County")
      expect refuses_second_name(elko, "Elko", "County")
      expect refuses_second_name("Hosmer", elko, "Elko")
      expect refuses_second_name("Hosmer", "Elko", elko)
      expect not refuses_second_name("Hosmer", elko, "County")
    }
  }
}

test "names that only resemble each other are accepted, and the whole may be called a total" {
  expect refusal(elk_valley.replace("Fernie", each("Elkford East", "Élkford"))) is none
  expect refusal(elk_valley.replace("Elk Valley", "Total - Elk Valley")) is none
}

test "a set has no counts or values of its own" {
  field = each("counts", "values")
  expect refusal(elk_valley.replace(`"parts"`, "\"{field}\":[[1,2,3],[4,5,6]],\"parts\""))
    == "\"{field}\": can't be sent beside parts, since the server adds those up"
}

test "a set's label that reads as a total's is quoted" {
  expect refusal(elk_valley.replace("Drive", "Totaux")) is some(message)
    and message.ends_with(`(the label is "Totaux")`)
}

test "only an object with a field called parts is taken for a set" {
  expect has_parts(elk_valley) and has_parts(`{"parts":null}`)
  expect has_parts(`{"parts":[{"region":"Elkford","region":"Fernie"}]}`)
  expect not has_parts(each(`{"region":"parts"}`, `["parts"]`, `{"parts":[`))
}
