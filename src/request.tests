import random
import ./drafts { Draft }
import ./samples { chars_that_are, invisible_chars, with_char_anywhere }

// Whether a table is accepted, if it has this name in every place that takes one.
fn is_accepted(
  height: Size = 1,
  width: Size = 1,
  name: Str = "a",
  minimum: Int = 5,
  count: Int = 7,
) -> Bool {
  draft = Draft {
    ..drafts.table(List.filled(height, List.filled(width, Count(7))), name),
    title: name,
    minimum,
    rows: List.filled(height, copy name),
    columns: List.filled(width, copy name),
  }

  line = draft.line().replace("[7]", "[{count}]")
  _ = decode(line) catch _ { return false }
  true
}

test "a table is accepted at each limit, and refused just past it" {
  expect is_accepted(height: 1000) and not is_accepted(height: 1001)
  expect is_accepted(width: 1000) and not is_accepted(width: 1001)
  expect is_accepted(height: 200, width: 250) and not is_accepted(height: 63, width: 794)
  expect is_accepted(name: "é".repeat(250)) and not is_accepted(name: "é".repeat(250) + "e")
  expect is_accepted(minimum: 1) and not is_accepted(minimum: 0)
  expect is_accepted(minimum: 1_000_000_000) and not is_accepted(minimum: 1_000_000_001)
  expect is_accepted(count: 0) and not is_accepted(count: -1)
  expect is_accepted(count: 1_000_000_000) and not is_accepted(count: 1_000_000_001)
}

// These are a byte-order mark, a soft hyphen, a zero-width space, a direction mark and a joiner.
const invisible: List<Text> = ["", "", "\u{feff}", "\u{ad}", "\u{200b}", "\u{200e}", "\u{2060}"]

test "a label that reads as Total is refused however it's typed, and one that doesn't is accepted" {
  margins = invisible + [" ", "\t", "\u{a0}", "\u{202f}"]
  var rng = random.new(10)
  for _ in 0..500 {
    var label = ""
    for _ in 0..2 { label.add(margins[rng.below(margins.size)]) }
    for letter in ["t", "o", "t", "a", "l"] {
      label.add(if rng.below(2) == 0 { letter } else { letter.upper_ascii() })
      label.add(invisible[rng.below(invisible.size)])
    }

    for _ in 0..2 { label.add(margins[rng.below(margins.size)]) }
    expect not is_accepted(name: label)
    expect is_accepted(name: label + "ly blind") and is_accepted(name: "Tee" + label)
  }
}

test "a label is refused just when it begins with a word for a total, and then ends or has a mark" {
  totals: List<Text> = ["Total", "Totals", "Totaux", "Subtotal", "Sous-total", "Sous\u{2011}total"]
  other_words: List<Text> = ["Tota", "Totally", "Subtotals", "Sous total", "Grand total", "(Total"]
  marks: List<Text> = ["-", "\u{2010}", "\u{2011}", "–", "—", ",", ":", "("]
  other_marks: List<Text> = ["income", "é", "2", ".", ";", "/", ")", "["]
  spaces: List<Text> = ["", " ", "\u{a0}", " \u{202f} "]
  var rng = random.new(13)
  for word in totals + other_words {
    for space in spaces {
      expect is_accepted(name: retyped(edit rng, space + word + space)) != totals.has(word)
      for mark in marks + other_marks {
        for rest in ["", " Sex", "15+, total"] {
          label = retyped(edit rng, "{space}{word}{space}{mark}{rest}")
          expect is_accepted(name: label) != (totals.has(word) and marks.has(mark))
        }
      }
    }
  }
}

// The label in a mix of cases, with some invisible characters.
fn retyped(edit rng: random.Rng, label: Str) -> Text {
  var typed = copy invisible[rng.below(invisible.size)]
  for char in label.chars {
    typed.add(if rng.below(2) == 0 { "{char}".lower_ascii() } else { "{char}".upper_ascii() })
    typed.add(invisible[rng.below(invisible.size)])
  }

  typed
}

test "no invisible character changes whether a label is refused, wherever it stands" {
  (label, is_total) = each(("Totaux", true), ("Sous-total : 15", true), ("Total pay", false))
  for char in invisible_chars() {
    for typed in with_char_anywhere(label, char) {
      expect (typed, is_accepted(name: typed)) == (typed, not is_total)
    }
  }
}

test "every other character counts in a label, and only white space counts as a space" {
  unseen = Set.of(invisible_chars())
  spaces = Set.of(chars_that_are("White_Space"))
  for char in chars_that_are("Any") {
    if unseen.has(char) { continue }
    expect Label.of("To{char}tal") is not none
    expect (Label.of("{char}Total") is none) == spaces.has(char)
  }
}

test "a total's label is quoted, however the line is spelled and whatever else is wrong after it" {
  field = each("rows", "columns", `r\u006fws`)
  rest = each("", `,"minimum":5,"minimum":5`, `,"rows":["b","Totals"]`, `,"x\ud83d":1`)
  line = each("", "\u{feff}") + "\{ \"{field}\" : [ \"é\" , \"Totaux\" ] {rest}}"
  _ = decode(line) catch e {
    expect e.message.ends_with(`(the label is "Totaux")`)
    return
  }

  panic("accepted")
}
