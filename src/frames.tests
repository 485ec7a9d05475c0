// The frames that answer a valid table or set, as an analyst gets them.
import json
import server/scenarios
import ./analyst { send, unblanked, with_server }
import ./drafts { Draft, after_elkford, commuters, elk_valley, elkford, part, raw }
import ./request { Count }

const commuter_cells = "[[x,x,52],[x,x,68],[10,110,120]]"

// Whether a public frame ends with these cells, where x is a null.
fn has_cells(frame: Str, cells: Str) -> Bool {
  frame.ends_with(`"cells":` + cells.replace("x", "null") + "}")
}

// The two frames for a table with the labels of `elk_valley`, and the title "Commuters".
fn valley_frames(region: Str, cells: Str, blanks: [Text]) -> List<Text> {
  names = `"region":"` + region + `","title":"Commuters",`
  labels = `"rows":["Walk","Drive","Total"],"columns":["15-24","25-64","65+","Total"],`
  [
    `{"frame":"public",` + names + labels + `"cells":` + cells + "}",
    `{"frame":"internal",` + names + `"minimum":5,"blanks":[` + blanks.join(",") + "]}",
  ]
}

// The public frame with these percentages at its end, where x is a null.
fn with_percents(frame: Str, percents: Str) -> Text {
  frame.trim_suffix("}") + `,"percents":` + percents.replace("x", "null") + "}"
}

test "a table comes back ready to publish, and its reasons follow in a frame of their own"
    with scenarios {
  sent = `{"region":"Rivière-Élan","title":"Commuters","minimum":5,"rows":["Walk","Drive"],`
    + `"columns":["15-24","25-64","65+"],"counts":[[2,50,9],[8,60,7]]}`
  public = `{"frame":"public","region":"Rivière-Élan","title":"Commuters",`
    + `"rows":["Walk","Drive","Total"],"columns":["15-24","25-64","65+","Total"],`
    + `"cells":[[null,50,null,61],[null,60,null,75],[10,110,16,136]]}`
  internal = `{"frame":"internal","region":"Rivière-Élan","title":"Commuters","minimum":5,`
    + `"blanks":[{"reason":"small","row":0,"column":0},`
    + `{"reason":"protective","row":0,"column":2,"protects":{"row":0,"column":0}},`
    + `{"reason":"protective","row":1,"column":0,"protects":{"row":0,"column":0}},`
    + `{"reason":"protective","row":1,"column":2,"protects":{"row":0,"column":0}}]}`
  with_server(() => { expect send(sent + "\r\n") == [public, internal] })
}

test "a set gets two frames for each part and then for the whole, and the stream goes on"
    with scenarios {
  square = [(0, 0), (0, 2), (1, 0), (1, 2)].map(((row, column)) => {
    `{"reason":"protective",`
      + "\"row\":{row},\"column\":{column},"
      + `"protects":{"table":0,"row":0,"column":0}}`
  })

  small: List<Text> = [`{"reason":"small","row":0,"column":0}`]
  expected = valley_frames(
    "Elkford",
    "[[null,50,null,61],[null,60,null,75],[10,110,16,136]]",
    small + square[1..],
  )
    + valley_frames("Fernie", "[[null,80,null,130],[null,90,null,155],[60,170,55,285]]", square)
    + valley_frames("Elk Valley", "[[22,130,39,191],[48,150,32,230],[70,280,71,421]]", [])
  sent = Draft { ..elk_valley(), title: "Commuters" }.line() + drafts.table([[8]]).line()
  with_server(() => { expect send(sent) == expected + unblanked(8) })
}

test "a byte-order mark, or a title and values that are null, changes neither frame"
    with scenarios {
  line = commuters().line()
  with_nulls = line.replace(`"minimum"`, `"title":null,"values":null,"minimum"`)
  with_server(() => {
    frames = send(line)
    expect frames.size == 2 and has_cells(frames[0], commuter_cells)
    expect send("\u{feff}{line}") == frames and send(with_nulls) == frames
  })
}

test "a repeated label, or a total's that isn't noticed, gets the same cells" with scenarios {
  (usual, label) = each(("Drive", "Walk"), ("Women", "Total*"), ("Women", "Total\u{2800}"))
  line = commuters().line().replace(usual, label)
  with_server(() => { expect has_cells(send(line)[0], commuter_cells) })
}

test "a part may have the whole's name with another kind of space inside" with scenarios {
  draft = after_elkford([part(each("Elk\u{a0}Valley", "Elk\tValley"), [[9]])])
  with_server(() => {
    frames = send(draft.line())
    expect has_cells(frames[0], "[[x,x],[x,x]]") and has_cells(frames[2], "[[x,x],[x,x]]")
    expect frames[4..] == unblanked(11, "Elk Valley")
  })
}

test "tables whose blanks have opposite reasons get the same public frame" with scenarios {
  opposite = Draft { ..drafts.table([[8, 2], [2, 8]]), minimum: 3, values: [[1, 2], [3, 4]] }
  with_server(() => {
    first = send(drafts.table([[2, 8], [8, 2]]).line())
    second = send(opposite.line())
    expect has_cells(first[0], "[[x,x,10],[x,x,10],[10,10,20]]")
    expect first[0] == second[0] and first[1] != second[1]
  })
}

test "each table has its own minimum" with scenarios {
  table = drafts.table([[7]])
  with_server(() => {
    frames = send(Draft { ..table, minimum: 8 }.line() + table.line())
    expect has_cells(frames[0], "[[x,x],[x,x]]") and frames[2..] == unblanked(7)
  })
}

test "a label that doesn't read as a total's comes back as it was sent" with scenarios {
  label = each(
    `"Total income under $10,000"`,
    `"Totally dependent"`,
    `"Hip replacement, total"`,
    `"All ages"`,
    `"Men\u0000"`,
    `"Totally\u001a"`,
    `"Total\u0000 income"`,
    `"To\ttal"`,
  )
  usual = each(`"row 0"`, `"column 0"`)
  with_server(() => {
    expect send(drafts.table([[7]]).line().replace(usual, label))
      == unblanked(7).map(frame => frame.replace(usual, label))
  })
}

test "a part's name comes back as it was sent, even with a control character" with scenarios {
  name = "Hosmer\u{0}"
  draft = after_elkford([part("Fernie", [[9]]), part("Sparwood", [[30]]), part(name, [[41]])])
  with_server(() => {
    frames = send(draft.line())
    expect has_cells(frames[0], "[[x,x],[x,x]]") and has_cells(frames[2], "[[x,x],[x,x]]")
    expect frames[4..]
      == unblanked(30, "Sparwood") + unblanked(41, name) + unblanked(82, "Elk Valley")
  })
}

test "percentages come after a table's cells, and change nothing else" with scenarios {
  cases: List<(List<List<Count>>, Text, Text)> = [
    (elkford, "row", "[[x,82.0,x,100.0],[x,80.0,x,100.0],[7.4,80.9,11.8,100.0]]"),
    (elkford, "column", "[[x,45.5,x,44.9],[x,54.5,x,55.1],[100.0,100.0,100.0,100.0]]"),
    (
      [[23, 57], [0, 0], [0, 20]],
      "row",
      "[[28.8,71.3,100.0],[x,x,x],[0.0,100.0,100.0],[23.0,77.0,100.0]]",
    ),
    ([[2, 0], [30, 20]], "row", "[[x,0.0,x],[x,x,x],[61.5,38.5,100.0]]"),
    ([[5, 1_000_000_000]], "row", "[[0.0,100.0,100.0],[0.0,100.0,100.0]]"),
    ([[0]], "column", "[[x,x],[x,x]]"),
  ]
  with_server(() => {
    for (counts, percent_of, percents) in cases {
      table = drafts.table(counts)
      usual = send(table.line())
      expect send(Draft { ..table, percent_of: json.encode_raw(percent_of) }.line())
        == [with_percents(usual[0], percents), usual[1]]
    }

    // That 20 has no percentage, though it's published.
    expect has_cells(
      send(drafts.table([[2, 0], [30, 20]]).line())[0],
      "[[x,0,x],[x,20,x],[32,20,52]]",
    )
  })
}

test "each table of a set gets percentages of its own totals, and nothing else changes"
    with scenarios {
  percents = [
    "[[x,82.0,x,100.0],[x,80.0,x,100.0],[7.4,80.9,11.8,100.0]]",
    "[[x,61.5,x,100.0],[x,58.1,x,100.0],[21.1,59.6,19.3,100.0]]",
    "[[11.5,68.1,20.4,100.0],[20.9,65.2,13.9,100.0],[16.6,66.5,16.9,100.0]]",
  ]
  with_server(() => {
    var expected = send(elk_valley().line())
    for t, each in percents { expected[2 * t] = with_percents(expected[2 * t], each) }
    expect send(Draft { ..elk_valley(), percent_of: raw(`"row"`) }.line()) == expected
  })
}

test "a percent_of that's null is the same as none" with scenarios {
  draft = each(drafts.table(elkford), elk_valley())
  line = Draft { ..draft, percent_of: raw("null") }.line()
  expect line.contains(`"percent_of":null`)
  with_server(() => { expect send(line) == send(draft.line()) })
}
