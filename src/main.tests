// These tests run the real main on a simulated network and clock.
import json
import tasks
import server/scenarios { checkpoint, send_sigterm, wait, write_bytes }
import ./samples { elk_valley }

fn with_server(scenario: fn()) {
  scenarios.run(main, settings: ["--listen", "127.0.0.1:8090"], scenario)
}

// Sends text on the named connection, which stays open, and returns the frames that come back.
fn send(connection: Str, text: Str) -> List<Text> {
  write_bytes(connection, text, 1s).bytes().utf8_lossy().lines().map(line => copy line)
}

// The line for a table of one count, with a minimum of 5.
fn one_count(region: Str, count: Int) -> Text {
  `{"region":"` + region + `","minimum":5,"rows":["a"],"columns":["b"],"counts":[[` + "{count}]]}\n"
}

// The frames that answer `one_count`, if the count isn't small.
fn unblanked(region: Str, count: Int) -> List<Text> {
  [
    `{"frame":"public","region":"`
      + region
      + `","rows":["a","Total"],"columns":["b","Total"],`
      + `"cells":`
      + "[[{count},{count}],[{count},{count}]]}",
    `{"frame":"internal","region":"` + region + `","minimum":5,"blanks":[]}`,
  ]
}

test "a table comes back ready to publish, and its reasons follow in a frame of their own"
    with scenarios {
  sent = `{"region":"Rivière-Élan","title":"Commuters","minimum":5,"rows":["Walk","Drive"],`
    + `"columns":["15-24","25-64","65+"],"counts":[[2,50,9],[8,60,7]]}`
  public = `{"frame":"public","region":"Rivière-Élan","title":"Commuters",`
    + `"rows":["Walk","Drive","Total"],"columns":["15-24","25-64","65+","Total"],`
    + `"cells":[[null,50,null,61],[null,60,null,75],[10,110,16,136]]}`
  internal = `{"frame":"internal","region":"Rivière-Élan","title":"Commuters","minimum":5,`
    + `"blanks":[{"reason":"small","row":0,"column":0},`
    + `{"reason":"protective","row":0,"column":2,"protects":{"row":0,"column":0}},`
    + `{"reason":"protective","row":1,"column":0,"protects":{"row":0,"column":0}},`
    + `{"reason":"protective","row":1,"column":2,"protects":{"row":0,"column":0}}]}`
  with_server(() => { expect send("a", sent + "\r\n") == [public, internal] })
}

test "tables whose blanks have opposite reasons get the same public frame" with scenarios {
  names = `{"region":"Elk","rows":["a","b"],"columns":["c","d"],`
  with_server(() => {
    first = send("a", names + `"minimum":5,"counts":[[2,8],[8,2]]}` + "\n")
    second = send("a", names + `"minimum":3,"counts":[[8,2],[2,8]],"values":[[1,2],[3,4]]}` + "\n")
    expect first[0].ends_with(`"cells":[[null,null,10],[null,null,10],[10,10,20]]}`)
    expect first[0] == second[0] and first[1] != second[1]
  })
}

test "tables come back in order, however the stream is split" with scenarios {
  stream = one_count("Elk", 9) + one_count("Fox", 5) + one_count("Owl", 0)
  cut = each(0, 30, 100)
  with_server(() => {
    expect send("a", stream[..cut]) + send("a", stream[cut..])
      == unblanked("Elk", 9) + unblanked("Fox", 5) + unblanked("Owl", 0)
  })
}

test "each table has its own minimum" with scenarios {
  with_server(() => {
    frames = send("a", one_count("Elk", 7).replace(":5", ":8") + one_count("Fox", 7))
    expect frames[0].ends_with(`"cells":[[null,null],[null,null]]}`)
    expect frames[2..] == unblanked("Fox", 7)
  })
}

test "a label that doesn't begin as a total's does is accepted" with scenarios {
  label =
    each("Total income under $10,000", "Totally dependent", "Hip replacement, total", "All ages")
  usual = each(`"a"`, `"b"`)
  with_server(() => {
    expect send("a", one_count("Elk", 7).replace(usual, "\"{label}\""))
      == unblanked("Elk", 7).map(frame => frame.replace(usual, "\"{label}\""))
  })
}

test "any other label with a control character comes back as it was sent" with scenarios {
  label = each(`"Men\u0000"`, `"Totally\u001a"`, `"Total\u0000 income"`, `"To\ttal"`)
  usual = each(`"a"`, `"b"`)
  with_server(() => {
    expect send("a", one_count("Elk", 7).replace(usual, label))
      == unblanked("Elk", 7).map(frame => frame.replace(usual, label))
  })
}

// The two frames for a table of `elk_valley`.
fn frames_of(region: Str, cells: Str, blanks: [Text]) -> List<Text> {
  names = `"region":"` + region + `","title":"Commuters",`
  labels = `"rows":["Walk","Drive","Total"],"columns":["15-24","25-64","65+","Total"],`
  [
    `{"frame":"public",` + names + labels + `"cells":` + cells + "}",
    `{"frame":"internal",` + names + `"minimum":5,"blanks":[` + blanks.join(",") + "]}",
  ]
}

test "a set gets two frames for each part and then for the whole, and the stream goes on"
    with scenarios {
  square = [(0, 0), (0, 2), (1, 0), (1, 2)].map(((row, column)) => {
    `{"reason":"protective",`
      + "\"row\":{row},\"column\":{column},"
      + `"protects":{"table":0,"row":0,"column":0}}`
  })

  small: List<Text> = [`{"reason":"small","row":0,"column":0}`]
  expected = frames_of(
    "Elkford",
    "[[null,50,null,61],[null,60,null,75],[10,110,16,136]]",
    small + square[1..],
  )
    + frames_of("Fernie", "[[null,80,null,130],[null,90,null,155],[60,170,55,285]]", square)
    + frames_of("Elk Valley", "[[22,130,39,191],[48,150,32,230],[70,280,71,421]]", [])
  sent = elk_valley.replace(`"minimum"`, `"title":"Commuters","minimum"`)
  with_server(() => {
    expect send("a", sent + "\n" + one_count("Fox", 8)) == expected + unblanked("Fox", 8)
  })
}

// The line for a set of 1 by 1 tables, in which Elkford comes before these parts.
fn after_elkford(parts: Str) -> Text {
  `{"region":"Elk Valley","minimum":5,"rows":["a"],"columns":["b"],`
    + `"parts":[{"region":"Elkford","counts":[[2]]},`
    + parts
    + "]}\n"
}

fn with_fourth_part(name: Str) -> Text {
  after_elkford(
    `{"region":"Fernie","counts":[[9]]},{"region":"Sparwood","counts":[[30]]},`
      + `{"region":"`
      + name
      + `","counts":[[41]]}`
  )
}

test "any other name with a control character comes back as it was sent" with scenarios {
  with_server(() => {
    frames = send("a", with_fourth_part(`Hosmer\u0000`))
    expect frames[0].ends_with(`"cells":[[null,null],[null,null]]}`)
    expect frames[2].ends_with(`"cells":[[null,null],[null,null]]}`)
    expect frames[4..]
      == unblanked("Sparwood", 30) + unblanked(`Hosmer\u0000`, 41) + unblanked("Elk Valley", 82)
  })
}

// The line for a table with these counts, and a minimum of 5.
fn table_line(counts: List<List<Int>>) -> Text {
  json.object()
    .put("region", "Elk")
    .put("minimum", 5)
    .put("rows", List.filled_by(counts.size, at => "row {at}"))
    .put("columns", List.filled_by(counts[0].size, at => "column {at}"))
    .put("counts", counts)
    .finish()
}

fn with_percent_of(line: Str, value: Str) -> Text {
  line.replace(`"minimum"`, "\"percent_of\":{value},\"minimum\"") + "\n"
}

// The public frame with these percentages at its end, where x is a null.
fn with_percents(frame: Str, percents: Str) -> Text {
  frame.trim_suffix("}") + `,"percents":` + percents.replace("x", "null") + "}"
}

fn expect_percents(counts: List<List<Int>>, percent_of: Str, percents: Str) {
  usual = send("a", table_line(counts) + "\n")
  expect send("a", with_percent_of(table_line(counts), json.quote(percent_of)))
    == [with_percents(usual[0], percents), usual[1]]
}

test "percentages come after a table's cells, and change nothing else" with scenarios {
  with_server(() => {
    elkford: List<List<Int>> = [[2, 50, 9], [8, 60, 7]]
    expect_percents(elkford, "row", "[[x,82.0,x,100.0],[x,80.0,x,100.0],[7.4,80.9,11.8,100.0]]")
    expect_percents(
      elkford,
      "column",
      "[[x,45.5,x,44.9],[x,54.5,x,55.1],[100.0,100.0,100.0,100.0]]",
    )
    expect_percents(
      [[23, 57], [0, 0], [0, 20]],
      "row",
      "[[28.8,71.3,100.0],[x,x,x],[0.0,100.0,100.0],[23.0,77.0,100.0]]",
    )
    expect_percents([[2, 0], [30, 20]], "row", "[[x,0.0,x],[x,x,x],[61.5,38.5,100.0]]")
    expect send("a", table_line([[2, 0], [30, 20]]) + "\n")[0]
      .ends_with(`"cells":[[null,0,null],[null,20,null],[32,20,52]]}`)
    expect_percents([[5, 1_000_000_000]], "row", "[[0.0,100.0,100.0],[0.0,100.0,100.0]]")
    expect_percents([[0]], "column", "[[x,x],[x,x]]")
  })
}

test "each table of a set gets percentages of its own totals, and nothing else changes"
    with scenarios {
  percents = [
    "[[x,82.0,x,100.0],[x,80.0,x,100.0],[7.4,80.9,11.8,100.0]]",
    "[[x,61.5,x,100.0],[x,58.1,x,100.0],[21.1,59.6,19.3,100.0]]",
    "[[11.5,68.1,20.4,100.0],[20.9,65.2,13.9,100.0],[16.6,66.5,16.9,100.0]]",
  ]
  with_server(() => {
    var expected = send("a", elk_valley + "\n")
    for t, each in percents { expected[2 * t] = with_percents(expected[2 * t], each) }
    expect send("a", with_percent_of(elk_valley, `"row"`)) == expected
  })
}

test "a percent_of that's null is the same as none" with scenarios {
  line = each(table_line([[2, 50, 9], [8, 60, 7]]), elk_valley)
  with_server(() => {
    expect send("a", with_percent_of(line, "null")) == send("a", line + "\n")
  })
}

test "analysts who send sets at once each get their own" with scenarios {
  with_server(() => {
    alone = send("a", elk_valley + "\n")
    replies = simulate(only: [], () => tasks.map_index(3, i => {
      send("analyst-{i}", elk_valley.replace("Elk", "Town {i}") + "\n")
    }))

    for i, reply in replies {
      expect reply == alone.map(frame => frame.replace("Elk", "Town {i}"))
    }
  })
}

test "analysts who send at once each get their own table" with scenarios {
  with_server(() => {
    replies = simulate(only: [], () => {
      tasks.map_index(3, i => send("analyst-{i}", one_count("Town {i}", 10 + i)))
    })

    for i, reply in replies { expect reply == unblanked("Town {i}", 10 + i) }
  })
}

// Listens for a moment, without sending anything.
fn is_closed(connection: Str) -> Bool { write_bytes(connection, "", 100ms).is_closed() }

test "a connection is closed after 60 seconds of silence, and no sooner" with scenarios {
  // It's silent from the start, in the middle of a table, or after one.
  sent = each("", one_count("Elk", 7)[..30], one_count("Elk", 7))
  with_server(() => {
    _ = write_bytes("a", sent, 100ms)
    wait(59s)
    expect not is_closed("a")
    wait(2s)
    expect is_closed("a")
  })
}

test "a connection stays open for as long as the analyst keeps sending" with scenarios {
  stream = one_count("Elk", 7) + one_count("Fox", 8)
  with_server(() => {
    var frames = List<Text>()
    for piece in stream.bytes.chunks(40) {
      wait(58s)
      frames.extend(send("a", piece.utf8_lossy()))
    }

    expect frames == unblanked("Elk", 7) + unblanked("Fox", 8)
  })
}

// Sends a table whose reply is more than the network will hold, and reads none of that.
fn send_without_reading(connection: Str) {
  ones = List.filled(1000, "1").join(",")
  columns = List.filled(1000, `"b"`).join(",")
  table = `{"region":"Elk","minimum":5,"rows":["a"],"columns":[`
    + columns
    + `],"counts":[[`
    + ones
    + "]]}\n"
  _ = scenarios.write_bytes_until(connection, table, 0s, _ => true)
}

test "an analyst who doesn't read for 60 seconds is dropped, and no sooner" with scenarios {
  (pause, is_dropped) = each((59s, false), (61s, true))
  with_server(() => {
    send_without_reading("a")
    wait(pause)
    reply = write_bytes("a", "", 1s)
    expect reply.is_closed() == is_dropped
    expect (reply.bytes().count(byte => byte == '\n') == 2) != is_dropped
  })
}

test "a shutdown waits about 20 seconds for an analyst who doesn't read" with scenarios {
  with_server(() => {
    send_without_reading("a")
    wait(1s)
    since = checkpoint()
    send_sigterm()
    expect since.exit_codes() == [0]
    expect 19_000 <= checkpoint().at - since.at <= 20_000
  })
}

test "no count is logged, whether its table is answered or refused" with scenarios {
  with_server(() => {
    since = checkpoint()
    _ = send("a", one_count("Elk", 7654321) + one_count("Fox", -7654321) + "[7654321\n")
    send_sigterm()
    expect since.places_reached("7654321").is_empty()
  })
}

test "a shutdown doesn't wait for an idle analyst" with scenarios {
  with_server(() => {
    expect send("a", one_count("Elk", 7)) == unblanked("Elk", 7)
    since = checkpoint()
    send_sigterm()
    expect since.exit_codes() == [0]
    expect checkpoint().at - since.at < 1000
  })
}
