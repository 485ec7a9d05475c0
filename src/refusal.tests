// What an analyst is told about a line that's refused, and whether the stream goes on.
import json
import server/scenarios { write_bytes }
import ./analyst { closing_refusal_of, refusal_of, with_server }
import ./drafts { Draft, after_elkford, commuters, elk_valley, part, raw }

// The error for a total's label. `written` is the label's JSON.
fn total_refused(place: Str, written: Str) -> Text {
  "\"{place}\": leave out totals and subtotals, since the server adds the totals "
    + "(the label is {written})"
}

test "a table that isn't valid is refused" with scenarios {
  (good, bad, message) = each(
    (`"minimum":5,`, "", "minimum"),
    (`"minimum":5`, `"minimum":0`, "minimum"),
    (`"minimum":5`, `"minimum":5,"minimun":9`, "minimun"),
    ("[[7]]", "[[-7]]", "counts[0][0]"),
    ("[[7]]", "[[7.5]]", "counts[0][0]"),
    ("[[7]]", "[[1000000001]]", "counts[0][0]"),
    ("[[7]]", "[[7,7]]", "a number for each column"),
    ("[[7]]", "[]", "a list for each row"),
    ("[[7]]", `[[7]],"values":[[1,2]]`, "the same shape as counts"),
    ("[[7]]", `[[7]],"values":[[-1]]`, "values[0][0]"),
    (`"minimum":5`, `"minimum":5,"minimum":1`, "minimum"),
    (`["row 0"]`, "[]", "1 to 1000 labels"),
    (`"column 0"`, `"\ufeffTotal"`, "the server adds the totals"),
    (`"Elk"`, `""`, "region"),
  )
  line = drafts.table([[7]]).line().replace(good, bad)
  with_server(() => { expect refusal_of(line).contains(message) })
}

test "a count has to be written as a whole number" with scenarios {
  line = commuters().line().replace("[[2,", "[[" + each("2.0", "2e0", `"2"`, "null") + ",")
  with_server(() => { expect refusal_of(line).starts_with(`"counts[0][0]": `) })
}

test "JSON that's nothing like a table is refused" with scenarios {
  with_server(() => {
    expect refusal_of("[]\n") == "must be an object"
    expect refusal_of("\{}\n") == `"region": is needed`
  })
}

test "a total is refused as a row or as a column, and the error says which label it is"
    with scenarios {
  label = each(
    "TOTAL, all industries",
    "Total (15 and over)",
    " TOTAL",
    " totals",
    "Totaux",
    "Subtotal: youth",
    "Sous-total – jeunes",
    "Total\u{1a}",
    "Total\u{7f}",
    "Total\u{9f}",
    "Total\u{fff9}",
    "\u{0}Total - Sex",
    "To\u{1}taux",
    "Subtotal\u{0} \u{0}: youth",
    "Total\t- Sex",
  )
  (usual, place) = each((`"row 0"`, "rows[0]"), (`"column 0"`, "columns[0]"))
  line = drafts.table([[7]]).line().replace(usual, json.quote(label))
  with_server(() => {
    expect refusal_of(line) == total_refused(place, json.quote(label))
  })
}

test "a census table with a total of its own is refused" with scenarios {
  first = Draft {
    ..drafts.table([[52, 2, 50], [3, 3, 0]]),
    columns: ["Total - Sex", "Men", "Women"],
  }

  last = Draft { ..drafts.table([[2, 50, 52], [3, 0, 3]]), columns: ["Men", "Women", "Total\u{0}"] }
  with_server(() => {
    expect refusal_of(first.line()) == total_refused("columns[0]", `"Total - Sex"`)
    expect refusal_of(last.line()) == total_refused("columns[2]", `"Total\u0000"`)
  })
}

test "of several totals, the error gives the first in the line" with scenarios {
  line = commuters()
    .line()
    .replace(
      `"rows":["Walk","Drive"],"columns":["Men","Women"]`,
      `"columns":["Men","Totals"],"rows":["Total"]`,
    )
  with_server(() => {
    expect refusal_of(line) == total_refused("columns[1]", `"Totals"`)
  })
}

test "a set that isn't valid is refused" with scenarios {
  (good, bad, message) = each(
    (`,{"region":"Fernie","counts":[[20,80,30],[40,90,25]]}`, "", "2 to 1000 parts"),
    (`"parts"`, `"counts":[[1,2,3],[4,5,6]],"parts"`, "beside parts"),
    (`]]}]`, `]]}],"values":[[1,2,3],[4,5,6]]`, "beside parts"),
    (",[40,90,25]", "", "parts[1].counts"),
    ("Fernie", "Elkford", "parts[1].region"),
    ("Fernie", "Elk Valley", "parts[1].region"),
    ("Fernie", "Total - Elk Valley", "parts[1].region"),
    (`"Fernie"`, `"Fernie","region":"Fernie"`, "parts[1]"),
    (`"Fernie"`, `"Fernie","percent_of":"row"`, "parts[1].percent_of"),
  )
  line = elk_valley().line().replace(good, bad)
  with_server(() => { expect refusal_of(line).contains(message) })
}

test "a set without its parts is taken for a table without its counts" with scenarios {
  line = Draft { ..elk_valley(), parts: none }.line()
  with_server(() => { expect refusal_of(line).contains("counts") })
}

test "a control character doesn't get a part a total's name, the whole's or another's"
    with scenarios {
  name = each("Total\u{0}", "Elk Valley\u{0}", "Fer\u{1a}nie")
  draft = after_elkford([part("Fernie", [[9]]), part("Sparwood", [[30]]), part(name, [[41]])])
  with_server(() => {
    message = refusal_of(draft.line())
    expect message.contains("parts[3]") and message.contains(json.quote(name))
  })
}

test "an error in a part gives its position and any name" with scenarios {
  (faulty, name) = each(
    (`{"region":"Fernie","counts":[[9]],"counts":[[9]]}`, "Fernie"),
    (`{"region":"Fernie","counts":[[9]],"values":[[1]],"values":[[1]]}`, "Fernie"),
    (`{"region":"Fernie","counts":[[9]],"x\ud83d":1}`, "Fernie"),
    (`{"region":"Fernie\ud83d","counts":[[9]]}`, ""),
    (`{"counts":[[9]]}`, ""),
    (`{"region":"Fernie","region":"Sparwood","counts":[[9]]}`, ""),
    ("7", ""),
  )
  with_server(() => {
    message = refusal_of(after_elkford([raw(faulty)]).line())
    expect message.contains("parts[1]") and message.contains(name)
  })
}

test "if two parts are at fault, the error gives the position and the name of the same one"
    with scenarios {
  draft = after_elkford([
    raw(`{"region":"Fernie","counts":[[-9]]}`),
    raw(`{"region":"Sparwood","counts":[[9]],"counts":[[9]]}`),
  ])
  with_server(() => {
    expect refusal_of(draft.line())
      == `"parts[1].counts[0][0]": must be 0 to 1000000000 (the part is "Fernie")`
  })
}

test "a part's percent_of is reported ahead of its other faults" with scenarios {
  draft = after_elkford([raw(`{"region":"Fernie","counts":[[-9]],"percent_of":"row"}`)])
  with_server(() => {
    expect refusal_of(draft.line())
      == `"parts[1].percent_of": must go beside minimum, and serves every table (the part is "Fernie")`
  })
}

test "a count that's out of range is reported ahead of an earlier part's shape" with scenarios {
  draft = after_elkford([raw(`{"region":"Fernie","counts":[[-9]]}`)])
  with_server(() => {
    expect refusal_of(draft.line().replace("[[2]]", "[[2,2]]"))
      == `"parts[1].counts[0][0]": must be 0 to 1000000000 (the part is "Fernie")`
  })
}

test "the wrong shape is described alike in a table and in a part" with scenarios {
  (bad, field, reason) = each(
    ("[[9,9]]", "counts", "must have a list for each row, with a number for each column"),
    (`[[9]],"values":[]`, "values", "must have the same shape as counts"),
  )
  with_server(() => {
    expect refusal_of(drafts.table([[9]]).line().replace("[[9]]", bad)) == "{field} {reason}"
    expect refusal_of(after_elkford([part("Fernie", [[9]])]).line().replace("[[9]]", bad))
      == "\"parts[1].{field}\": {reason} (the part is \"Fernie\")"
  })
}

test "a percent_of that isn't row, column or null is refused by name" with scenarios {
  draft = each(drafts.table([[7]]), elk_valley())
  value = each(`"rows"`, `"Row"`, "true", "0", `""`, `["row"]`, `{"row":null}`)
  line = Draft { ..draft, percent_of: raw(value) }.line()
  with_server(() => {
    expect refusal_of(line) == `"percent_of": must be row or column`
  })
}

test "a line that isn't JSON closes the connection" with scenarios {
  line = each(
    "hello\n",
    elk_valley().line().replace("}\n", "\n"),
    elk_valley().line().replace("Fernie", `\q`),
    `{"region":"Fernie\ud83d","minimum":5,` + "\n",
  )
  with_server(() => { expect closing_refusal_of(line).starts_with("must be JSON") })
}

test "an empty line closes the connection" with scenarios {
  with_server(() => {
    expect closing_refusal_of("\n") == "must be JSON, but is empty"
  })
}

test "a connection that begins as HTTP is closed with no frame" with scenarios {
  with_server(() => {
    reply = write_bytes("a", "GET / HTTP/1.1\r\nHost: example.com\r\n\r\n", 1s)
    expect reply.bytes().is_empty() and reply.is_closed()
  })
}

test "a faulty line closes the connection just if it isn't JSON, whatever its first fault is"
    with scenarios {
  fault = each(
    `"region":"\ud83d"`,
    `"\udc00":1`,
    `"rows":["Total"]`,
    `"rows":["Total \ud83d"]`,
    `"minimum":0`,
    `"minimum":5,"minimum":5`,
    `"parts":[7]`,
    `"parts":[{"region":"\ud83d"}]`,
  )
  (ending, is_json) = each(
    ("}", true),
    (`,"x":` + "[".repeat(300) + "]".repeat(300) + "}", true),
    ("", false),
    ("}}", false),
    (`,"x":[1,]}`, false),
    (`,"x":"\q"}`, false),
    (`,"x":"%ff"}`, false),
  )
  line = "\{{fault}{ending}\n".bytes.replace("%ff", [0xff])
  with_server(() => {
    message = if is_json { refusal_of(line) } else { closing_refusal_of(line) }
    expect message.contains("JSON") != is_json
  })
}
