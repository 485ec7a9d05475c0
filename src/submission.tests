import ./drafts { elk_valley }

test "only an object with a field called parts is taken for a set" {
  expect has_parts(elk_valley().line()) and has_parts(`{"parts":null}`)
  expect has_parts(`{"parts":[{"region":"Elkford","region":"Fernie"}]}`)
  expect not has_parts(each(`{"region":"parts"}`, `["parts"]`, `{"parts":[`))
}

test "a set is found whichever letter of parts is escaped" {
  name = each(`\u0070arts`, `p\u0061rts`, `pa\u0072ts`, `par\u0074s`, `part\u0073`)
  expect decode(elk_valley().line().replace("parts", name)) is :set(_)
}

test "a table may have a label that's called parts" {
  expect decode(drafts.table([[7]]).line().replace("row 0", "parts")) is :table(_)
}
