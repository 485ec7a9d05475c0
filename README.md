# Small Counts Withheld

A TCP server that makes statistical tables safe to publish. It adds each table's totals, blanks the counts below the analyst's minimum, and blanks further cells wherever the totals would give one away, preferring those of least value to readers.

    stet build
    tmp/main --listen 127.0.0.1:9000

It keeps nothing, and has no sign-in or encryption, so run it on a trusted network. NOTES.md says what the blanks don't protect against.

## The protocol
Each frame is one line of JSON in UTF-8. Send any number of tables on a connection, one to a line. In bash:

    exec 3<>/dev/tcp/127.0.0.1/9000
    echo '{"region":"Elkford","minimum":5,"rows":["Walk","Drive"],"columns":["15-24","25-64","65+"],"counts":[[2,50,9],[8,60,7]]}' >&3
    head -n 2 <&3

Each table is answered in order, with a `public` frame and then an `internal` one:

    {"frame":"public","region":"Elkford","rows":["Walk","Drive","Total"],"columns":["15-24","25-64","65+","Total"],"cells":[[null,50,null,61],[null,60,null,75],[10,110,16,136]]}
    {"frame":"internal","region":"Elkford","minimum":5,"blanks":[{"reason":"small","row":0,"column":0},{"reason":"protective","row":0,"column":2,"protects":{"row":0,"column":0}},{"reason":"protective","row":1,"column":0,"protects":{"row":0,"column":0}},{"reason":"protective","row":1,"column":2,"protects":{"row":0,"column":0}}]}

**Publish only the `public` frame,** where every blank is `null`. The `internal` frame gives each blank's position in `cells`, counted from 0, and its reason. A `small` blank is below the minimum. A `protective` one is needed because the small count at `protects` could be worked out without it.

| A table's field | What it holds |
|-|-|
| `region`, and optionally `title` | Names, which come back in both frames |
| `minimum` | The least nonzero count that may be published, from 1 to 1,000,000,000 |
| `rows`, `columns` | 1 to 1,000 labels each. Leave out your own totals, since the server adds them |
| `counts` | A list for each row, of whole numbers from 0 to 1,000,000,000. At most 50,000 in all |
| `values`, optional | What each cell is worth to readers, in the same shape and range. Without it, a cell is worth its count |

A name or a label has 1 to 500 bytes, and a line at most 4 MiB. A table that isn't valid, or has an unknown field, gets just `{"frame":"error","message":"…"}`, and the stream goes on. A line that's too long or isn't JSON gets that frame too, and closes the connection. If a connection closes before a table is answered, it's safe to send the table again.

An ordinary table takes under a millisecond. The slowest that we found, 50,000 ones, takes about 5 seconds, and doesn't hold up other analysts.

## What's proved, checked and tested
**Proved,** of the public table that's made for any valid request:
- No nonzero count below the minimum is published, even as a total.
- Every published figure is the analyst's own or the true total, in its place and under its labels.
- It doesn't show a blank's reason. Two tables with the same names, the same cells blank and the same figures elsewhere are published alike, whatever their hidden counts, minimums and values.

**Checked on every table.** If a check failed, the connection would end and that table wouldn't be sent.
- No row or column has exactly one blank, counting its total. This check is proved to miss none.
- No blank's exact count follows from the totals, even across several rows and columns, for a reader who knows that blanks aren't 0. This check is only tested, against a reader who tries other tables by brute force.

**Only tested:**
- The search for further blanks passes those checks, blanks no 0, and blanks nothing that could be given back.
- Each small count gets the cheapest cover, given the blanks before it. The table as a whole may not be the cheapest possible.
- The internal frame gives the right reason for each blank.
- Reading and writing frames, refusals, analysts who send at once, the largest sizes and shutdown.
