# Small Counts Withheld

A TCP server that makes statistical tables safe to publish. It adds each table's totals, blanks the counts below the analyst's minimum, and blanks further cells wherever the totals would give one away, preferring those of least value to readers.

    stet build
    tmp/main --listen 127.0.0.1:9000

It keeps nothing, and has no sign-in or encryption, so run it on a trusted network. NOTES.md says what the blanks don't protect against.

## The protocol
Each frame is one line of JSON in UTF-8. Send any number of tables on a connection, one to a line. In bash:

    exec 3<>/dev/tcp/127.0.0.1/9000
    echo '{"region":"Elkford","minimum":5,"rows":["Walk","Drive"],"columns":["15-24","25-64","65+"],"counts":[[2,50,9],[8,60,7]]}' >&3
    head -n 2 <&3

Each table is answered in order, with a `public` frame and then an `internal` one:

    {"frame":"public","region":"Elkford","rows":["Walk","Drive","Total"],"columns":["15-24","25-64","65+","Total"],"cells":[[null,50,null,61],[null,60,null,75],[10,110,16,136]]}
    {"frame":"internal","region":"Elkford","minimum":5,"blanks":[{"reason":"small","row":0,"column":0},{"reason":"protective","row":0,"column":2,"protects":{"row":0,"column":0}},{"reason":"protective","row":1,"column":0,"protects":{"row":0,"column":0}},{"reason":"protective","row":1,"column":2,"protects":{"row":0,"column":0}}]}

**Publish only the `public` frame,** where every blank is `null`. The `internal` frame gives each blank's position in `cells`, counted from 0, and its reason. A `small` blank is below the minimum. A `protective` one is needed because the small count at `protects` could be worked out without it.

| A table's field | What it holds |
|-|-|
| `region`, and optionally `title` | Names, which come back in both frames |
| `minimum` | The least nonzero count that may be published, from 1 to 1,000,000,000 |
| `rows`, `columns` | 1 to 1,000 labels each. Leave out your own totals, since the server adds them |
| `counts` | A list for each row, of whole numbers from 0 to 1,000,000,000. At most 50,000 in all |
| `values`, optional | What each cell is worth to readers, in the same shape and range. Without it, a cell is worth its count |

A name or a label has 1 to 500 bytes, and a line at most 4 MiB. A table that isn't valid, or has an unknown field, gets just `{"frame":"error","message":"…"}`, and the stream goes on. A line that's too long or isn't JSON gets that frame too, and closes the connection. If a connection closes before a table is answered, it's safe to send the table again.

An ordinary table takes under a millisecond. The slowest that we found, 50,000 ones, takes several seconds. Addresses take turns, and so do small and large tables from one address, so a table only waits in line behind those of about its own size from the same address.

## What's proved, checked and tested
**Proved,** of every table that's answered:
- No nonzero count below the minimum is published, even as a total.
- Every published figure is the analyst's own or the true total, in its place and under its labels.
- A 0 is always published, and a table with no small count or small total comes back whole.
- The public frame doesn't show a blank's reason. Two tables with the same names, the same cells blank and the same figures elsewhere get the same public frame, to the byte, whatever their hidden counts, minimums and values.
- The internal frame lists each of the public table's blanks once, and no other cell. It calls a blank `small` just when it is, and `protects` always points to a small count.
- The answer is two lines of JSON, which hold the public table and then its reasons. Until it's being closed, a connection is sent only the answer to the table that was last read from it, or an error frame if that wasn't valid.
- The code that handles tables neither logs nor prints. That leaves out what the server library logs, which includes a panic's message.

**Checked on every table,** by checks that are proved to miss nothing. If one failed, the connection would end and that table wouldn't be sent.
- No row or column has exactly one blank, counting its total.
- No blank's exact count follows from the totals, even across several rows and columns. For each blank, there are two tables of whole numbers that add up, have every published figure and at least 1 in every blank, and differ in that one. This check doesn't rely on the search that chooses the blanks.

**Where the proofs stop:**
- They begin once a line has been read as a table, and end when the reply is handed to the connection. Of the reading, they only say that a line is within the limit, and runs to a line ending or to the end of what has arrived. They trust Stet's JSON and server libraries.
- They don't say that a valid table is answered at all, or that its blanks are few. If a table has a small count, blanking all but its zeros would satisfy them.
- The two tables needn't have the same small cells, keep to the limit on a count, or be ones for which this server would choose these blanks. A reader who reasons about those things may learn more, including why a cell is blank (NOTES.md).

**Only tested:**
- Valid tables pass both checks, and so are answered, up to the largest size.
- Every further blank is needed: without it, the count at `protects` could be worked out. That's tested against a reader who tries other tables and shares no code with the server, on tables of up to 16 by 16. The search's own idea of what can be worked out is compared with that reader up to 30 by 30.
- No blanked total could be traded for cells that aren't totals. That's tested against the same reader, up to 12 by 12.
- Each small count gets the cheapest cover, given the blanks before it, and the most valuable needless blank is given back first. The table as a whole may not be the cheapest possible.
- The rest of splitting the stream into lines, that each line gets one reply, which tables are refused, the error frame that's sent as a connection is closed, and that no count reaches the library's log.
- Analysts who send at once or behind many slow tables, a full server, the 60-second limits, sending 32 MiB ahead, and shutdown.
