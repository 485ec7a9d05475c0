# Small Counts Withheld

A TCP server that makes statistical tables safe to publish. It adds each table's totals, blanks the counts below the analyst's minimum, and blanks further cells wherever the totals would give one away or show it to be small, preferring those of least value to readers. Towns can be sent together with their county, as a set, so that one table doesn't give away another.

    stet build
    tmp/main --listen 127.0.0.1:9000

It keeps nothing, and has no sign-in or encryption, so run it on a trusted network.

## The protocol
Each frame is one line of JSON in UTF-8. Send any number of tables on a connection, one to a line. In bash:

    exec 3<>/dev/tcp/127.0.0.1/9000
    echo '{"region":"Elkford","minimum":5,"rows":["Walk","Drive"],"columns":["15-24","25-64","65+"],"counts":[[2,50,9],[8,60,7]]}' >&3
    head -n 2 <&3

Each table is answered in order, with a `public` frame and then an `internal` one:

    {"frame":"public","region":"Elkford","rows":["Walk","Drive","Total"],"columns":["15-24","25-64","65+","Total"],"cells":[[null,50,null,61],[null,60,null,75],[10,110,16,136]]}
    {"frame":"internal","region":"Elkford","minimum":5,"blanks":[{"reason":"small","row":0,"column":0},{"reason":"protective","row":0,"column":2,"protects":{"row":0,"column":0}},{"reason":"protective","row":1,"column":0,"protects":{"row":0,"column":0}},{"reason":"protective","row":1,"column":2,"protects":{"row":0,"column":0}}]}

**Publish only the `public` frame,** where every blank is `null`. The `internal` frame gives each blank's position in `cells`, counted from 0, and its reason. A `small` blank is below the minimum. A `protective` one is needed by the small count at `protects`. Without it, that count could be worked out, or its row or column would show it to be small once a reader had filled in the blanks that could.

| A table's field | What it holds |
|-|-|
| `region`, and optionally `title` | Names, which come back in both frames |
| `minimum` | The least nonzero count that may be published, from 1 to 1,000,000,000 |
| `rows`, `columns` | 1 to 1,000 labels each. Leave out totals and subtotals, since the server adds them |
| `counts` | A list for each row, of whole numbers from 0 to 1,000,000,000. At most 50,000 in all |
| `values`, optional | What each cell is worth to readers, in the same shape and range. Without it, a cell is worth its count |
| `percent_of`, optional | `"row"` or `"column"`, to get [percentages](#percentages). `null` is the same as leaving it out |

A name or a label has 1 to 500 bytes, and a line at most 4 MiB. A table that isn't valid, or has an unknown field, gets just `{"frame":"error","message":"…"}`, and the stream goes on. A line that's too long or isn't JSON gets that frame too, and closes the connection. If a connection closes before a table is answered, it's safe to send the table again.

A row or column label is refused if it begins with "Total", "Totals", "Totaux", "Subtotal" or "Sous-total", and what comes next, after any spaces, is the label's end, a hyphen, an en or em dash, a comma, a colon or "(". Case, margins and invisible characters don't count, and a no-break space is a space. So "Total - Sex" gets an error frame that says which label it is, and "Total income under $10,000" is accepted. **A total under another name, such as "All ages", isn't noticed, and can give a blank away.** Nor is one with a footnote mark, as in "Total*", or with a character that only looks empty, such as U+2800.

The invisible characters are those that Unicode calls default ignorable, such as a byte-order mark or a soft hyphen, every control character that isn't white space, such as a NUL or a Ctrl-Z, and U+FFF9 to U+FFFB. They don't count wherever they stand. Tabs and line breaks are spaces. A label or a name that's accepted comes back exactly as it was sent.

An ordinary table takes under a millisecond. The slowest that we found, with 50,000 counts that are mostly small, take several seconds. Addresses take turns, and so do small and large tables from one address, so a table only waits in line behind those of about its own size from the same address.

### Reading the answers in time
A connection is closed if it's silent, or doesn't read, for 60 seconds. **A steady but slow reader can be cut off too, and lose the answers that it hasn't read.** The server only sees reading in steps of up to about 360 KB, so with many answers waiting, anything under about 6 KB a second can look like not reading at all. For tables of 6 by 5, that's about 8 answers a second. With 1,000 of them sent ahead, readers who took one answer every 2 seconds were reset with under 200 answers, and so were some who took two a second.

So read the answers as they come, and save them if you need time for each. Or send each table once the last is answered. If the connection is closed or reset, connect again and send any unanswered tables again, unchanged. They get the same blanks.

## Percentages
With `"percent_of":"row"` or `"percent_of":"column"`, the public frame also has `percents`, after `cells` and in the same shape. It gives each figure as a percentage of its row's total, or of its column's. Nothing else in the reply changes.

    {"region":"Elkford","minimum":5,"percent_of":"row","rows":["Walk","Drive"],"columns":["15-24","25-64","65+"],"counts":[[2,50,9],[8,60,7]]}

That gets this public frame:

    {"frame":"public","region":"Elkford","rows":["Walk","Drive","Total"],"columns":["15-24","25-64","65+","Total"],"cells":[[null,50,null,61],[null,60,null,75],[10,110,16,136]],"percents":[[null,82.0,null,100.0],[null,80.0,null,100.0],[7.4,80.9,11.8,100.0]]}

The Total row and the Total column are treated like any other. Each percentage is rounded alone to one decimal place, with halves going up, so they needn't add up to 100.

A percentage is `null` for a blank, and where the total is 0. **It's also `null` for a published figure whose total is blank,** since a reader could divide to get that total back, and then subtract to find a small count. A 0 there still gets 0, which gives nothing away.

## What the blanks protect
No blank's exact count follows from the totals. And going by any one row or column whose total is visible, each of its blanks could be as large as the minimum while the others are at least 1. So at a minimum of 5, two blanks add up to 6 or more, and three to 7 or more. That goes for the Total row and the Total column too.

These are the limits:
- A reader who combines several rows and columns may still narrow a blank to a range below the minimum. A reader may also be able to tell that a blank is large.
- The blanks may not hold against a reader who reasons from how they're chosen, or from the limit on a count.
- A table that isn't in a set is protected alone. If a town's table is also published as part of a county's, or two tables share a total that only one of them blanks, a reader can subtract one from the other. In the same way, [publishing a table again](#publishing-a-table-again) with other blanks can give a count away.
- A cell's value is just its count, or what's sent in `values`, and a total is worth more than any number of other cells. Small counts are protected one at a time, so the blanks may not be the very cheapest.

## Publishing a table again
**Two versions of a table with different blanks can give a count away, though each is safe alone.** At a minimum of 5, `[[3,4,5],[3,9,8]]` has the second row `null, null, 8, 20`. At 6, which seems safer, it has `null, 9, null, 20`, and 20 less 9 and 8 gives the 3.

The same table always gets the same blanks, but any of these can move them:
- Another `minimum`, even a higher one.
- Other `values`, which includes adding them or leaving them out.
- Corrected counts, even in just one cell.
- Another order of the rows or the columns, as when translated labels are sorted again, or swapping the rows with the columns.
- Sending it in a set instead of alone, or in a set with other parts. A change to one part can move the blanks of every table in its set.
- Renaming a part that has the same counts and values as another, as a translation might.
- Another version of this server.

Other labels in the same order, another title, or another name for a lone table or a whole never moves a blank.

**To make a second edition safely, such as one in French, send the table or the set once, and then translate or reorder the public frame.** Keep each figure and each blank with its row and its column.

## Sets
To publish the same table for each town and for their county, send `parts` in place of `counts` and `values`. The line's `region` names the whole, and its `title`, `minimum`, `percent_of`, `rows` and `columns` serve every table. Each table's percentages are of its own totals.

    {"region":"Elk Valley","minimum":5,"rows":["Walk","Drive"],"columns":["15-24","25-64","65+"],"parts":[{"region":"Elkford","counts":[[2,50,9],[8,60,7]]},{"region":"Fernie","counts":[[20,80,30],[40,90,25]]}]}

There are 2 to 1,000 parts, with at most 50,000 counts among them. Each has a `region`, `counts` and optionally `values`, as a table does, and the server adds them up to make the whole's table. No two parts may have the same name, or the whole's, and a part's name is refused if it would be as a label. Case, margins and invisible characters don't count, but the kind of space inside a name does. A set that isn't valid gets just one error frame, about one of its faults. If that's in a part, and the line is JSON, the error gives the part's position, counted from 0. It also gives its name, if the part has exactly one `region` and that's text of 1 to 500 bytes.

The reply is a `public` and an `internal` frame for each part, in the order sent, and then for the whole. There `protects` also has `table`, which is the position in the reply of the table with that small count, as in `{"table":0,"row":0,"column":0}`. A set gets the same blanks in whatever order its parts are listed, so if a connection closes before the whole's frames, it's safe to send the set again.

One position, taken through every part and then the whole, is a *line* like a row or a column, with the whole's figure as its total. No line has exactly one blank, and none with a visible total shows a blank to be below the minimum. No blank's exact count follows from the totals, however a reader combines rows, columns and tables.

Further cells are those of least value, from any table, and totals come last. Each figure of the whole is a total, worth the sum of the parts' values. Need is much harder to tell in a set, so this is all that holds:
- Each further blank is part of a way to change the count at `protects` that a reader couldn't notice, or to change a larger count in a line that would show that one to be small. A set with no small count has no blank.
- The server tries to give each further blank back, or to trade it for cheaper ones, starting with the totals. But it only has a fixed amount of effort, so a further blank may not be strictly needed, nor a total strictly the last resort. That's likelier in a larger set.

An ordinary set takes from under a millisecond to a tenth of a second, and the slowest that we found took 3 to 6 seconds. Sets wait in line apart from tables, and apart from sets of a very different size.

The limits on a table's blanks apply to a set's, and so do these:
- **The parts must make up the whole without overlap,** so send any remainder as a part. The server can't check that.
- A set is protected alone, with one level of parts. If its whole is also a part of a province's set, or one of its towns is in another set, a reader can compare the two.
- **A set's tables may get other blanks than they would alone, and mustn't be [published both ways](#publishing-a-table-again).**

## What's proved, checked and tested
**Proved,** of every table that's answered, alone or in a set:
- No nonzero count below the minimum is published, even as a total.
- Every published figure is the analyst's own or the true total, in its place and under its labels.
- A 0 is always published. A lone table with no small count or small total comes back with no blank, and so does a set with none in any of its tables. For a set, this rests on the last check below.
- The public frame doesn't mark a blank's reason, though its figures may still show that a blank is small or large. Two tables with the same names and `percent_of`, the same cells blank and the same figures elsewhere get the same public frame, to the byte, whatever their hidden counts, minimums and values.
- There are percentages just when they're asked for, and they're `null` just where this page says. Every other is the true one, correctly rounded.
- Percentages give away nothing that the published figures don't. Each is just as true of any other table that adds up, with the same published figures and at least 1 in each blank.
- If a table or a set is answered both with and without percentages, nothing else differs in its public tables or their reasons.
- If a table or a set is also answered with other labels in the same order, another title, or another name for the lone table or the whole, it gets the same figures, blanks and reasons.
- The internal frame lists each of the public table's blanks once, and no other cell. It calls a blank `small` just when it is, and `protects` always points to a small count. For a set, this too rests on the last check below.
- A table's answer is two lines of JSON, which hold the public table and then its reasons. A set's is those lines for each part in order, and then for the whole.
- Until it's being closed, a connection is sent only error frames and the answer to the table or the set that was last read from it. A line that's been read as a valid table is never called invalid. For a set, that's only tested.
- The code that handles tables neither logs nor prints. That leaves out what the server library logs, which includes a panic's message.

**Checked on every table and set,** by checks that are proved to miss nothing. If one failed, the connection would end and none of that table or set would be sent.
- No row, column or other line of a set has exactly one blank, counting its total.
- No blank's exact count follows from the totals, even across several rows and columns. For each blank, there are two tables of whole numbers that add up, have every published figure and at least 1 in every blank, and differ in that one. For a set's blank, there are two such sets, in which the parts also add up to the whole. This check doesn't rely on the search that chooses the blanks.
- No row, column or other line of a set with a visible total shows, by itself, that a blank is below the minimum. For each of its blanks, there's a way to fill in the line that adds up, with at least the minimum there and at least 1 in the others. This check doesn't rely on the search either.
- In a set, each further blank is neither 0 nor small, and names a small count.

**Where the proofs stop:**
- They begin once a line has been read as a table or a set, and end when the reply is handed to the connection. Of the reading, they only say that a line is within the limit, and runs to a line ending or to the end of what has arrived. So it's only tested that the counts, the minimum and the other fields are the ones that were sent. The proofs trust Stet's JSON and server libraries.
- They don't say that a valid table or set is answered at all, or that its blanks are few. If it has a small count, blanking all but its zeros would satisfy them.
- A blank counts as hidden if the published figures allow two different counts there. A reader who also knows which cells are small, the limit on a count, or how this server chooses blanks may learn more, including why a cell is blank, or even its exact count.

**Only tested:**
- Valid tables and sets pass all the checks, and so are answered, up to the largest size.
- In a table that's sent alone, every further blank is needed by the count at `protects`. That's tested against a reader who tries other tables and shares no code with the server, on tables of up to 16 by 16. The search's own idea of what can be worked out is compared with that reader up to 30 by 30.
- There, no blanked total could be traded for cells that aren't totals. That's tested against the same reader, up to 12 by 12.
- There, each small count gets the cheapest cover, given the blanks before it, and so does each line that would show its blanks to be small. The most valuable needless blank is given back first.
- If the blanks that hide a lone table's exact counts leave no such line, it gets just those.
- A set gets the same blanks in any order of its parts.
- A set's further blanks are cheap, and each helps the count at `protects`. In 600 drawn sets of up to 4 parts of 3 by 3, that count needed every one, against a reader who shares no code with the server and tries counts within 1 of the truth.
- No invisible character gets a total's label or a repeated name accepted. That's tested with every one of them, at each place in a few labels and names.
- The rest of splitting the stream into lines, that each line gets one reply, which tables, sets, names, labels and values of `percent_of` are refused, what an error says of them, that `percents` comes after `cells` or is left out, the error frame that's sent as a connection is closed, and that no count reaches the library's log.
- Analysts who send at once or behind many slow tables or sets, a full server, the 60-second limits, sending 32 MiB ahead, and shutdown.
