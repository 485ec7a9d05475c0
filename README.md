# Small Counts Withheld

A table for a small town can have a count so low that it identifies someone. Blanking that count isn't enough, since a reader can get it back by subtracting from the totals.

This TCP server makes such tables ready to publish. You send it the counts, and the minimum that may be published. It adds the totals, blanks the small counts, and blanks further cells to protect them, preferring those of least value to readers. Then no blank's exact count follows from the totals, and no single row or column shows a blank to be below the minimum.

It only protects what you send together. **Before you publish, read [what can still give a count away](#what-can-still-give-a-count-away).**

## Publishing a table
Build the server and start it. It keeps nothing, and has no sign-in or encryption, so run it on a trusted network.

    stet build
    tmp/main --listen 127.0.0.1:9000

Send a table as one line of JSON, without its totals. In another terminal, with bash:

    exec 3<>/dev/tcp/127.0.0.1/9000
    echo '{"region":"Elkford","minimum":5,"rows":["Walk","Drive"],"columns":["15-24","25-64","65+"],"counts":[[2,50,9],[8,60,7]]}' >&3
    head -n 2 <&3

The answer is two *frames*, each of which is also a line of JSON:

    {"frame":"public","region":"Elkford","rows":["Walk","Drive","Total"],"columns":["15-24","25-64","65+","Total"],"cells":[[null,50,null,61],[null,60,null,75],[10,110,16,136]]}
    {"frame":"internal","region":"Elkford","minimum":5,"blanks":[{"reason":"small","row":0,"column":0},{"reason":"protective","row":0,"column":2,"protects":{"row":0,"column":0}},{"reason":"protective","row":1,"column":0,"protects":{"row":0,"column":0}},{"reason":"protective","row":1,"column":2,"protects":{"row":0,"column":0}}]}

**Publish only the `public` frame,** and show each `null` in the same way. Here the 2 is blank because it's small, and the 9, the 8 and the 7 are blank to protect it:

| Elkford | 15-24 | 25-64 | 65+ | Total |
|-|-:|-:|-:|-:|
| Walk | x | 50 | x | 61 |
| Drive | x | 60 | x | 75 |
| Total | 10 | 110 | 16 | 136 |

Keep the `internal` frame to yourself. It gives each blank's position in `cells`, counted from 0, and its reason. A `small` blank is below the minimum, and a `protective` one is there for the small count at `protects`.

You can send any number of tables on a connection, and they're answered in order. To publish towns along with their county, send them together as a [set](#sets).

## What's proved and what's only tested
A *line* below is a row or a column, with its total. In a set, it's also one position taken through every town and then the county.

**These are proved** of every table that's answered, alone or in a set:
- No nonzero count below the minimum is published, even as a total.
- Every published figure is your own or the true total, in its place and under its labels.
- A 0 is always published, and a table or a set with no small count or small total has no blank.
- The public frame doesn't mark a blank's reason. Two tables with the same names, labels and `percent_of`, the same blanks and the same figures elsewhere get the same public frame, to the byte.
- The internal frame lists each blank once, and no other cell. It calls a blank `small` just when it is, and `protects` always points to a small count.
- Percentages are given just as [described below](#percentages), and asking for them changes nothing else. They give away nothing that the published figures don't.
- Other labels in the same order, another title, or another name for a lone table or a set's whole change no figure, blank or reason.
- Until it's being closed, a connection is sent only error frames and the frames for the table or the set that was last read from it, in order. What has been read as valid is never called invalid.
- The code that handles tables neither logs nor prints. That leaves out what the server library logs, which includes a panic's message.

**These are checked on every table and set,** by checks that are proved to miss nothing, and that share no code with the search for blanks. If one failed, the connection would end and none of that table or set would be sent.
- No line has exactly one blank.
- No blank's exact count follows from the totals, however a reader combines the lines. For each blank, two tables or sets of whole numbers add up, have every published figure and at least 1 in every blank, and differ in that one.
- No line with a visible total shows, by itself, that a blank is below the minimum. Each of its blanks could be as large as the minimum while the others are at least 1. So at a minimum of 5, two blanks add up to 6 or more, and three to 7 or more.
- In a set, each further blank is neither 0 nor small, and names a small count. What's proved above of a set's zeros, its reasons and its having no blank rests on this check.

**These are only tested:**
- What you send is read correctly. The proofs begin once a line of JSON has been read as a table or a set, and they trust Stet's JSON and server libraries. Of the reading, they only say that what's read is within the size limit, and runs to a line ending or to the end of what has arrived.
- Every valid table and set passes the checks and gets one answer, up to the largest size. The right ones are refused, with the right errors, and no invisible character changes that.
- The blanks are few and cheap, whereas blanking everything but the zeros would satisfy the proofs. In a lone table, each small count and each line gets the cheapest cover, given the blanks before it, and the most valuable needless blank is given back first. If the blanks that hide its exact counts are enough, it gets just those.
- Every further blank is needed, against a simulated reader who shares no code with the server. That's tested in lone tables of up to 16 by 16, and in sets of up to 4 parts of 3 by 3. In lone tables of up to 12 by 12, no blanked total could be traded for other cells.
- A set gets the same blanks in any order of its parts.
- The order of a frame's fields is as shown, and no count reaches the library's log.
- The server copes with analysts who send at once, far ahead or behind slow work, and with being full, its time limits and a shutdown.

## What can still give a count away
### Publishing a table again
**Two versions of a table with different blanks can give a count away, though each is safe alone.** At a minimum of 5, `[[3,4,5],[3,9,8]]` has the second row `null, null, 8, 20`. At 6, which seems safer, it has `null, 9, null, 20`, and 20 less 9 and 8 gives the 3.

The same table always gets the same blanks, but any of these can move them:
- You change the `minimum`, even to a higher one.
- You add `values`, change them or leave them out.
- You correct a count, even in just one cell.
- You reorder the rows or the columns, as when translated labels are sorted again, or swap the rows with the columns.
- You send it in a set instead of alone, so **never publish a table both ways.**
- You send it in a set with other parts. A change to one part can move the blanks of every table in its set.
- You rename a part that has the same counts and values as another, as a translation might.
- You use another version of this server.

**To make a second edition safely, such as one in French, send the table or the set once, and then translate or reorder the public frame.** Keep each figure and each blank with its row and its column.

### Tables that overlap
A table or a set is protected alone. If a town's table is also part of a county's, and they weren't sent as a set, a reader can subtract one from the other. The same goes for two tables that share a total which only one of them blanks.

A set has just one level. If its whole is also a part of a province's set, or one of its towns is in another set, a reader can compare the two.

**A set's parts must make up the whole without overlap,** so send any remainder as a part. The server can't check that.

### Totals of your own
If you send a total or a subtotal as a row, a column or a part, it's taken for a count, and a reader can subtract from it. The server refuses [the usual labels for one](#labels-and-names), but **it doesn't notice these:**
- The total has another name, such as "All ages".
- It has a footnote mark, as in "Total*".
- It has a character that only looks empty, such as the blank Braille pattern U+2800, which counts like any other.
- It's a part that repeats the whole's name, or another part's, with another kind of space inside. So "Elk Valley" with a tab or a no-break space isn't taken for "Elk Valley".

### A reader who works harder
A reader who combines several lines may narrow a blank to a range below the minimum, and may also be able to tell that a blank is large.

A reader who knows which cells are small, the limit on a count, or how this server chooses blanks may learn more. That can include why a cell is blank, or even its exact count.

## The finer points
### A table's fields
| Field | What it holds |
|-|-|
| `region`, and optionally `title` | Names, which come back in both frames |
| `minimum` | The least nonzero count that may be published, from 1 to 1,000,000,000 |
| `rows`, `columns` | 1 to 1,000 labels each |
| `counts` | A list for each row, of whole numbers from 0 to 1,000,000,000. At most 50,000 in all |
| `values`, optional | What each cell is worth to readers, in the same shape and range. Without it, a cell is worth its count |
| `percent_of`, optional | `"row"` or `"column"`, to get [percentages](#percentages) |

An optional field that's `null` is the same as one that's left out.

### Labels and names
A name or a label has 1 to 500 bytes, and comes back exactly as it was sent.

A label or a part's name is refused if it begins with "Total", "Totals", "Totaux", "Subtotal" or "Sous-total", and what comes next, after any spaces, is its end, a hyphen, an en or em dash, a comma, a colon or "(". So "Total - Sex" is refused, and "Total income under $10,000" is accepted. A part is also refused if it has another part's name, or the whole's.

Case, margins and invisible characters don't count in either rule, and tabs, line breaks and no-break spaces are spaces. The invisible characters are those that Unicode calls default ignorable, such as a byte-order mark or a soft hyphen, every control character that isn't white space, such as a NUL, and U+FFF9 to U+FFFB.

### Sets
To publish the same table for each town and for their county, send `parts` in place of `counts` and `values`:

    {"region":"Elk Valley","minimum":5,"rows":["Walk","Drive"],"columns":["15-24","25-64","65+"],"parts":[{"region":"Elkford","counts":[[2,50,9],[8,60,7]]},{"region":"Fernie","counts":[[20,80,30],[40,90,25]]}]}

There are 2 to 1,000 parts, with at most 50,000 counts among them. Each has a `region`, `counts` and optionally `values`, and the server adds them up to make the *whole*. The set's own `region` names the whole, and its other fields serve every table.

The answer is a `public` and an `internal` frame for each part, in the order sent, and then for the whole. There `protects` also has `table`, which is the position in the answer of the table with that small count, as in `{"table":0,"row":0,"column":0}`.

### Percentages
With `percent_of`, the public frame also has `percents`, after `cells` and in the same shape. It gives each figure as a percentage of its row's total or its column's, in its own table. With `"percent_of":"row"`, the first example gets this:

    "percents":[[null,82.0,null,100.0],[null,80.0,null,100.0],[7.4,80.9,11.8,100.0]]

The Total row and the Total column are treated like any other. Each percentage is rounded alone to one decimal place, with halves going up, so they needn't add up to 100.

A percentage is `null` for a blank, and where the total is 0. **It's also `null` for a published figure whose total is blank,** since a reader could divide to get that total back, and then subtract to find a small count. A 0 there still gets 0, which gives nothing away.

### Which further cells are blanked
A total is worth more than any number of other cells. Each figure of a set's whole is a total, worth the sum of the parts' values. Small counts are protected one at a time, so the blanks may not be the very cheapest.

In a lone table, every further blank is needed. Without it, the count at `protects` could be worked out, or one of its lines would show it to be small once a reader had filled in the blanks that could.

In a set, each further blank is part of a way to change that count that a reader couldn't notice, or to change a larger count in a line that would show it to be small. The server tries to trade each for cheaper ones or give it back, starting with the totals, but it only has a fixed amount of effort. So a further blank may not be strictly needed, nor a total strictly the last resort, especially in a large set.

### Errors
A table or a set that isn't valid, or has an unknown field, gets just `{"frame":"error","message":"…"}` about one of its faults, and the stream goes on. The message quotes a label that reads as a total's. For a fault in a part, it gives the part's position, counted from 0, and its name if it has exactly one `region` of 1 to 500 bytes.

Anything that isn't JSON in UTF-8, or runs for more than 4 MiB without a line ending, gets an error frame and closes the connection.

### Time limits and lost connections
An ordinary table takes under a millisecond, and an ordinary set up to a tenth of a second. The slowest that we found take several seconds. Addresses take turns, and so do tables and sets of very different sizes, so yours only waits behind those of its own kind and about its own size from the same address.

A connection is closed if it's silent, or doesn't read, for 60 seconds. **A steady but slow reader can be cut off too, and lose the answers that it hasn't read.** The server only sees reading in steps of up to about 360 KB. So with many answers waiting, anything under about 6 KB a second can look like not reading, which for tables of 6 by 5 is about 8 answers a second. Read the answers as they come, and save them if you need time for each, or send each table once the last is answered.

If a connection is closed or reset, you may have just the first tables of a set. It's safe to connect again and send, unchanged, any table or set that wasn't fully answered, since it gets the same blanks.
