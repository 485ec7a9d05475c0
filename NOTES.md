# Notes
## Open questions
- **Should tables be protected against each other?** Each is protected alone. If a town's table is also published as part of a county's, or two tables share a total that only one of them blanks, a reader can subtract one from the other.
- **Is it enough that a blank's exact count can't be worked out?** The spec speaks of simple subtraction, so a reader may still narrow a blank to a range, such as "1 or 2". A reader who also knows the minimum, and reasons about why this server would have chosen these blanks, may learn more, and sometimes the count.
- **What is a cell's value to readers?** The spec doesn't say. It's the cell's count, unless the analyst sends values. A total is worth more than any number of other cells.
- **Who may connect?** The spec names no sign-in or encryption, so there is none, and the server belongs on a trusted network. It keeps nothing, and a client only gets back what came from its own tables.

## Rules that must always hold
1. No nonzero count below the minimum is ever published, even as a total.
2. No row or column has exactly one blank, counting its total as one of its cells.
3. No blank's exact count can be worked out from the totals, even by combining several rows and columns, and knowing that a blank is never 0.
4. Every published figure is the one that the analyst sent, or the true total.
5. The public table never shows which reason caused a blank.
6. Readers lose nothing without cause: every further blank is needed to protect a small count.

## Other rules
- A 0 is never blanked, since readers often know that a cell has to be empty. So two 1s in a row don't protect each other: blanks that add up to 2 are both 1.
- Totals are blanked like any other cell when they're small. Otherwise they are blanked only where other cells can't protect a small count. Among totals, each is worth the sum of its cells' values.
- Between covers of equal value, the one with fewer cells wins. The same table always gets the same blanks.
- The public frame leaves out the minimum.
- A row or column labelled "Total", in any case, is refused. Subtotals under other names aren't noticed, and blanks aren't protected against them.
- The last line of a stream needs no line ending.
- An analyst can send 32 MiB ahead of reading the replies, or less if the server is short of memory. A connection that's silent or doesn't read for 60 seconds is closed.
- A client that finds the server full gets an error frame, and its connection is closed. A client that's slow to send its first table can lose its place to a newcomer in the same way, usually after 5 seconds.
- At SIGTERM, tables that have fully arrived get about 20 seconds to be answered.
