# Notes
## Open questions
- **Should tables be protected against each other?** Each is protected alone. If a town's table is also published as part of a county's, or two tables share a total that only one of them blanks, a reader can subtract one from the other.
- **Is it enough that a blank's exact count can't be worked out?** The spec speaks of simple subtraction, so a reader may still narrow a blank to a range. The row `1, 2, 9` can be published as `x, x, 9` with a total of 12, so each blank is 1 or 2. A reader who knows that the minimum is 5 then also knows why both are blank. The alternative is to blank more, until each small count could be as large as the minimum.
- **Must the blanks hold against a reader who knows how they're chosen?** They don't. One who knows the minimum and the values can try each table that fits, and keep those that this server would publish the same way. Only `[[11,4,4],[8,2,19],[5,67,8]]` gives its public table at a minimum of 5. The alternative is to choose with some secret randomness, which gives up the cheapest blanks. Knowing the limit on a count can also give one away, if another blank is exactly 1,000,000,000.
- **Do analysts' tables have subtotals, or totals under other names?** Only the label "Total" is refused. "Total - Sex" or "All ages" is taken for a count, and a reader can subtract from it: the row `2, 50, 52` can be published as `x, 50, x` with a total of 104, which gives away the 2. The alternatives are to refuse more labels, or to have analysts declare their subtotals.
- **What is a cell's value to readers?** The spec doesn't say. It's the cell's count, unless the analyst sends values. A total is worth more than any number of other cells. Small counts are protected one at a time, so a table may lose more value than it has to.
- **Who may connect?** The spec names no sign-in or encryption, so there is none, and the server belongs on a trusted network. It keeps nothing, and a client only gets back what came from its own tables.

## Rules that must always hold
1. No nonzero count below the minimum is ever published, even as a total.
2. No row or column has exactly one blank, counting its total as one of its cells.
3. No blank's exact count can be worked out from the totals, even by combining several rows and columns, and knowing that a blank is never 0.
4. Every published figure is the one that the analyst sent, or the true total.
5. The public table never shows which reason caused a blank.
6. Readers lose nothing without cause: every further blank is needed to protect a small count.

## Other rules
- A 0 is never blanked, since readers often know that a cell has to be empty. So two 1s in a row don't protect each other: blanks that add up to 2 are both 1.
- Totals are blanked like any other cell when they're small. Otherwise a total is blanked only if no number of cells that aren't totals could take its place. Among totals, each is worth the sum of its cells' values.
- Between covers of equal value, the one with fewer cells wins. The same table always gets the same blanks.
- The public frame leaves out the minimum.
- A row or column labelled "Total" is refused, in any case, and whatever invisible characters it has.
- The last line of a stream needs no line ending. An empty line isn't JSON, so it closes the connection. A connection that begins as HTTP is closed with no error frame.
- An analyst can send 32 MiB ahead of reading the replies, or less if the server is short of memory. A connection that's silent or doesn't read for 60 seconds is closed.
- A client that finds the server full gets an error frame, and its connection is closed. A client that's slow to send its first table can lose its place to a newcomer in the same way, usually after 5 seconds.
- A large table waits if the server is short of memory. If the analyst has already closed their sending side, they're told that the server is full instead.
- At SIGTERM, tables that have fully arrived get about 20 seconds to be answered.
