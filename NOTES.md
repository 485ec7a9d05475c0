# Notes
## Open questions
- **What about a table that's already published, and has a line that shows its blanks to be small?** If it's sent again, its new blanks may not include all the old ones, since each has to be needed. A reader with both versions can then work out a small count. At a minimum of 5, `[[2,2,30],[3,30,30]]` used to be `[[x,x,30,34],[x,x,30,63],[5,32,60,97]]` and is now `[[x,x,x,34],[x,30,x,63],[x,x,60,97]]`, and 32 less 30 gives away a 2. README.md warns against publishing both. The alternative is to keep every old blank, though some would no longer be needed.

## Rules that must always hold
1. No nonzero count below the minimum is ever published, even as a total.
2. No row or column has exactly one blank, counting its total as one of its cells.
3. No blank's exact count can be worked out from the totals, even by combining several rows and columns, and knowing that a blank is never 0.
4. Every published figure is the one that the analyst sent, or the true total.
5. The public table never shows which reason caused a blank.
6. No row or column with a visible total shows, by itself, that one of its blanks is below the minimum.
7. Readers lose nothing without cause: every further blank is needed. Without it, the small count that it protects could be worked out, or would break rule 6 once a reader had filled in the blanks that could.
8. No table is published with a label that reads as a total's, by the rule in README.md.

## Other rules
- A 0 is never blanked, since readers often know that a cell has to be empty. So two 1s in a row don't protect each other: blanks that add up to 2 are both 1.
- Totals are blanked like any other cell when they're small. Otherwise a total is blanked only if no number of cells that aren't totals could take its place. Among totals, each is worth the sum of its cells' values.
- Between covers of equal value, the one with fewer cells wins.
- The blanks that hide exact counts are chosen first. If they keep rule 6, the table gets just those, so that it matches any copy that's already published.
- The public frame leaves out the minimum.
- In a label, any Unicode space counts as a space, and Unicode's own hyphen and no-break hyphen count as hyphens. If a table has several labels that are refused, the error names the first.
- The last line of a stream needs no line ending. An empty line isn't JSON, so it closes the connection. A connection that begins as HTTP is closed with no error frame.
- An analyst can send 32 MiB ahead of reading the replies, or less if the server is short of memory. A connection that's silent or doesn't read for 60 seconds is closed.
- A client that finds the server full gets an error frame, and its connection is closed. A client that's slow to send its first table can lose its place to a newcomer in the same way, usually after 5 seconds.
- A large table waits if the server is short of memory. If the analyst has already closed their sending side, they're told that the server is full instead.
- At SIGTERM, tables that have fully arrived get about 20 seconds to be answered.
