# Notes
## Rules that must always hold
These hold for a table that's sent alone, and for each table of a set. A *line* is a row or a column, or in a set, one position taken through every part and then the whole. Each line ends with its total.

1. No nonzero count below the minimum is ever published, even as a total.
2. Every published figure is the one that the analyst sent, or the true total.
3. No blank's exact count can be worked out from the totals, even by combining several rows, columns and tables of a set, and knowing that a blank is never 0. So no line has exactly one blank, counting its total.
4. No line with a visible total shows, by itself, that one of its blanks is below the minimum.
5. The public table never shows which reason caused a blank.
6. Readers lose nothing without cause: every further blank is needed. Without it, the small count that it protects could be worked out, or would break rule 4 once a reader had filled in the blanks that could. In a set, a further blank needn't be strictly needed, but it's blanked for the sake of the small count that it protects, and a set with no small count has no blank.
7. No table is published with a label or a part's name that reads as a total's, by the rule in README.md. No invisible character gets one of those, or a repeated name, accepted.
8. No blank is moved by translating the labels, by another title, by another name for a lone table or a whole, or by listing a set's parts in another order.
9. Percentages tell a reader nothing that the public cells don't. Each that's given is the true one, rounded to one decimal place with halves going up, and asking for them changes nothing else in the reply.

## Other rules
- A total that isn't small is blanked only if no number of cells that aren't totals could take its place, or in a set, if the search finds none. Among totals, each is worth the sum of its cells' values.
- Between covers of equal value, the one with fewer cells wins.
- A set's blanks only depend on a part's name if another part has the same counts and values.
- The public frame leaves out the minimum, and doesn't repeat `percent_of`.
- A part with a `percent_of` of its own is refused, even if that's `null`.
- If a part's name has half a surrogate pair, the error quotes it with U+FFFD in that place.
- In a label, any Unicode space counts as a space, and Unicode's own hyphen and no-break hyphen count as hyphens. If a table has several labels that are refused, the error names the first.
- The last line of a stream needs no line ending. An empty line isn't JSON, so it closes the connection. A connection that begins as HTTP is closed with no error frame.
- An analyst can send 32 MiB ahead of reading the replies, or less if the server is short of memory.
- A client that finds the server full gets an error frame, and its connection is closed. A client that's slow to send its first table can lose its place to a newcomer in the same way, usually after 5 seconds.
- A large table or set waits if the server is short of memory. If the analyst has already closed their sending side, they're told that the server is full instead.
- At SIGTERM, tables and sets that have fully arrived get about 20 seconds to be answered.
