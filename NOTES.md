# Notes
## Open questions
- **Should characters that only look empty be invisible too?** Just those in README.md are. So "Total" followed by a blank Braille pattern (U+2800) is accepted, as any other word would be, and can give a blank away.
- **Should the kind of space inside a part's name count?** It does, so "Elk Valley" with a tab or a no-break space in the middle isn't taken for a repeat of "Elk Valley".

## Rules that must always hold
These hold for each table of a set too. There a *line* is a row, a column, or one position taken through every part and then the whole, whose figure is its total.

1. No nonzero count below the minimum is ever published, even as a total.
2. No line has exactly one blank, counting its total as one of its cells.
3. No blank's exact count can be worked out from the totals, even by combining several rows, columns and tables of a set, and knowing that a blank is never 0.
4. Every published figure is the one that the analyst sent, or the true total.
5. The public table never shows which reason caused a blank.
6. No line with a visible total shows, by itself, that one of its blanks is below the minimum.
7. Readers lose nothing without cause: every further blank is needed. Without it, the small count that it protects could be worked out, or would break rule 6 once a reader had filled in the blanks that could. In a set, a further blank needn't be strictly needed, but it's blanked for the sake of the small count that it protects, and a set with no small count has no blank.
8. No table is published with a label that reads as a total's, by the rule in README.md. Nor is a part with such a name. No invisible character gets a total's label, or a repeated name, accepted.
9. A set gets the same blanks in whatever order its parts are listed.
10. Every percentage that's given is the true one, rounded to one decimal place with halves going up.
11. Percentages tell a reader nothing that the public cells don't.
12. Asking for percentages changes nothing else in the reply.
13. Translating a table's labels never moves a blank. Nor does another title, or another name for a lone table or a whole.

## Other rules
- A 0 is never blanked, since readers often know that a cell has to be empty. So two 1s in a row don't protect each other: blanks that add up to 2 are both 1.
- Totals are blanked like any other cell when they're small. Otherwise a total is blanked only if no number of cells that aren't totals could take its place, or in a set, if the search finds none. Each figure of a set's whole is a total. Among totals, each is worth the sum of its cells' values.
- Between covers of equal value, the one with fewer cells wins.
- In a table that's sent alone, the blanks that hide exact counts are chosen first. If they keep rule 6, the table gets just those, so that it matches any copy that's already published.
- A set is answered a table at a time, so a connection that's lost can leave an analyst with just the first tables.
- Renaming a part doesn't change a set's blanks, unless another part has the same counts and values.
- The public frame leaves out the minimum, and doesn't repeat `percent_of`.
- A part with a `percent_of` of its own is refused, even if that's `null`.
- If a part's name has half a surrogate pair, the error quotes it with U+FFFD in that place.
- In a label, any Unicode space counts as a space, and Unicode's own hyphen and no-break hyphen count as hyphens. If a table has several labels that are refused, the error names the first.
- The last line of a stream needs no line ending. An empty line isn't JSON, so it closes the connection. A connection that begins as HTTP is closed with no error frame.
- An analyst can send 32 MiB ahead of reading the replies, or less if the server is short of memory. A connection that's silent or doesn't read for 60 seconds is closed, and so may one that reads too slowly for the server to tell, as README.md says.
- A client that finds the server full gets an error frame, and its connection is closed. A client that's slow to send its first table can lose its place to a newcomer in the same way, usually after 5 seconds.
- A large table or set waits if the server is short of memory. If the analyst has already closed their sending side, they're told that the server is full instead.
- At SIGTERM, tables and sets that have fully arrived get about 20 seconds to be answered.
