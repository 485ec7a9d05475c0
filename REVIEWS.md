# Reviews
## 2027-01-08, at 77aa0ee
**No bug was found.** Below, the minimum is 5 and x is a blank.

### What was tried, on the built server
- About 400,000 drawn tables of up to 14 by 14, against a reader written for this review. No blank could be worked out, no line showed one to be small, every further blank was needed by its `protects`, and no blanked total could be traded for other cells.
- About 100,000 drawn sets. Each was answered, with the same blanks when its parts were shuffled and `percent_of` was left out. Every percentage, in these and in the tables, matched exact fractions.
- 121 tables and sets of about the largest size, in 11 shapes and 11 awkward patterns. All were answered, the slowest table in 7 s and the slowest set in 5.5 s, with three running at once.
- Repeated, misplaced and `null` fields, odd numbers, bad UTF-8, a byte-order mark, deep nesting, lines cut short, and labels that resemble a total's.
- A bad line in the middle of a long stream with a late reader, 32 MB sent behind the largest sets, 70 slow sets at once with ordinary work among them, and SIGTERM while busy. No reply was lost, and nothing was logged.

### Gaps for the owner to decide, worst first
1. **A table with its rows or columns in another order can get other blanks, and the two versions give a count away.** English and French editions that each sort their labels would do it.
   - With the columns Bike, Bus and Car, `[[2,6,6],[8,9,9]]` has the first row `x, x, 6, 14`. With Car before Bus it has that row too. So one shows Car and the other Bus, and 14 − 6 − 6 gives the 2.
   - Of 834 drawn 6 by 4 town tables with a blank, 94 got other blanks with their rows and columns reversed. In 63, the two versions gave a small count away by subtraction. Sets change in this way too.
   - It isn't listed as a bug, since only the order of a set's parts is promised not to matter, and a cure would change the blanks of tables that are already published.
2. **So can renaming a part that has the same counts as another,** as a translation might. With the parts `[[2]]`, North `[[9]]` and South `[[9]]`, North is blank. Rename it West, and South is blank instead. The whole is 20, so the two versions give the 2.
3. **A total with a footnote mark is taken for a count.** "Total*", "Total¹" and "Total [1]" are accepted, as are "Grand total", "Sub-total", "Subtotals" and "Sous-totaux". That follows the owner's rule. But with the columns "Total*", "Men" and "Women", `[[52,2,50],[3,3,0]]` has the first row `x, x, 50, 104`, and half of 104 less 50 gives the 2.
4. **A set can lose totals that it needn't.** The parts `[[14,14,33],[62,99,104]]` and `[[0,1,1],[1,1,7]]` get 11 further blanks, 5 of them totals. With rows and columns reversed they get 13, and 7 are totals.
5. **A published figure whose total is blank has no percentage,** which is the open question in NOTES.md. By row, `[[2,0],[30,20]]` publishes the 20 with `null` for its percentage. Giving 40.0 would reveal the total of 50, and then the 2, so `null` is the safe answer.

The owner has already accepted these limits, and each was seen:
- **Reasoning from how blanks are chosen can give an exact count.** `[[6,4,23],[6,12,1]]` is published as `[[6,x,x,33],[6,x,x,19],[12,16,24,52]]`. Twelve tables fit that, but sending each to the server shows that only the true one gets those blanks. This gave a small count away in 4 of 471 drawn 2 by 3 tables.
- **Several lines together can show a blank to be small.** `[[1,18,2],[1,10,7]]` is published as `[[x,x,x,21],[x,x,7,18],[x,28,x,39]]`, in which each small count can only be 1 or 2. Some small count was shown to be below the minimum in 12 of those 471.
- **A town that's published both alone and in a set gives its neighbour away.** README.md's Fernie has no blank when it's sent alone, so Elk Valley's 22 less Fernie's 20 gives Elkford's 2.

## 2027-01-08, at 0a912be
This looked where the review above didn't. **It found two bugs,** one that can give a count away and one in the wording of an error. Below, the minimum is 5 unless another is given, and x is a blank.

### Bugs, worst first
1. **A total whose label has an invisible control character is taken for a count, which gives a small count away.** A label can get one from a field that's padded with NULs, or from the Ctrl-Z that ends some DOS files.

       {"region":"Elkford","minimum":5,"rows":["Walk","Drive"],"columns":["Men","Women","Total\u0000"],"counts":[[2,50,52],[3,0,3]]}

   - **The right answer** is an error frame that names the label, as `"Total"` and `"Total\u200b"` get. README.md says that invisible characters don't count, and NOTES.md's rule 8 says that no such table is published.
   - **The server** publishes `[[x,50,x,104],[x,0,x,6],[x,50,x,110]]`, under two columns that both read "Total". Half of 104 less 50 gives the 2, and half of 6 gives the 3.
   - `"Total\u001a"`, `"Total\u007f"` and `"\u0000Total - Sex"` do the same. After "Total", all 59 control characters that aren't white space get through, and so do U+FFF9 to U+FFFB.
   - A set's names have it too. With the parts `[[2]]`, `[[9]]`, `[[30]]` and `[[41]]`, the last is accepted if it's named `"Total\u0000"`, or has the whole's name followed by `\u0000`.
2. **Some errors in a set give only the part's position, or only its name.** This is minor, since the set is refused and the part can still be found. README.md promises both, so each of these second parts should be given as `parts[1]` and as Fernie.
   - `{"region":"Fernie","counts":[[9]],"counts":[[9]]}` gets `"parts[1].counts": appears twice`, with no name.
   - `{"region":"Fernie\ud83d","counts":[[9]]}` gets `"*": has half of a surrogate pair (the part is "Fernie�")`, with no position.

### What was tried, on the built server
- **Earlier versions, built from this history.** About 350,000 drawn tables of up to 90 by 90 and 28,000 sets got the same bytes as before percentages were added, and the tables the same as before sets were. The 240,000 tables that already kept rule 6 got the same public frame as before that rule.
- **`values`, and minimums from 2 to 1,000,000,000.** In about 110,000 tables of up to 35 by 35, a reader written for this review found no small count at risk, no needless blank and no needless total. In 340,000 sets with one small count, the blanks never cost more than the cheapest 2 by 2 by 2 box through it.
- **About 2,900 tables and sets of the largest size,** with bands, staircases and `values` meant to slow the search. All were answered, the slowest in 4.5 s. In 32 sets of up to that size, with every count at least 3, no total was blanked.
- **Memory.** The largest sets, with 500-byte labels, `values`, percentages and 42 MB sent behind them, took the server to 170 MB at most. A million tables on one connection were all answered, in under 40 MB.
- **Slow clients and odd lines.** A table sent a byte at a time over 150 s, replies read slowly for over four minutes, a 4 MiB line with each ending, and unknown fields named like `parts[-1]`. Only gap 4 came of these.

### Further gaps for the owner to decide, worst first
The first three are limits that README.md warns of. Leaks were counted among 1,933 drawn 6 by 4 town tables that had a blank.

1. **Publishing a table again with another minimum, or with `values`, often gives a small count away.** README.md warns against "other blanks", but doesn't say that these changes cause them. So an agency that raises its minimum to be safer, and reissues its tables, reveals counts.
   - `[[3,4,5],[3,9,8]]` has the second row `x, x, 8, 20`. At a minimum of 6 it has `x, 9, x, 20`, and 20 − 9 − 8 gives the 3.
   - The two versions gave a small count away in 725 of the tables when the minimum went from 5 to 10, and in 1,564 when `values` of 1 were added. Comparing with the server from before rule 6 did so in 142.
2. **A province's set and a county's set can undo each other.** With the counties `[[2]]`, `[[20]]` and `[[30]]`, the first two are blank, and the province shows 52. The second county's own set, of `[[8]]` and `[[12]]`, has no blank. So 52 − 30 − 20 gives the 2.
3. **A total under another name gives counts away just as in bug 1.** "All ages" does, and a part named "All towns" is accepted. So are "Total/Total", "Total 2021", "Total.Sex", "Total − Sex" with a minus sign, and "ï»¿Total", which is a byte-order mark read in the wrong encoding.
4. **An analyst who reads steadily but very slowly can be cut off.** Six clients each sent 1,000 tables of 6 by 5, and read one answer every 2 s. Each was reset within two minutes, and got about 200 answers. At one a second that happened in 1 run of 10, and never at two a second. NOTES.md only warns of being silent or not reading for 60 s. It isn't listed as a bug, since it's the server library's way of dropping idle callers, and the tables can safely be sent again.
