# Reviews
## 2027-01-08, at 77aa0ee
**No bug was found.** Below, the minimum is 5 and x is a blank.

### What was tried, on the built server
- About 400,000 drawn tables of up to 14 by 14, against a reader written for this review. No blank could be worked out, no line showed one to be small, every further blank was needed by its `protects`, and no blanked total could be traded for other cells.
- About 100,000 drawn sets. Each was answered, with the same blanks when its parts were shuffled and `percent_of` was left out. Every percentage, in these and in the tables, matched exact fractions.
- 121 tables and sets of about the largest size, in 11 shapes and 11 awkward patterns. All were answered, the slowest table in 7 s and the slowest set in 5.5 s, with three running at once.
- Repeated, misplaced and `null` fields, odd numbers, bad UTF-8, a byte-order mark, deep nesting, lines cut short, and labels that resemble a total's.
- A bad line in the middle of a long stream with a late reader, 32 MB sent behind the largest sets, 70 slow sets at once with ordinary work among them, and SIGTERM while busy. No reply was lost, and nothing was logged.

### Gaps for the owner to decide, worst first
1. **A table with its rows or columns in another order can get other blanks, and the two versions give a count away.** English and French editions that each sort their labels would do it.
   - With the columns Bike, Bus and Car, `[[2,6,6],[8,9,9]]` has the first row `x, x, 6, 14`. With Car before Bus it has that row too. So one shows Car and the other Bus, and 14 − 6 − 6 gives the 2.
   - Of 834 drawn 6 by 4 town tables with a blank, 94 got other blanks with their rows and columns reversed. In 63, the two versions gave a small count away by subtraction. Sets change in this way too.
   - It isn't listed as a bug, since only the order of a set's parts is promised not to matter, and a cure would change the blanks of tables that are already published.
2. **So can renaming a part that has the same counts as another,** as a translation might. With the parts `[[2]]`, North `[[9]]` and South `[[9]]`, North is blank. Rename it West, and South is blank instead. The whole is 20, so the two versions give the 2.
3. **A total with a footnote mark is taken for a count.** "Total*", "Total¹" and "Total [1]" are accepted, as are "Grand total", "Sub-total", "Subtotals" and "Sous-totaux". That follows the owner's rule. But with the columns "Total*", "Men" and "Women", `[[52,2,50],[3,3,0]]` has the first row `x, x, 50, 104`, and half of 104 less 50 gives the 2.
4. **A set can lose totals that it needn't.** The parts `[[14,14,33],[62,99,104]]` and `[[0,1,1],[1,1,7]]` get 11 further blanks, 5 of them totals. With rows and columns reversed they get 13, and 7 are totals.
5. **A published figure whose total is blank has no percentage,** which is the open question in NOTES.md. By row, `[[2,0],[30,20]]` publishes the 20 with `null` for its percentage. Giving 40.0 would reveal the total of 50, and then the 2, so `null` is the safe answer.

The owner has already accepted these limits, and each was seen:
- **Reasoning from how blanks are chosen can give an exact count.** `[[6,4,23],[6,12,1]]` is published as `[[6,x,x,33],[6,x,x,19],[12,16,24,52]]`. Twelve tables fit that, but sending each to the server shows that only the true one gets those blanks. This gave a small count away in 4 of 471 drawn 2 by 3 tables.
- **Several lines together can show a blank to be small.** `[[1,18,2],[1,10,7]]` is published as `[[x,x,x,21],[x,x,7,18],[x,28,x,39]]`, in which each small count can only be 1 or 2. Some small count was shown to be below the minimum in 12 of those 471.
- **A town that's published both alone and in a set gives its neighbour away.** README.md's Fernie has no blank when it's sent alone, so Elk Valley's 22 less Fernie's 20 gives Elkford's 2.
