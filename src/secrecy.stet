// The last check that no blank can be worked out. It shares no code with the search for blanks, so
// that a slip there can't fool it too.

// Whether these changes are a drift: they add up like a table, leave the published figures alone,
// and move every blank, but none of them toward 0 from 1.
pub fn is_drift(
  changes: [List<Int>],
  truth: [List<Int>],
  public: [List<Int?>],
  width: Size,
) -> Bool {
  require changes.size == public.size and changes.all(row => row.size == width)

  for r, row in changes {
    if row[..width - 1].sum() != row[width - 1] { return false }
    for c, change in row {
      is_allowed = match public[r][c] {
        some(_) => change == 0
        none => change > 0 or (change < 0 and truth[r][c] > 1)
      }

      if not is_allowed { return false }
    }
  }

  last = changes.size - 1
  every c in 0..width { changes[..last].sum(row => row[c]) == changes[last][c] }
}
