// The rule that no row or column shows, by itself, that one of its blanks is below the minimum. It
// only looks at what's published.

// Going by this line alone, each of its blanks could be as large as the minimum. A line ends with
// its total, and says nothing of the kind if that's blank.
pub spec fn has_headroom(line: [Int?], minimum: Int) -> Bool {
  if line.size > 0 and line[line.size - 1] is some(total) {
    cells = line[..line.size - 1]
    every at, cell in cells {
      if cell is none { could_reach(cells, total, at, minimum) }
    }
  }
}

spec fn could_reach(cells: [Int?], total: Int, at: Int, minimum: Int) -> Bool {
  any guess: [Int] { fits(guess, cells, total) and 0 <= at < guess.size and guess[at] >= minimum }
}

// The guess adds up to the total, has each figure that was published, and at least 1 in each blank.
spec fn fits(guess: [Int], cells: [Int?], total: Int) -> Bool {
  guess.size == cells.size and guess.sum() == total and every at, cell in cells {
    match cell {
      some(figure) => guess[at] == figure
      none => guess[at] >= 1
    }
  }
}
