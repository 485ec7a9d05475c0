// The rule that no row or column shows, by itself, that one of its blanks is below the minimum. It
// only looks at what's published.
import ./request { Minimum }

// Going by this line alone, each of its blanks could be as large as the minimum. A line ends with
// its total, and says nothing of the kind if that's blank.
pub spec fn has_headroom(line: [Int?], minimum: Int) -> Bool {
  opaque
  if line.size > 0 and line[line.size - 1] is some(total) {
    cells = line[..line.size - 1]
    every at, cell in cells {
      if cell is none { could_reach(cells, total, at, minimum) }
    }
  }
}

spec fn could_reach(cells: [Int?], total: Int, at: Int, minimum: Int) -> Bool {
  any guess: [Int] {
    fits(guess, cells, total) and 0 <= at < guess.size and guess[at] >= minimum
  }
}

// The guess adds up to the total, has each figure that was published, and at least 1 in each blank.
spec fn fits(guess: [Int], cells: [Int?], total: Int) -> Bool {
  guess.size == cells.size and guess.sum() == total and every at, cell in cells {
    match cell {
      some(figure) => guess[at] == figure
      none => guess[at] >= 1
    }
  }
}

// Checks that rule. It shares no code with the searches for blanks.
pub fn leaves_enough(line: [Int?], minimum: Minimum) -> Bool {
  require line.size >= 1
  claim if result { has_headroom(line, minimum) }

  total = line[line.size - 1] else return true
  cells = line[..line.size - 1]
  if cells.all(cell => cell is not none) { return true }

  // Once each blank has its 1, any of them could have all that's left over.
  least = cells.map(cell => cell else 1)
  largest = 1 + total - least.sum()
  if largest < minimum { return false }

  prove every at in 0..cells.size {
    if cells[at] is none { could_reach(cells, total, at, minimum) }
  } by {
    prove fits(least.with_item_at(at, largest), cells, total)
  }

  true
}
