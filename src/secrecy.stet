// The last check that no blank can be worked out. It shares no code with the search for blanks, so
// that a slip there can't fool it too.
part proofs/secrecy

import ./grid { true_figure }
import ./request { Count }

// A reader's guess at a whole table, with its totals.
pub spec data Guess { rows: List<List<Int>>, width: Int }

// A reader can work out none of the blanks.
pub spec fn keeps_every_secret(public: [List<Int?>]) -> Bool {
  opaque
  every r, row in public {
    every c, cell in row {
      if cell is none { is_secret(public, r, c) }
    }
  }
}

// Two guesses fit the public table, and disagree about this cell.
spec fn is_secret(public: [List<Int?>], row: Int, column: Int) -> Bool {
  any a: Guess {
    any b: Guess {
      fits(a, public) and fits(b, public) and a.at(row, column) != b.at(row, column)
    }
  }
}

// The guess adds up, has each figure that was published, and has at least 1 in each blank.
pub spec fn fits(guess: Guess, public: [List<Int?>]) -> Bool {
  guess.adds_up() and guess.rows.size == public.size and every r, row in public {
    row.size == guess.width and every c, cell in row {
      match cell {
        some(figure) => guess.at(r, c) == figure
        none => guess.at(r, c) >= 1
      }
    }
  }
}

// Each row and each column ends with the sum of its other cells.
pub spec fn Guess.adds_up(self) -> Bool {
  @is_rectangle()
    and (every r in 0..@rows.size {
      @at(r, @width - 1) == range_list(0, @width - 1).sum(c => @at(r, c))
    })
    and every c in 0..@width {
      @at(@rows.size - 1, c) == range_list(0, @rows.size - 1).sum(r => @at(r, c))
    }
}

pub spec fn Guess.is_rectangle(self) -> Bool {
  @rows.size >= 1 and @width >= 1 and every row in @rows { row.size == @width }
}

pub spec fn Guess.at(self, row: Int, column: Int) -> Int {
  if 0 <= row < @rows.size and 0 <= column < @rows[row].size { @rows[row][column] } else { 0 }
}

// Whether these changes are a drift: they add up like a table, leave the published figures alone,
// and move every blank, but none of them toward 0 from 1.
pub fn is_drift(
  changes: [List<Int>],
  truth: [List<Int>],
  public: [List<Int?>],
  width: Size,
) -> Bool {
  require changes.size == public.size and changes.all(row => row.size == width)
  require changes.size >= 1 and width >= 1
  proved require fits(Guess { rows: truth, width }, public)
  claim if result { keeps_every_secret(public) }

  if not adds_up(changes, width) or not moves_just_blanks(changes, truth, public) { return false }

  proof drift_keeps_secrets(Guess { rows: changes, width }, Guess { rows: truth, width }, public)
  true
}

fn adds_up(rows: [List<Int>], width: Size) -> Bool {
  require rows.size >= 1, width >= 1, rows.all(row => row.size == width)
  claim if result { Guess { rows, width }.adds_up() }

  last = rows.size - 1
  spec table = Guess { rows, width }
  prove every r in 0..rows.size {
    rows[r][..width - 1].sum() == range_list(0, width - 1).sum(c => table.at(r, c))
  }

  prove every c in 0..width {
    rows[..last].sum(row => row[c]) == range_list(0, last).sum(r => table.at(r, c))
  }

  rows.all(row => row[..width - 1].sum() == row[width - 1])
    and every c in 0..width { rows[..last].sum(row => row[c]) == rows[last][c] }
}

fn moves_just_blanks(changes: [List<Int>], truth: [List<Int>], public: [List<Int?>]) -> Bool {
  every r, row in public {
    every c, cell in row {
      change = changes[r][c]
      match cell {
        some(_) => change == 0
        none => change > 0 or (change < 0 and truth[r][c] > 1)
      }
    }
  }
}
