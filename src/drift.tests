import random
import ./grid { Cell }
import ./reader
import ./request { Count }
import ./samples
import ./secrecy

fn passes(counts: Grid, blanks: [Cell]) -> Bool {
  public = samples.with_blanks(counts, blanks)
  secrecy.is_drift(find(counts, public), counts.rows, public, counts.width)
}

test "a drift is found just when a reader can solve no blank, in every small case" {
  for ones in 0..1 << 6 {
    numbers = List.filled_by(2, r => List.filled_by(3, c => Count(1 + ((ones >> (3 * r + c)) & 1))))
    counts = grid.with_totals(numbers, 3)
    cells = counts.cells()
    for choice in 0..1 << cells.size {
      blanks = cells.filter(cell => ((choice >> (4 * cell.row + cell.column)) & 1) == 1)
      solved = reader.solved_blanks(counts.rows, samples.with_blanks(counts, blanks))
      expect passes(counts, blanks) == solved.is_empty()
    }
  }
}

// If none were found for a safe table, the server would never answer it.
test "a drift is found for the safe blanks of any table, and not once an exposed one joins them" {
  var rng = random.new(8), refused = 0
  for _ in 0..6000 {
    numbers = samples.random_counts(edit rng, 20)
    counts = grid.with_totals(numbers, numbers[0].size)
    sparseness = 1 + rng.below(8)
    scattered = counts.cells().filter(cell => counts.at(cell) > 0 and rng.below(sparseness) == 0)
    blanks = if rng.below(2) == 0 { scattered } else { samples.random_walks(edit rng, counts) }
    solved = exposure.exposed(counts, blanks)
    safe = blanks.filter(cell => not solved.has(cell))
    expect passes(counts, safe)
    if rng.choice(solved) is some(cell) {
      expect not passes(counts, safe + [cell])
      refused += 1
    }
  }

  expect refused > 1000
}

test "a drift is found for the longest cycle that a table can hold" {
  side = 223
  counts = grid.with_totals(List.filled_by(side, _ => List.filled(side, Count(7))), side)
  ring = List.filled_by(2 * side, i => Cell { row: i / 2, column: (i + 1) / 2 % side })
  expect passes(counts, ring)
  expect not passes(counts, ring[1..])
}
