import random
import ./reader
import ./request { Count }
import ./samples

fn exposed_among(numbers: [List<Count>], blanks: [(Size, Size)]) -> List<(Int, Int)> {
  counts = grid.with_totals(numbers, numbers[0].size)
  cells = blanks.map(((row, column)) => Cell { row, column })
  exposed(counts, cells).map(cell => (Int(cell.row), Int(cell.column)))
}

const square: List<(Size, Size)> = [(0, 0), (0, 1), (1, 0), (1, 1)]

test "a square of blanks is safe, and three of its corners aren't" {
  expect exposed_among([[3, 8], [9, 7]], square).is_empty()
  expect exposed_among([[3, 8], [9, 7]], square[..3]) == [(0, 0), (0, 1), (1, 0)]
}

test "two blanks that add up to 2 are both 1" {
  expect exposed_among([[1, 1], [9, 7]], square).size == 4
  expect exposed_among([[1, 8], [9, 1]], square).is_empty()
}

test "a blank between two squares is exposed, though no line has just one blank" {
  numbers = List.filled_by(4, _ => List.filled(4, Count(7)))
  expect exposed_among(numbers, square + [(2, 2), (2, 3), (3, 2), (3, 3), (1, 2)]) == [(1, 2)]
}

test "the exposed blanks are the ones that a reader can solve" {
  var rng = random.new(1)
  for _ in 0..3000 {
    numbers = samples.random_counts(edit rng, 4)
    counts = grid.with_totals(numbers, numbers[0].size)
    blanks = counts.cells().filter(cell => counts.at(cell) > 0 and rng.below(5) < 3)
    public = samples.with_blanks(counts, blanks)
    found = exposed(counts, blanks).map(cell => (Int(cell.row), Int(cell.column)))
    expect found == reader.solved_blanks(counts.rows, public)
    expect found == reader.solved_by_mending(counts.rows, public)
  }
}

test "the exposed blanks are the ones that a reader can solve, in tables of up to 30 by 30" {
  var rng = random.new(6), solved = 0, safe = 0
  for _ in 0..300 {
    numbers = samples.random_counts(edit rng, 30)
    counts = grid.with_totals(numbers, numbers[0].size)
    blanks = samples.random_walks(edit rng, counts)
    found = exposed(counts, blanks).map(cell => (Int(cell.row), Int(cell.column)))
    expect found == reader.solved_by_mending(counts.rows, samples.with_blanks(counts, blanks))
    solved += found.size
    safe += blanks.size - found.size
  }

  expect solved > 1000 and safe > 1000
}

test "the longest cycle that a table can hold is safe, until one of its cells is published" {
  side = 223
  numbers = List.filled_by(side, _ => List.filled(side, Count(7)))
  ring = List.filled_by(2 * side, i => (Size(i / 2), Size((i + 1) / 2 % side)))
  expect exposed_among(numbers, ring).is_empty()
  expect exposed_among(numbers, ring[1..]).size == ring.size - 1
}
