import random
import ./reader
import ./samples

test "every further blank is needed by the count that it names, and together they're enough" {
  var rng = random.new(4), given_back = 0
  for _ in 0..1000 {
    numbers = samples.random_counts(edit rng, 9)
    counts = grid.with_totals(numbers, numbers[0].size)
    minimum = 2 + rng.below(5)
    small = counts.cells().filter(cell => 0 < counts.at(cell) < minimum)
    further = further_blanks(counts, counts, small, minimum)
    blanks = small + further.keys()
    expect exposed(counts, blanks).is_empty()
    expect reader.plainly_small_blanks(samples.with_blanks(counts, blanks), minimum).is_empty()
    for cell, protected in further {
      expect counts.at(cell) >= minimum and small.has(protected)
      public = samples.with_blanks(counts, blanks.filter(other => other != cell))
      expect reader.is_given_away(counts.rows, public, protected.row, protected.column, minimum)
    }

    given_back += cover_each(counts, counts, small, :secrecy_and_headroom(minimum)).size
      - further.size
  }

  expect given_back > 0
}

test "a cell that a later cycle makes needless is given back" {
  // The 2 first takes the cheap square with the 5s. The 3 then takes a square that protects both.
  counts = grid.with_totals([[2, 5, 20], [5, 5, 0], [20, 0, 3]], 3)
  small = [Cell { row: 0, column: 0 }, Cell { row: 2, column: 2 }]
  expect cover_each(counts, counts, small, :secrecy_and_headroom(5)).size == 5
  expect Set.of(further_blanks(counts, counts, small, 5).keys())
    == Set.of([Cell { row: 0, column: 2 }, Cell { row: 2, column: 0 }])
}

test "when either of two cells can be given back, readers get the one that's worth more" {
  // The bottom row's 6s are both taken, but it only needs one of them.
  counts = grid.with_totals([[2, 2, 2], [7, 2, 5], [6, 6, 2]], 3)
  values = grid.with_totals([[4, 9, 4], [7, 8, 8], [6, 5, 4]], 3)
  small = counts.cells().filter(cell => counts.at(cell) == 2)
  (dearer, cheaper) = (Cell { row: 2, column: 0 }, Cell { row: 2, column: 1 })
  taken = cover_each(counts, values, small, :secrecy_and_headroom(3))
  expect taken.has(dearer) and taken.has(cheaper)
  further = further_blanks(counts, values, small, 3)
  expect further.has(cheaper) and not further.has(dearer)
}
