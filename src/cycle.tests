import random
import ./request { Count }
import ./samples

// The cover for the top left cell, when it's the only blank.
fn cover_of_corner(numbers: [List<Count>]) -> List<(Int, Int)> {
  counts = grid.with_totals(numbers, numbers[0].size)
  var is_blank = counts.rows.map(row => row.map(_ => false))
  is_blank[0][0] = true
  cover = cheapest_cover(counts, counts, is_blank, Cell { row: 0, column: 0 })
  cover.map(cell => (Int(cell.row), Int(cell.column))).sorted()
}

test "the cheapest square is chosen, and zeros are passed over" {
  expect cover_of_corner([[2, 50, 9], [8, 60, 7], [70, 80, 90]]) == [(0, 2), (1, 0), (1, 2)]
  expect cover_of_corner([[2, 50, 0], [8, 60, 7], [70, 80, 90]]) == [(0, 1), (1, 0), (1, 1)]
}

test "a long cycle of cheap cells beats a square with a valuable one" {
  expect cover_of_corner([[2, 6, 99], [99, 6, 6], [6, 99, 6]])
    == [(0, 1), (1, 1), (1, 2), (2, 0), (2, 2)]
}

test "totals are blanked when nothing else will do" {
  expect cover_of_corner([[2, 9]]) == [(0, 1), (1, 0), (1, 1)]
  expect cover_of_corner([[2]]) == [(0, 1), (1, 0), (1, 1)]
}

fn total_loss(values: Grid, cells: [Cell]) -> (Int, Int, Int) {
  totals = cells.count(cell => cell.row + 1 == values.rows.size or cell.column + 1 == values.width)
  (totals, cells.sum(cell => values.at(cell)), cells.size)
}

test "no other choice of cells protects the target for less" {
  var rng = random.new(2)
  for _ in 0..300 {
    numbers = samples.random_counts(edit rng, 3)
    counts = grid.with_totals(numbers, numbers[0].size)
    values =
      grid.with_totals(numbers.map(row => row.map(_ => Count(rng.below(9)))), numbers[0].size)
    nonzero = counts.cells().filter(cell => counts.at(cell) > 0)
    target = rng.choice(nonzero) else continue
    blanks = nonzero.filter(cell => cell == target or rng.below(4) == 0)
    visible = nonzero.filter(cell => not blanks.has(cell))
    var is_blank = counts.rows.map(row => row.map(_ => false))
    for cell in blanks { is_blank[cell.row][cell.column] = true }

    cover = cheapest_cover(counts, values, is_blank, target)
    expect cover.all(cell => visible.has(cell))
    expect not exposure.exposed(counts, blanks + cover).has(target)
    for choice in 0..1 << visible.size {
      var other = List<Cell>()
      for i, cell in visible {
        if ((choice >> i) & 1) == 1 { other.push(cell) }
      }

      if total_loss(values, other) < total_loss(values, cover) {
        expect exposure.exposed(counts, blanks + other).has(target)
      }
    }
  }
}

test "no other choice of cells gives a tight line headroom for less" {
  var rng = random.new(12), lines = 0
  for _ in 0..1000 {
    numbers = samples.random_counts(edit rng, 4)
    counts = grid.with_totals(numbers, numbers[0].size)
    values =
      grid.with_totals(numbers.map(row => row.map(_ => Count(rng.below(9)))), numbers[0].size)
    minimum = 3 + rng.below(8)
    small = counts.cells().filter(cell => 0 < counts.at(cell) < minimum)
    var is_blank = counts.rows.map(row => row.map(count => 0 < count < minimum))
    for target in small {
      for cell in cheapest_cover(counts, values, is_blank, target) {
        is_blank[cell.row][cell.column] = true
      }
    }

    blanks = counts.cells().filter(cell => is_blank[cell.row][cell.column])
    visible = counts.cells().filter(cell => counts.at(cell) > 0 and not blanks.has(cell))
    for tight in exposure.tight_lines(counts, blanks, minimum) {
      cover = cheapest_headroom(counts, values, is_blank, tight.line, minimum)
      expect cover.all(cell => visible.has(cell))
      expect gives_headroom(counts, blanks + cover, tight.line, minimum)
      for other in cheaper_choices(values, visible, cover) {
        expect not gives_headroom(counts, blanks + other, tight.line, minimum)
      }

      lines += 1
    }
  }

  expect lines > 300
}

fn gives_headroom(counts: Grid, blanks: [Cell], line: Line, minimum: Int) -> Bool {
  exposure.exposed(counts, blanks).is_empty()
    and exposure.tight_lines(counts, blanks, minimum).all(tight => tight.line != line)
}

// Every choice among the visible cells that loses less than the cover does.
fn cheaper_choices(values: Grid, visible: [Cell], cover: [Cell]) -> List<List<Cell>> {
  var choices: List<List<Cell>> = [[]]
  for cell in visible {
    choices = (choices + choices.map(choice => choice + [cell])).filter(
      choice => total_loss(values, choice) < total_loss(values, cover)
    )
  }

  choices
}
