import json
import random
import ./naming { Label }
import ./reader
import ./reasons { Protection, SmallCount }
import ./request { Count, Minimum }
import ./samples

fn request_for(counts: [List<Count>], minimum: Minimum) -> Request {
  Request {
    region: "Elk",
    title: none,
    minimum,
    rows: List.filled_by(counts.size, i => Label("row {i}")),
    columns: List.filled_by(counts[0].size, i => Label("column {i}")),
    counts,
  }
}

fn picture(request: Request) -> Text { samples.picture_of(publish(request).public.cells) }

test "a small count takes the cheapest square with it" {
  expect picture(request_for([[2, 50, 9], [8, 60, 7], [70, 80, 90]], 5))
    == "x 50 x 61 | x 60 x 75 | 70 80 90 240 | 80 190 106 376"
}

test "of two covers that are worth the same, the one with fewer cells wins" {
  expect picture(request_for([[2, 6, 18], [99, 6, 6], [6, 99, 6]], 5))
    == "x 6 x 26 | 99 6 6 111 | x 99 x 111 | 107 111 30 248"
  expect picture(request_for([[2, 6, 19], [99, 6, 6], [6, 99, 6]], 5))
    == "x x 19 27 | 99 x x 111 | x 99 x 111 | 107 111 31 249"
}

test "the analyst's values decide which cells are given up" {
  request = request_for([[2, 50, 9], [8, 60, 7], [70, 80, 90]], 5)
  expect picture(Request { ..request, values: [[1, 1, 9], [9, 9, 9], [1, 1, 9]] })
    == "x x 9 61 | 8 60 7 75 | x x 90 240 | 80 190 106 376"
}

test "no value gets a small count published, or a cell blanked for nothing" {
  request = request_for([[2, 50, 9], [8, 60, 7]], 5)
  expect picture(Request { ..request, values: [[1_000_000_000, 0, 0], [0, 0, 0]] })
    == "x x 9 61 | x x 7 75 | 10 110 16 136"
}

test "small counts that protect each other need nothing more" {
  expect picture(request_for([[2, 4, 9], [4, 2, 7]], 5)) == "x x 9 15 | x x 7 13 | 6 6 16 28"
}

test "two ones in a row don't protect each other" {
  expect picture(request_for([[1, 1, 9], [8, 6, 7]], 5)) == "x x x 11 | x x x 21 | 9 7 16 32"
}

test "a small total is blanked, and can't be added up from its row" {
  expect picture(request_for([[3, 0], [8, 6], [20, 30]], 5))
    == "x 0 x | x 6 x | 20 30 50 | 31 36 67"
}

test "a total is published if other cells can do its job" {
  // The 2s need the total of 32, and no other. The 1 can hide in the square with the 9.
  expect picture(request_for([[0, 0, 2], [30, 0, 2], [0, 30, 9], [0, 30, 1]], 5))
    == "0 0 x x | 30 0 x x | 0 x x 39 | 0 x x 31 | 30 60 14 104"
}

test "blanks that add up to too little for one to reach the minimum get another beside them" {
  expect picture(request_for([[1, 2, 9, 40], [20, 30, 10, 50]], 5))
    == "x x x 40 52 | x x x 50 110 | 21 32 19 90 162"
  expect picture(request_for([[2, 3, 9, 30]], 5)) == "x x x 30 44 | x x x 30 44"
  expect picture(request_for([[1, 2, 3, 20, 40]], 5)) == "x x x x 40 66 | x x x x 40 66"
  expect picture(request_for([[1], [2], [9], [30]], 5)) == "x x | x x | x x | 30 30 | 42 42"
  expect picture(request_for([[1, 0], [2, 0], [10, 20], [30, 40]], 5))
    == "x 0 x | x 0 x | x 20 x | 30 40 70 | 43 60 103"
}

test "a blank that keeps a count from being plainly small is called protective" {
  blanks = publish(request_for([[1, 2, 9, 40], [20, 30, 10, 50]], 5)).internal.blanks
  protective = blanks.filter_map(blank => if blank is :protective(each) { each } else { none })
  expect protective.map(each => (Int(each.row), Int(each.column)))
    == [(0, 2), (1, 0), (1, 1), (1, 2)]
}

test "blanks that add up to just enough for one to reach the minimum need nothing more" {
  expect picture(request_for([[2, 4, 9, 30]], 5)) == "x x 9 30 45 | x x 9 30 45"
  expect picture(request_for([[1, 3, 3, 20, 40]], 5)) == "x x x 20 40 67 | x x x 20 40 67"
}

test "a total that shows its blanks to be small is blanked, if its line has nothing else" {
  expect picture(request_for([[2, 3, 0], [10, 20, 30]], 5)) == "x x 0 x | x x 30 x | 12 23 30 65"
  expect picture(request_for([[2, 3, 9], [4, 2, 7]], 5)) == "x x x 14 | x x x 13 | x x 16 27"
}

test "a table keeps the blanks that hide its exact counts, if they leave none plainly small" {
  // Tables like these have been published. A search for both goals at once would blank other cells.
  top: List<List<Count>> = [[0, 0, 2, 0], [30, 0, 2, 0], [0, 30, 9, 9], [0, 30, 1, 0]]
  expect picture(request_for(top + [[0, 2, 20, 9]], 5))
    == "0 0 x 0 x | 30 0 x 0 x | 0 30 x x 48 | 0 x x 0 31 | 0 x 20 x 31 | 30 62 34 18 144"
  expect picture(request_for(top + [[0, 20, 20, 20]], 5))
    == "0 0 x 0 x | 30 0 x 0 x | 0 x x 9 48 | 0 x x 0 31 | 0 20 20 20 60 | 30 80 34 29 173"
}

test "zeros and counts at the minimum are published" {
  expect picture(request_for([[0, 5], [0, 0]], 5)) == "0 5 5 | 0 0 0 | 0 5 5"
  expect picture(request_for([[1, 1]], 1)) == "1 1 2 | 1 1 2"
}

fn add_totals(counts: [List<Count>]) -> List<List<Int>> {
  var rows = counts.map(row => row.map(count => Int(count)))
  rows.push(List.filled_by(counts[0].size, column => counts.sum(row => row[column])))
  for edit row in rows { row.push(row.sum()) }
  rows
}

test "random tables keep the rules, and a reader can solve none of their blanks" {
  var rng = random.new(3)
  for _ in 0..2000 {
    counts = samples.random_counts(edit rng, 4)
    minimum = Minimum(1 + rng.below(6))
    truth = add_totals(counts)
    var request = request_for(counts, minimum)
    if rng.below(2) == 0 {
      request.values = counts.map(row => row.map(_ => Count(rng.below(4))))
    }

    cells = publish(request).public.cells
    expect cells.map(row => row.size) == truth.map(row => row.size)
    for r, row in truth {
      for c, count in row {
        if 1 <= count < minimum { expect cells[r][c] is none }
        if count == 0 or cells[r][c] is not none { expect cells[r][c] == count }
      }
    }

    expect reader.solved_blanks(truth, cells).is_empty()
  }
}

test "no row or column shows that a blank is below the minimum, whatever that is" {
  minimum: Minimum = each(2, 3, 5, 11, 40, 1_000_000_000)
  var rng = random.new(11)
  for _ in 0..500 {
    counts = samples.random_counts(edit rng, 8)
    values = counts.map(row => row.map(_ => Count(rng.below(4))))
    cells = publish(Request { ..request_for(counts, minimum), values }).public.cells
    expect reader.plainly_small_blanks(cells, minimum).is_empty()
  }
}

test "in larger tables, a reader can solve no blank, and every further one is needed" {
  var rng = random.new(7), further = 0
  for _ in 0..150 {
    counts = samples.random_counts(edit rng, 16).map(row => row.map(count => {
      if 0 < count < 5 and rng.below(4) > 0 { Count(5 * count) } else { count }
    }))

    truth = add_totals(counts)
    Publication { public, internal } = publish(request_for(counts, 5))
    expect reader.solved_by_mending(truth, public.cells).is_empty()
    for blank in internal.blanks {
      :protective(protection) = blank else continue
      var cells = copy public.cells
      cells[protection.row][protection.column] = truth[protection.row][protection.column]
      SmallCount { row, column, .. } = protection.protects
      expect reader.is_given_away(truth, cells, row, column, 5)
      further += 1
    }
  }

  expect further > 500
}

// The table with one total put back, and with every nonzero cell that isn't a total blanked.
fn with_total_traded(truth: [List<Int>], cells: [List<Int?>], total: Cell) -> List<List<Int?>> {
  var traded = copy cells
  traded[total.row][total.column] = truth[total.row][total.column]
  for row in 0..truth.size - 1 {
    for column in 0..truth[row].size - 1 {
      if truth[row][column] > 0 { traded[row][column] = none }
    }
  }

  traded
}

test "no number of other cells could stand in for a total that's blanked" {
  var rng = random.new(9), totals = 0
  for _ in 0..3000 {
    // Totals are mostly needed where a line has few cells that aren't 0.
    sparseness = 2 + rng.below(4)
    counts = samples.random_counts(edit rng, 12)
      .map(row => row.map(count => if rng.below(sparseness) == 0 { count } else { Count(0) }))
    truth = add_totals(counts)
    Publication { public, internal } = publish(request_for(counts, 5))
    small = internal.blanks.filter_map(blank => if blank is :small(cell) { cell } else { none })
    for blank in internal.blanks {
      :protective(Protection { row, column, .. }) = blank else continue
      if row < counts.size and column < counts[0].size { continue }
      traded = with_total_traded(truth, public.cells, Cell { row, column })
      expect small.any(cell => reader.is_given_away(truth, traded, cell.row, cell.column, 5))
      totals += 1
    }
  }

  expect totals > 1000
}

test "each blank has one reason, and only small counts are called small" {
  var rng = random.new(5)
  for _ in 0..500 {
    counts = samples.random_counts(edit rng, 6)
    truth = add_totals(counts)
    Publication { public, internal } = publish(request_for(counts, 5))
    var explained = Set<(Int, Int)>()
    for blank in internal.blanks {
      (row, column) = match blank {
        :small(cell) => (cell.row, cell.column)
        :protective(protection) => (protection.row, protection.column)
      }

      expect public.cells[row][column] is none and explained.add((row, column))
      expect (blank is :small(_)) == (truth[row][column] < 5)
    }

    expect explained.size == public.cells.sum(row => row.count(cell => cell is none))
  }
}

test "tables whose blanks have opposite reasons are published alike" {
  first = publish(request_for([[2, 8], [8, 2]], 5))
  second = publish(request_for([[8, 2], [2, 8]], 3))
  expect json.encode(first.public) == json.encode(second.public)
  expect first.internal.blanks != second.internal.blanks
}

test "other labels, a title and another name move no blank" {
  english = Request { ..request_for([[2, 6, 6], [8, 9, 9]], 5), columns: ["Bike", "Bus", "Car"] }
  french = Request {
    ..english,
    region: "Rivière-Élan",
    title: "Navetteurs",
    rows: ["Jeunes", "Aînés"],
    columns: ["Vélo", "Autobus", "Voiture"],
  }

  expect picture(each(english, french)) == "x x 6 14 | x x 9 26 | 10 15 15 40"
}

test "another minimum can move a blank, as README.md warns" {
  expect picture(request_for([[3, 4, 5], [3, 9, 8]], 5)).contains("| x x 8 20 |")
  expect picture(request_for([[3, 4, 5], [3, 9, 8]], 6)).contains("| x 9 x 20 |")
}

test "no percentage gives away a total that's blank" {
  // If the 30 were shown to be 93.8%, its row's total would be 32, and the blank beside it 2.
  request = request_for([[0, 0, 2], [30, 0, 2], [0, 30, 9], [0, 30, 1]], 5)
  public = publish(Request { ..request, percent_of: :row }).public
  expect public.cells[1] == [30, 0, none, none]
  expect public.percents is some(rows) and rows[1] == [none, 0, none, none]

  turned = request_for([[0, 30, 0, 0], [0, 0, 30, 30], [2, 2, 9, 1]], 5)
  expect publish(Request { ..turned, percent_of: :column }).public.percents is some(percents)
    and percents.map(row => row[1]) == [none, 0, none, none]
}

test "asking for percentages changes nothing else about a table" {
  var rng = random.new(17)
  for _ in 0..500 {
    request = request_for(samples.random_counts(edit rng, 6), 5)
    for percent_of in percent.PercentOf.all {
      var made = publish(Request { ..request, percent_of })
      expect made.public.percents.take() is not none
      expect made == publish(request)
    }
  }
}
