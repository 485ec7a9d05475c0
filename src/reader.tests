// Two slow, plain models of a reader who tries to work out the blanks. They know nothing of graphs,
// and just try other tables.

// Returns the positions of the blanks that have the same count in every table that fits the public
// one. Both tables include their totals.
//
// It only tries tables whose counts are within 1 of the truth, which can make a blank look exposed
// but never safe.
pub fn solved_blanks(truth: [List<Int>], public: [List<Int?>]) -> List<(Int, Int)> {
  blanks = blank_positions(public)
  var guess = copy truth, unsolved = Set<(Int, Int)>()
  try_guesses(truth, blanks, 0, edit guess, edit unsolved)
  blanks.filter(blank => not unsolved.has(blank))
}

fn blank_positions(public: [List<Int?>]) -> List<(Int, Int)> {
  var blanks = List<(Int, Int)>()
  for row, cells in public {
    for column, cell in cells {
      if cell is none { blanks.push((row, column)) }
    }
  }

  blanks
}

fn try_guesses(
  truth: [List<Int>],
  blanks: [(Int, Int)],
  done: Int,
  edit guess: List<List<Int>>,
  edit unsolved: Set<(Int, Int)>,
) {
  (row, column) = blanks.get(done) else {
    for (r, c) in blanks {
      if guess[r][c] != truth[r][c] { unsolved.add((r, c)) }
    }

    return
  }

  ends_row = blanks[done + 1..].all(((r, _)) => r != row)
  ends_column = blanks[done + 1..].all(((_, c)) => c != column)
  for count in max(truth[row][column] - 1, 1)..=truth[row][column] + 1 {
    guess[row][column] = count
    if ends_row and not adds_up(guess[row]) { continue }
    if ends_column and not adds_up(guess.map(cells => cells[column])) { continue }
    try_guesses(truth, blanks, done + 1, edit guess, edit unsolved)
  }
}

fn adds_up(line: [Int]) -> Bool { line[..line.size - 1].sum() == line[line.size - 1] }

// Gives the same answer as `solved_blanks`, on tables that are too large for it. For each blank, it
// changes the count by 1, and then changes other blanks until the table adds up again.
pub fn solved_by_mending(truth: [List<Int>], public: [List<Int?>]) -> List<(Int, Int)> {
  blank_positions(public).filter(((row, column)) => is_solved(truth, public, row, column))
}

fn is_solved(truth: [List<Int>], public: [List<Int?>], row: Int, column: Int) -> Bool {
  for count in [truth[row][column] - 1, truth[row][column] + 1] {
    if count < 1 { continue }
    var attempt = Attempt { guess: copy truth, start: (row, column) }
    attempt.guess[row][column] = count
    if attempt.mend(public, :column(column)) and all_adds_up(attempt.guess) { return false }
  }

  true
}

type Line = row(Int) | column(Int)
type Attempt { guess: List<List<Int>>, start: (Int, Int), tried: Set<Line> = Set() }

// Makes a line add up by changing one of its blanks, and then mends that blank's other line.
fn Attempt.mend(edit self, public: [List<Int?>], line: Line) -> Bool {
  if adds_up(figures_in(@guess, line)) { return true }
  if not @tried.add(line) { return false }

  crossings = match line {
    :row(row) => List.filled_by(public[0].size, column => (row, Int(column), Line.column(column)))
    :column(column) => List.filled_by(public.size, row => (Int(row), column, Line.row(row)))
  }

  for (row, column, other_line) in crossings {
    if public[row][column] is not none or (row, column) == @start { continue }
    for step in [-1, 1] {
      @guess[row][column] += step
      if @guess[row][column] >= 1
          and adds_up(figures_in(@guess, line))
          and @mend(public, other_line) {
        return true
      }

      @guess[row][column] -= step
    }
  }

  false
}

fn figures_in(table: [List<Int>], line: Line) -> List<Int> {
  match line {
    :row(row) => table[row]
    :column(column) => table.map(cells => cells[column])
  }
}

fn all_adds_up(table: [List<Int>]) -> Bool {
  table.all(row => adds_up(row))
    and every column in 0..table[0].size { adds_up(figures_in(table, :column(column))) }
}

// Whether this blank's row or column shows it to be below the minimum: with the minimum there, and
// just 1 in each other blank, the line would come to more than its total.
fn is_plainly_small(public: [List<Int?>], row: Int, column: Int, minimum: Int) -> Bool {
  var least = public.map(cells => cells.map(cell => cell else 1))
  least[row][column] = minimum
  (public[row][public[row].size - 1] is not none and exceeds_total(least[row]))
    or (public[public.size - 1][column] is not none
      and exceeds_total(figures_in(least, :column(column))))
}

fn exceeds_total(line: [Int]) -> Bool { line[..line.size - 1].sum() > line[line.size - 1] }

pub fn plainly_small_blanks(public: [List<Int?>], minimum: Int) -> List<(Int, Int)> {
  blank_positions(public).filter(((row, column)) => is_plainly_small(public, row, column, minimum))
}

// Whether a blank can be worked out, or is plainly small once the reader has filled in those that
// can in its row and its column.
pub fn is_given_away(
  truth: [List<Int>],
  public: [List<Int?>],
  row: Int,
  column: Int,
  minimum: Int,
) -> Bool {
  if is_solved(truth, public, row, column) { return true }

  var known = copy public
  for (r, c) in blank_positions(public) {
    if (r == row or c == column) and is_solved(truth, public, r, c) { known[r][c] = truth[r][c] }
  }

  is_plainly_small(known, row, column, minimum)
}
