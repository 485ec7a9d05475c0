// A slow, plain model of a reader who tries to work out the blanks. It knows nothing of graphs, and
// just tries other tables.

// Returns the positions of the blanks that have the same count in every table that fits the public
// one. Both tables include their totals.
//
// It only tries tables whose counts are within 1 of the truth, which can make a blank look exposed
// but never safe.
pub fn solved_blanks(truth: [List<Int>], public: [List<Int?>]) -> List<(Int, Int)> {
  var blanks = List<(Int, Int)>()
  for row, cells in public {
    for column, cell in cells {
      if cell is none { blanks.push((row, column)) }
    }
  }

  var guess = copy truth, unsolved = Set<(Int, Int)>()
  try_guesses(truth, blanks, 0, edit guess, edit unsolved)
  blanks.filter(blank => not unsolved.has(blank))
}

fn try_guesses(
  truth: [List<Int>],
  blanks: [(Int, Int)],
  done: Int,
  edit guess: List<List<Int>>,
  edit unsolved: Set<(Int, Int)>,
) {
  (row, column) = blanks.get(done) else {
    for (r, c) in blanks {
      if guess[r][c] != truth[r][c] { unsolved.add((r, c)) }
    }

    return
  }

  ends_row = blanks[done + 1..].all(((r, _)) => r != row)
  ends_column = blanks[done + 1..].all(((_, c)) => c != column)
  for count in max(truth[row][column] - 1, 1)..=truth[row][column] + 1 {
    guess[row][column] = count
    if ends_row and not adds_up(guess[row]) { continue }
    if ends_column and not adds_up(guess.map(cells => cells[column])) { continue }
    try_guesses(truth, blanks, done + 1, edit guess, edit unsolved)
  }
}

fn adds_up(line: [Int]) -> Bool { line[..line.size - 1].sum() == line[line.size - 1] }
