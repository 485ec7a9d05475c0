// A slow, plain model of a reader who has all of a set's public tables. It knows nothing of planes
// or cycles, and just tries other sets.

pub type Figures = List<List<List<Int>>>
pub type Public = List<List<List<Int?>>>
pub type At = (Int, Int, Int)

// The parts' tables and then the whole's, with their totals.
pub fn true_figures(parts: Figures) -> Figures {
  var tables = copy parts
  tables.push(List.filled_by(parts[0].size, r => {
    List.filled_by(parts[0][0].size, c => parts.sum(rows => rows[r][c]))
  }))

  for edit rows in tables {
    rows.push(List.filled_by(rows[0].size, c => rows.sum(row => row[c])))
    for edit row in rows { row.push(row.sum()) }
  }

  tables
}

pub fn blanks(public: Public) -> List<At> {
  var found = List<At>()
  for t, rows in public {
    for r, row in rows {
      for c, cell in row {
        if cell is none { found.push((t, r, c)) }
      }
    }
  }

  found
}

// The three lines through a position. Each ends with its total.
pub fn lines_through(public: Public, at: At) -> List<List<At>> {
  (t, r, c) = at
  [
    List.filled_by(public.size, other => (Int(other), r, c)),
    List.filled_by(public[0].size, other => (t, Int(other), c)),
    List.filled_by(public[0][0].size, other => (t, r, Int(other))),
  ]
}

// Whether no other set fits that has another count in this blank. It only tries counts within 1 of
// the truth, which can make a blank look solved but never safe.
pub fn is_solved(truth: Figures, public: Public, at: At) -> Bool {
  // Trying few changes first keeps it from wandering off through a large set of blanks.
  for most_changes in [8, 12, 16, blanks(public).size] {
    var guess = copy truth, changed = List<At>()
    if try_changing(edit guess, edit changed, public, at, most_changes) { return false }
  }

  true
}

// Changes one blank, and then others, until every line adds up again.
fn try_changing(
  edit guess: Figures,
  edit changed: List<At>,
  public: Public,
  at: At,
  most_changes: Int,
  steps: [Int] = [1, -1],
) -> Bool {
  if changed.size == most_changes { return false }
  changed.push(at)
  for step in steps {
    guess[at.0][at.1][at.2] += step
    if guess[at.0][at.1][at.2] >= 1 and mend(edit guess, edit changed, public, most_changes) {
      return true
    }

    guess[at.0][at.1][at.2] -= step
  }

  _ = changed.pop()
  false
}

fn mend(edit guess: Figures, edit changed: List<At>, public: Public, most_changes: Int) -> Bool {
  choices = changed
    .flat_map(at => lines_through(public, at))
    .filter(line => excess(guess, line) != 0)
    .map(
      line => (line, line.filter(at => public[at.0][at.1][at.2] is none and not changed.has(at)))
    )
  (line, open) = choices.min_by(((_, open)) => open.size) else return true
  for at in open {
    step = excess(guess, line).sign() * if at == line[line.size - 1] { 1 } else { -1 }
    if try_changing(edit guess, edit changed, public, at, most_changes, [step]) { return true }
  }

  false
}

fn excess(guess: Figures, line: [At]) -> Int {
  figures = line.map(((t, r, c)) => guess[t][r][c])
  figures[..line.size - 1].sum() - figures[line.size - 1]
}

// Whether one of this blank's lines shows it to be below the minimum: with the minimum there, and
// just 1 in each other blank, the line would come to more than its total.
pub fn is_plainly_small(public: Public, at: At, minimum: Int) -> Bool {
  lines_through(public, at).any(line => {
    (t, r, c) = line[line.size - 1]
    total = public[t][r][c] else return false
    total < line[..line.size - 1].sum(other => {
      public[other.0][other.1][other.2] else if other == at { minimum } else { 1 }
    })
  })
}

// Whether a blank can be worked out, or is plainly small once the reader has filled in those that
// can in its lines.
pub fn is_given_away(truth: Figures, public: Public, at: At, minimum: Int) -> Bool {
  if is_solved(truth, public, at) { return true }

  var known = copy public
  for (t, r, c) in lines_through(public, at).flat_map(line => line) {
    if public[t][r][c] is none and is_solved(truth, public, (t, r, c)) {
      known[t][r][c] = truth[t][r][c]
    }
  }

  is_plainly_small(known, at, minimum)
}
