// Chooses the further cells to blank, so that no small count can be worked out, and no row or
// column shows it to be small.
//
// Finding the very cheapest choice is NP-hard. So this protects one count at a time, as cheaply as
// it can given the blanks so far, and then gives back the cells that turned out not to be needed.
import ./cycle { is_marked }
import ./exposure { exposed, tight_lines }
import ./grid { Cell, Grid }

// Returns each further blank, with a small count that would be at risk without it.
pub fn further_blanks(counts: Grid, values: Grid, small: [Cell], minimum: Int) -> Map<Cell, Cell> {
  claim every cell, protected in result {
    counts.is_positive_at(cell) and not small.has(cell) and small.has(protected)
  }

  // Hide the exact counts first, and if that leaves no line tight, stop. Tables have been published
  // with just those blanks, and a reader could compare them with any other choice.
  further = choose(counts, values, small, :secrecy, [])
  taken = further.keys()
  if tight_lines(counts, small + taken, minimum).is_empty() { return further }

  choose(counts, values, small, :secrecy_and_headroom(minimum), taken)
}

// That no small count can be worked out, or also that no line shows one to be below this minimum.
type Goal = secrecy | secrecy_and_headroom(minimum: Int)

// Protects every small count, beginning with the cells that are already taken.
fn choose(counts: Grid, values: Grid, small: [Cell], goal: Goal, taken: [Cell]) -> Map<Cell, Cell> {
  claim every cell, protected in result {
    (taken.has(cell) or (counts.is_positive_at(cell) and not small.has(cell)))
      and small.has(protected)
  }

  further = cover_and_trim(counts, values, small, goal, taken)

  // A count may lean on a total just because it was blank already. If only such counts still need
  // that total, give it back, and cover them with other cells.
  totals = further.keys().filter(cell => counts.is_total(cell))
  needed_totals =
    keep_needed(counts, values, small, goal, totals, spare: spare_cells(counts, small))
  if needed_totals.size == totals.size { return further }

  kept = further.keys().filter(cell => not counts.is_total(cell) or needed_totals.has(cell))
  cover_and_trim(counts, values, small, goal, kept)
}

// All the cells that could be blanked before resorting to a total.
fn spare_cells(counts: Grid, small: [Cell]) -> List<Cell> {
  small_cells = Set.of(small)
  counts.cells().filter(cell => {
    counts.at(cell) > 0 and not counts.is_total(cell) and not small_cells.has(cell)
  })
}

fn cover_and_trim(
  counts: Grid,
  values: Grid,
  small: [Cell],
  goal: Goal,
  taken: [Cell],
) -> Map<Cell, Cell> {
  keep_needed(counts, values, small, goal, cover_each(counts, values, small, goal, taken))
}

// Adds to the cells that are already taken, until every small count is protected.
fn cover_each(
  counts: Grid,
  values: Grid,
  small: [Cell],
  goal: Goal,
  taken: [Cell] = [],
) -> List<Cell> {
  claim every cell in result {
    taken.has(cell) or (counts.is_positive_at(cell) and not small.has(cell))
  }

  var blanks = small + taken
  var is_blank = counts.rows.map(row => row.map(_ => false))
  mark_all(edit is_blank, blanks)

  // Each new cycle joins lines that no cycle joined before, so there are fewer rounds than lines.
  while first_at_risk(counts, blanks, small, :secrecy) is some(target) {
    cover = cycle.cheapest_cover(counts, values, is_blank, target)
    if cover.is_empty() { panic("an exposed blank isn't on a cycle yet") }
    mark_all(edit is_blank, cover)
    blanks.extend(cover)
  }

  :secrecy_and_headroom(minimum) = goal else return blanks.split_off(small.size)

  // A taken cell that's exposed is no help to its line. One cover may serve several lines, and then
  // the later ones' are empty.
  for tight in tight_lines(counts, without(blanks, exposed(counts, blanks)), minimum) {
    invariant every cell in small { is_marked(is_blank, cell) }

    cover = cycle.cheapest_headroom(counts, values, is_blank, tight.line, minimum)
    mark_all(edit is_blank, cover)
    blanks.extend(cover)
  }

  blanks.split_off(small.size)
}

fn mark_all(edit marks: List<List<Bool>>, cells: [Cell]) {
  claim every cell: Cell {
    is_marked(marks, cell) == (is_marked(old marks, cell) or cells.has(cell))
  }

  for cell in cells { marks[cell.row][cell.column] = true }
}

// Tries to do without each candidate, from the most valuable to the least, supposing that the spare
// cells are blank too. One pass is enough, since a cell that's needed stays needed when others are
// given back. And each one that's kept is safe itself, since one that a reader could fill in
// would protect nothing.
fn keep_needed(
  counts: Grid,
  values: Grid,
  small: [Cell],
  goal: Goal,
  candidates: [Cell],
  spare: [Cell] = [],
) -> Map<Cell, Cell> {
  claim every cell, protected in result { candidates.has(cell) and small.has(protected) }

  ranked = candidates.sorted_by(cell => cycle.loss_of(values, cell))
  var needed = Map<Cell, Cell>()
  var blanks = small + spare + ranked
  for at, candidate in reverse ranked {
    // Only candidates that have been kept come after this one, so the others don't move.
    _ = blanks.swap_remove(small.size + spare.size + at)
    if first_at_risk(counts, blanks, small, goal) is some(protected) {
      needed[candidate] = protected
      blanks.push(candidate)
    }
  }

  needed
}

// Returns a small count that's exposed. Or else, if the goal is headroom too, one whose line is
// tight once a reader has filled in the blanks that are. The small counts come first in `blanks`,
// so if any is exposed, the first exposed blank is one.
fn first_at_risk(counts: Grid, blanks: [Cell], small: [Cell], goal: Goal) -> Cell? {
  claim if result is some(cell) { small.has(cell) }

  solved = exposed(counts, blanks)
  if solved.first() is some(first) and small.has(first) { return first }
  :secrecy_and_headroom(minimum) = goal else return none

  tight = try tight_lines(counts, without(blanks, solved), minimum).first()
  if not small.has(tight.first_blank) { panic("a tight line's blanks are all small") }
  tight.first_blank
}

fn without(cells: [Cell], others: [Cell]) -> List<Cell> {
  removed = Set.of(others)
  cells.filter(cell => not removed.has(cell))
}
