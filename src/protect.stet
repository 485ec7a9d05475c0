// Chooses the further cells to blank, so that no small count can be worked out.
//
// Finding the very cheapest choice is NP-hard. So this protects one count at a time, as cheaply as
// it can given the blanks so far, and then gives back the cells that turned out not to be needed.
import ./cycle { is_marked }
import ./exposure { exposed }
import ./grid { Cell, Grid }

// Returns each further blank, with a small count that could be worked out without it.
pub fn further_blanks(counts: Grid, values: Grid, small: [Cell]) -> Map<Cell, Cell> {
  claim every cell, protected in result {
    counts.is_positive_at(cell) and not small.has(cell) and small.has(protected)
  }

  further = cover_and_trim(counts, values, small, [])

  // A count may lean on a total just because it was blank already. If only such counts still need
  // that total, give it back, and cover them with other cells.
  totals = further.keys().filter(cell => counts.is_total(cell))
  needed_totals = keep_needed(counts, values, small, totals, spare: spare_cells(counts, small))
  if needed_totals.size == totals.size { return further }

  kept = further.keys().filter(cell => not counts.is_total(cell) or needed_totals.has(cell))
  cover_and_trim(counts, values, small, kept)
}

// All the cells that could be blanked before resorting to a total.
fn spare_cells(counts: Grid, small: [Cell]) -> List<Cell> {
  small_cells = Set.of(small)
  counts.cells().filter(cell => {
    counts.at(cell) > 0 and not counts.is_total(cell) and not small_cells.has(cell)
  })
}

fn cover_and_trim(counts: Grid, values: Grid, small: [Cell], taken: [Cell]) -> Map<Cell, Cell> {
  keep_needed(counts, values, small, cover_each(counts, values, small, taken))
}

// Adds to the cells that are already taken, until every small count is protected.
fn cover_each(counts: Grid, values: Grid, small: [Cell], taken: [Cell] = []) -> List<Cell> {
  claim every cell in result {
    taken.has(cell) or (counts.is_positive_at(cell) and not small.has(cell))
  }

  var blanks = small + taken
  var is_blank = counts.rows.map(row => row.map(_ => false))
  mark_all(edit is_blank, blanks)

  // Each new cycle joins lines that no cycle joined before, so there are fewer rounds than lines.
  while first_exposed_small(counts, blanks, small) is some(target) {
    invariant every cell in small { is_marked(is_blank, cell) }

    cover = cycle.cheapest_cover(counts, values, is_blank, target)
    if cover.is_empty() { panic("an exposed blank isn't on a cycle yet") }
    mark_all(edit is_blank, cover)
    blanks.extend(cover)
  }

  blanks.split_off(small.size)
}

fn mark_all(edit marks: List<List<Bool>>, cells: [Cell]) {
  claim every cell: Cell {
    is_marked(marks, cell) == (is_marked(old marks, cell) or cells.has(cell))
  }

  for cell in cells { marks[cell.row][cell.column] = true }
}

// Tries to do without each candidate, from the most valuable to the least, supposing that the spare
// cells are blank too. One pass is enough, since a cell that's needed stays needed when others are
// given back. And each one that's kept is safe itself, since it's on the cycle that protects its
// small count.
fn keep_needed(
  counts: Grid,
  values: Grid,
  small: [Cell],
  candidates: [Cell],
  spare: [Cell] = [],
) -> Map<Cell, Cell> {
  claim every cell, protected in result { candidates.has(cell) and small.has(protected) }

  ranked = candidates.sorted_by(cell => cycle.loss_of(values, cell))
  var needed = Map<Cell, Cell>()
  var blanks = small + spare + ranked
  for at, candidate in reverse ranked {
    // Only candidates that have been kept come after this one, so the others don't move.
    _ = blanks.swap_remove(small.size + spare.size + at)
    if first_exposed_small(counts, blanks, small) is some(protected) {
      needed[candidate] = protected
      blanks.push(candidate)
    }
  }

  needed
}

// The small counts come first in `blanks`, so if any is exposed, the first exposed blank is one.
fn first_exposed_small(counts: Grid, blanks: [Cell], small: [Cell]) -> Cell? {
  claim if result is some(cell) { small.has(cell) }

  first = try exposed(counts, blanks).first()
  if small.has(first) { first } else { none }
}
