// Chooses the further cells to blank, so that no small count can be worked out.
//
// Finding the very cheapest choice is NP-hard, so this protects one count at a time, as cheaply as
// it can given the blanks so far.
import ./cycle
import ./exposure { exposed }
import ./grid { Cell, Grid }

pub fn further_blanks(counts: Grid, values: Grid, small: [Cell]) -> List<Cell> {
  var blanks = copy small
  var is_blank = counts.rows.map(row => row.map(_ => false))
  for cell in small { is_blank[cell.row][cell.column] = true }

  // Each new cycle joins lines that no cycle joined before, so there are fewer rounds than lines.
  while exposed(counts, blanks).first() is some(target) {
    cover = cycle.cheapest_cover(counts, values, is_blank, target)
    if cover.is_empty() { panic("an exposed blank isn't on a cycle yet") }
    for cell in cover { is_blank[cell.row][cell.column] = true }
    blanks.extend(cover)
  }

  blanks.split_off(small.size)
}
