// The last check that no blank in a set can be worked out. It shares no code with the search for
// blanks, so that a slip there can't fool it too.
import ./stack { Axis, Place, Stack }

// A *shift* is a list of changes that turn the true set into another with the same public tables.
pub data Change { place: Place, amount: Int }

// Whether each of these is a shift, and every blank is changed by one of them.
pub fn shifts_every_blank(
  shifts: [List<Change>],
  truth: Stack,
  public: [List<List<Int?>>],
) -> Bool {
  var changed = Set<Place>()
  for shift in shifts {
    if not is_shift(shift, truth, public) { return false }
    for change in shift { changed.add(change.place) }
  }

  every table in 0..=truth.last.table {
    every row in 0..=truth.last.row {
      every column in 0..=truth.last.column {
        public[table][row][column] is not none or changed.has(Place { table, row, column })
      }
    }
  }
}

// Each change is to a blank, which ends up with another count of at least 1, and its lines add up.
fn is_shift(changes: [Change], truth: Stack, public: [List<List<Int?>>]) -> Bool {
  for change in changes {
    place = change.place
    if not truth.has(place) or public[place.table][place.row][place.column] is not none {
      return false
    }

    amount = changes.sum(other => if other.place == place { other.amount } else { 0 })
    if amount == 0 or truth.at(place) + amount < 1 { return false }
    if not Axis.all.all(axis => excess(changes, place, axis, truth.last) == 0) { return false }
  }

  true
}

// How much more the changes add to a line's cells than to its total.
fn excess(changes: [Change], through: Place, axis: Axis, last: Place) -> Int {
  changes.sum(change => {
    at = change.place.on(axis)
    if change.place != through.moved(axis, at) {
      0
    } else if at == last.on(axis) {
      -change.amount
    } else {
      change.amount
    }
  })
}
