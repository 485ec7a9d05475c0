// The last check that no blank in a set can be worked out. It shares no code with the search for
// blanks, so that a slip there can't fool it too.
part proofs/set_secrecy

import ./grid { Cell }
import ./request { Count }
import ./stack { Axis, Place, Stack, true_figure_in }

// A reader's guess at all of a set's tables, with their totals.
pub spec data Guess { tables: List<List<List<Int>>> }

// A reader can work out none of the blanks. `last` is the place of the whole's grand total.
pub spec fn keeps_every_secret(public: [List<List<Int?>>], last: Place) -> Bool {
  opaque
  every place: Place {
    if is_within(place, last) and is_blank(public, place) { is_secret(public, last, place) }
  }
}

// Two guesses fit the public tables, and disagree about this place.
spec fn is_secret(public: [List<List<Int?>>], last: Place, place: Place) -> Bool {
  any a: Guess {
    any b: Guess {
      fits(a, public, last) and fits(b, public, last) and a.at(place) != b.at(place)
    }
  }
}

// The guess adds up, has each figure that was published, and has at least 1 in each blank.
pub spec fn fits(guess: Guess, public: [List<List<Int?>>], last: Place) -> Bool {
  guess.adds_up(last) and every place: Place {
    if is_within(place, last) {
      if is_blank(public, place) {
        guess.at(place) >= 1
      } else {
        public[place.table][place.row][place.column] == guess.at(place)
      }
    }
  }
}

// Each row, each column and each position through the tables ends with the sum of its other cells.
pub spec fn Guess.adds_up(self, last: Place) -> Bool {
  opaque
  every place: Place {
    every axis: Axis {
      if is_within(place, last) { @line_adds_up(place, axis, last.on(axis)) }
    }
  }
}

spec fn Guess.line_adds_up(self, through: Place, axis: Axis, total: Int) -> Bool {
  @along(through, axis, total) == range_list(0, total).sum(at => @along(through, axis, at))
}

spec fn Guess.along(self, through: Place, axis: Axis, at: Int) -> Int {
  match axis {
    :table => @figure(at, through.row, through.column)
    :row => @figure(through.table, at, through.column)
    :column => @figure(through.table, through.row, at)
  }
}

spec fn Guess.at(self, place: Place) -> Int { @figure(place.table, place.row, place.column) }

pub spec fn Guess.figure(self, t: Int, r: Int, c: Int) -> Int {
  if 0 <= t < @tables.size and 0 <= r < @tables[t].size and 0 <= c < @tables[t][r].size {
    @tables[t][r][c]
  } else {
    0
  }
}

spec fn is_within(place: Place, last: Place) -> Bool {
  place.table <= last.table and place.row <= last.row and place.column <= last.column
}

pub spec fn is_blank(public: [List<List<Int?>>], place: Place) -> Bool {
  place.table >= public.size
    or place.row >= public[place.table].size
    or place.column >= public[place.table][place.row].size
    or public[place.table][place.row][place.column] is none
}

// A *shift* is a list of changes that turn the true set into another with the same public tables.
pub data Change { place: Place, amount: Int }

// Whether each of these is a shift, and every blank is changed by one of them.
pub fn shifts_every_blank(
  shifts: [List<Change>],
  truth: Stack,
  public: [List<List<Int?>>],
) -> Bool {
  proved require fits(Guess { tables: truth.tables }, public, truth.last)
  claim if result { keeps_every_secret(public, truth.last) }

  var changed = Set<Place>()
  for shift in shifts {
    invariant every place in changed { is_secret(public, truth.last, place) }

    if not is_shift(shift, truth, public) { return false }
    proof shift_keeps_secrets(shift, Guess { tables: truth.tables }, public, truth.last)
    for change in shift { changed.add(change.place) }
  }

  has_every_blank(changed, public, truth.last)
}

fn has_every_blank(places: Set<Place>, public: [List<List<Int?>>], last: Place) -> Bool {
  claim if result {
    every place: Place {
      if is_within(place, last) and is_blank(public, place) { places.has(place) }
    }
  }

  cells = grid.cells_of(last.row + 1, last.column + 1)
  for table in 0..last.table + 1 {
    is_covered = cells.all(cell => {
      public[table][cell.row][cell.column] is not none
        or places.has(Place { table, row: cell.row, column: cell.column })
    })

    if not is_covered { return false }
    prove every place: Place {
      if is_within(place, last) { cells.has(Cell { row: place.row, column: place.column }) }
    }
  }

  true
}

// Each change is to a blank, which ends up with another count of at least 1, and its lines add up.
fn is_shift(changes: [Change], truth: Stack, public: [List<List<Int?>>]) -> Bool {
  claim if result {
    every change in changes {
      is_sound(changes, change.place, Guess { tables: truth.tables }, public, truth.last)
    }
  }

  for at, change in changes {
    invariant every earlier in changes[..at] {
      is_sound(changes, earlier.place, Guess { tables: truth.tables }, public, truth.last)
    }

    place = change.place
    if not truth.has(place) or public[place.table][place.row][place.column] is not none {
      return false
    }

    amount = changes.sum(other => if other.place == place { other.amount } else { 0 })
    if amount == 0 or truth.at(place) + amount < 1 { return false }
    if excess(changes, place, :table, truth.last) != 0
        or excess(changes, place, :row, truth.last) != 0
        or excess(changes, place, :column, truth.last) != 0 {
      return false
    }
  }

  true
}

// How much more the changes add to a line's cells than to its total.
fn excess(changes: [Change], through: Place, axis: Axis, last: Place) -> Int {
  claim result == exact_excess(changes, through, axis, last.on(axis))

  var total = 0
  for change in changes {
    at = change.place.on(axis)
    if change.place != through.moved(axis, at) { continue }
    total += if at == last.on(axis) { -change.amount } else { change.amount }
  }

  total
}
