// Why a shift keeps the blanks that it changes secret: the true set adds up, and so do the changes,
// so their sum is a second set that fits.
part of set_secrecy

pub proof fn true_set_adds_up(parts: [List<List<Count>>], truth: Guess, last: Place) {
  require parts.size == last.table
  require every numbers in parts {
    numbers.size == last.row and every row in numbers { row.size == last.column }
  }

  require every t in 0..=last.table {
    every r in 0..=last.row {
      every c in 0..=last.column { truth.figure(t, r, c) == true_figure_in(parts, t, r, c) }
    }
  }

  claim truth.adds_up(last)

  tables = range_list(0, last.table)
  rows = range_list(0, last.row)
  columns = range_list(0, last.column)
  prove every r in 0..=last.row {
    every c in 0..=last.column {
      truth.figure(last.table, r, c) == tables.sum(t => truth.figure(t, r, c))
    }
  }

  prove every t in 0..last.table {
    every c in 0..=last.column {
      truth.figure(t, last.row, c) == rows.sum(r => truth.figure(t, r, c))
    }
  }

  prove every t in 0..last.table {
    every r in 0..last.row {
      truth.figure(t, r, last.column) == columns.sum(c => truth.figure(t, r, c))
    }
  }

  // The other lines are sums of those.
  prove every t in 0..last.table {
    truth.figure(t, last.row, last.column) == columns.sum(c => truth.figure(t, last.row, c))
  } by {
    sum_by_rows_or_columns(
      rows,
      columns,
      (r, c) => truth.figure(t, r, c),
      r => truth.figure(t, r, last.column),
      c => truth.figure(t, last.row, c),
    )
  }

  prove every r in 0..=last.row {
    truth.figure(last.table, r, last.column) == columns.sum(c => truth.figure(last.table, r, c))
  } by {
    sum_by_rows_or_columns(
      tables,
      columns,
      (t, c) => truth.figure(t, r, c),
      t => truth.figure(t, r, last.column),
      c => truth.figure(last.table, r, c),
    )
  }

  prove every c in 0..=last.column {
    truth.figure(last.table, last.row, c) == rows.sum(r => truth.figure(last.table, r, c))
  } by {
    sum_by_rows_or_columns(
      tables,
      rows,
      (t, r) => truth.figure(t, r, c),
      t => truth.figure(t, last.row, c),
      r => truth.figure(last.table, r, c),
    )
  }
}

spec fn amount_at(change: Change, t: Int, r: Int, c: Int) -> Int {
  place = change.place
  if place.table == t and place.row == r and place.column == c { change.amount } else { 0 }
}

spec fn total_at(changes: [Change], t: Int, r: Int, c: Int) -> Int {
  changes.sum(change => amount_at(change, t, r, c))
}

spec fn is_in_line(place: Place, through: Place, axis: Axis) -> Bool {
  (axis is :table or place.table == through.table)
    and (axis is :row or place.row == through.row)
    and (axis is :column or place.column == through.column)
}

spec fn share(change: Change, through: Place, axis: Axis, total: Int) -> Int {
  if not is_in_line(change.place, through, axis) {
    0
  } else if change.place.on(axis) == total {
    -change.amount
  } else {
    change.amount
  }
}

spec fn exact_excess(changes: [Change], through: Place, axis: Axis, total: Int) -> Int {
  changes.sum(change => share(change, through, axis, total))
}

// What `is_shift` finds of each place that's changed.
spec fn is_sound(
  changes: [Change],
  place: Place,
  truth: Guess,
  public: [List<List<Int?>>],
  last: Place,
) -> Bool {
  amount = total_at(changes, place.table, place.row, place.column)
  is_within(place, last)
    and is_blank(public, place)
    and amount != 0
    and truth.at(place) + amount >= 1
    and exact_excess(changes, place, :table, last.table) == 0
    and exact_excess(changes, place, :row, last.row) == 0
    and exact_excess(changes, place, :column, last.column) == 0
}

spec fn shifted(truth: Guess, changes: [Change], last: Place) -> Guess {
  opaque

  claim every t in 0..=last.table {
    every r in 0..=last.row {
      every c in 0..=last.column {
        result.figure(t, r, c) == truth.figure(t, r, c) + total_at(changes, t, r, c)
      }
    }
  }

  Guess {
    tables: range_list(0, last.table + 1).map(t => range_list(0, last.row + 1).map(r => {
      range_list(0, last.column + 1).map(c => truth.figure(t, r, c) + total_at(changes, t, r, c))
    })),
  }
}

spec fn amount_along(change: Change, through: Place, axis: Axis, at: Int) -> Int {
  if is_in_line(change.place, through, axis) and change.place.on(axis) == at {
    change.amount
  } else {
    0
  }
}

spec fn total_along(changes: [Change], through: Place, axis: Axis, at: Int) -> Int {
  changes.sum(change => amount_along(change, through, axis, at))
}

// Adding up the changes place by place comes to the same as adding them up one by one.
proof fn excess_by_places(changes: [Change], through: Place, axis: Axis, total: Int) {
  require total >= 0, every change in changes { change.place.on(axis) <= total }
  claim exact_excess(changes, through, axis, total)
    == range_list(0, total).sum(at => total_along(changes, through, axis, at))
      - total_along(changes, through, axis, total)

  cells = range_list(0, total)
  prove every change in changes {
    share(change, through, axis, total) + amount_along(change, through, axis, total)
      == cells.sum(at => amount_along(change, through, axis, at))
  } by {
    if change.place.on(axis) < total {
      sum_differs_at(
        cells,
        change.place.on(axis),
        at => amount_along(change, through, axis, at),
        _ => 0,
      )
    }
  }

  sum_by_rows_or_columns(
    changes,
    cells,
    (change, at) => amount_along(change, through, axis, at),
    change => share(change, through, axis, total) + amount_along(change, through, axis, total),
    at => total_along(changes, through, axis, at),
  )
}

proof fn shifted_line_adds_up(
  changes: [Change],
  truth: Guess,
  last: Place,
  through: Place,
  axis: Axis,
) {
  require is_within(through, last), truth.line_adds_up(through, axis, last.on(axis))
  require every change in changes {
    is_within(change.place, last) and exact_excess(changes, change.place, axis, last.on(axis)) == 0
  }

  claim shifted(truth, changes, last).line_adds_up(through, axis, last.on(axis))

  total = last.on(axis)
  other = shifted(truth, changes, last)

  // Either the line has a change, and was checked along with it, or it has none.
  if changes.find_where(change => is_in_line(change.place, through, axis)) is some(at) {
    sum_same(
      changes,
      change => share(change, through, axis, total),
      change => share(change, changes[at].place, axis, total),
    )
  } else {
    sum_same(changes, change => share(change, through, axis, total), _ => 0)
  }

  prove exact_excess(changes, through, axis, total) == 0
  excess_by_places(changes, through, axis, total)
  prove every at in 0..=total {
    other.along(through, axis, at)
      == truth.along(through, axis, at) + total_along(changes, through, axis, at)
  } by {
    t = if axis is :table { at } else { Int(through.table) }
    r = if axis is :row { at } else { Int(through.row) }
    c = if axis is :column { at } else { Int(through.column) }
    sum_same(
      changes,
      change => amount_along(change, through, axis, at),
      change => amount_at(change, t, r, c),
    )
    prove other.figure(t, r, c) == truth.figure(t, r, c) + total_at(changes, t, r, c)
  }
}

proof fn shift_keeps_secrets(
  changes: [Change],
  truth: Guess,
  public: [List<List<Int?>>],
  last: Place,
) {
  require fits(truth, public, last)
  require every change in changes { is_sound(changes, change.place, truth, public, last) }
  claim every change in changes { is_secret(public, last, change.place) }

  other = shifted(truth, changes, last)
  prove every place: Place {
    every axis: Axis {
      if is_within(place, last) { other.line_adds_up(place, axis, last.on(axis)) }
    }
  } by {
    if is_within(place, last) { shifted_line_adds_up(changes, truth, last, place, axis) }
  }

  prove every place: Place {
    if is_within(place, last) {
      other.at(place) == truth.at(place) or (is_blank(public, place) and other.at(place) >= 1)
    }
  } by {
    if changes.find_where(change => change.place == place) is none {
      sum_same(changes, change => amount_at(change, place.table, place.row, place.column), _ => 0)
    }
  }

  prove fits(other, public, last)  // So it and the truth are the two guesses.
}
