// Two parts with one row of two counts, of which the first is 1.
fn truth() -> Stack { stack.with_whole([[[1, 7]], [[8, 9]]], 1, 2) }

// Changes the first two tables' first two columns, in both rows.
fn cube(amount: Int) -> List<Change> {
  var changes = List<Change>()
  for table in 0..2 {
    for row in 0..2 {
      for column in 0..2 {
        place = Place { table, row, column }
        changes.push(Change { place, amount: if table == column { amount } else { -amount } })
      }
    }
  }

  changes
}

fn blanking(changes: [Change]) -> List<List<List<Int?>>> {
  var public = truth().tables.map(rows => rows.map(row => row.map(count => some(count))))
  for Change { place, .. } in changes { public[place.table][place.row][place.column] = none }
  public
}

test "a cube of blanks can shift, so long as each keeps at least 1" {
  amount = each(-1..=7)
  expect shifts_every_blank([cube(amount)], truth(), blanking(cube(1))) == (1 <= amount <= 6)
}

test "changes aren't a shift if they only add up along two axes" {
  axis = each(Axis.all)
  face = cube(1).filter(change => change.place.on(axis) == 0)
  expect not shifts_every_blank([face], truth(), blanking(face))
}

test "changes aren't a shift if they move a published figure, or cancel each other" {
  expect not shifts_every_blank([cube(1)], truth(), blanking(cube(1)[1..]))
  expect not shifts_every_blank([cube(1) + cube(-1)], truth(), blanking(cube(1)))
}

test "a blank that no shift changes is found" {
  stray = Change { place: truth().last, amount: 1 }
  expect not shifts_every_blank([cube(1)], truth(), blanking(cube(1) + [stray]))
}
