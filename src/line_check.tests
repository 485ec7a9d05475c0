// At a minimum of 1, no blank can be shown to be small.
test "the check finds a lone blank in a row or in a column" {
  expect not rows_and_columns_are_safe([[none, 1], [none, 2]], 2, 1)
  expect not rows_and_columns_are_safe([[none, none], [1, 2]], 2, 1)
  expect rows_and_columns_are_safe([[none, none], [none, none]], 2, 1)
}

test "each kind of line needs blanks that add up to enough for one to reach the minimum" {
  total = each(5, 6)
  line: List<Int?> = [none, none, total]
  turned = line.map(cell => List.filled(2, cell))
  expect rows_and_columns_are_safe([line, line], 3, 5) == (total == 6)
  expect rows_and_columns_are_safe(turned, 2, 5) == (total == 6)
  expect lines_through_are_safe(turned.map(row => [row]), 1, 2, 5) == (total == 6)
}

test "the check finds a blank that's alone in its position through a set" {
  expect not lines_through_are_safe([[[7, none]], [[8, 9]], [[15, 30]]], 1, 2, 1)
}
