test "halves go up, and what's just short of a half goes down, however large the total" {
  // The last of these makes the largest total that a table can have.
  scale = each(1, 3, 1_000_003, 25_000_000_000)
  for tenths in 0..1000 {
    half = (2 * tenths + 1) * scale
    expect share(half, 2000 * scale) == Percent.units(tenths + 1)
    expect share(half - 1, 2000 * scale) == Percent.units(tenths)
  }
}

test "a blank has no percentage, and nor has a figure whose total is 0" {
  expect share(none, 61) is none and share(none, none) is none and share(0, 0) is none
}

test "of a blank total, only a 0 has a percentage" {
  expect share(0, none) == 0 and share(each(5, 30, 1_000_000_000), none) is none
}

test "the totals are treated like any other row and column" {
  public: List<List<Int?>> = [[10, 30, 40], [20, 20, 40], [30, 50, 80]]
  expect percents_for(public, :row) == [[25, 75, 100], [50, 50, 100], [37.5, 62.5, 100]]
  expect percents_for(public, :column) == [[33.3, 60, 50], [66.7, 40, 50], [100, 100, 100]]
  expect percents_for(public, none) is none
}
