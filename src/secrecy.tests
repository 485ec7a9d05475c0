const square: List<List<Int?>> = [[none, none, 11], [none, none, 16], [12, 15, 27]]
const truth: List<List<Int>> = [[3, 8, 11], [9, 7, 16], [12, 15, 27]]

test "a square can drift either way, by any amount" {
  by = each(1, -1, 40)
  expect is_drift([[by, -by, 0], [-by, by, 0], [0, 0, 0]], truth, square, 3)
}

test "changes aren't a drift if they skip a blank, break a total or move a published figure" {
  changes: List<List<Int>> = each(
    [[0, 0, 0], [0, 0, 0], [0, 0, 0]],
    [[1, 1, 0], [-1, -1, 0], [0, 0, 0]],
    [[1, -1, 0], [1, -1, 0], [0, 0, 0]],
    [[1, 1, 2], [1, 1, 2], [2, 2, 4]],
  )
  expect not is_drift(changes, truth, square, 3)
}

test "a 1 can only drift upward" {
  ones: List<List<Int>> = [[1, 10, 11], [11, 5, 16], [12, 15, 27]]
  expect is_drift([[1, -1, 0], [-1, 1, 0], [0, 0, 0]], ones, square, 3)
  expect not is_drift([[-1, 1, 0], [1, -1, 0], [0, 0, 0]], ones, square, 3)
}
