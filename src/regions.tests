const shape = Shape { rows: 2, columns: 3 }

test "a region stops at corners and at the end of a row" {
  var is_open: List<Bool> = [false, true, true, true, false, false]
  expect remove_region(shape, edit is_open, [1]) == [1, 2]
  expect is_open == [false, false, false, true, false, false]
}

test "a closed or repeated seed adds nothing" {
  var is_open: List<Bool> = [false, true, true, true, false, false]
  expect remove_region(shape, edit is_open, [0, 3, 3]) == [3]
}
