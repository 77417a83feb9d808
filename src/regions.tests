import ./grid { Shape }

const shape = Shape { rows: 2, columns: 3 }

test "a region stops at corners and at the end of a row" {
  var is_open: List<Bool> = [false, true, true, true, false, false]
  expect remove_region(Moves { shape, mover: :water }, edit is_open, [1]) == [1, 2]
  expect is_open == [false, false, false, true, false, false]
}

test "a closed or repeated seed adds nothing" {
  var is_open: List<Bool> = [false, true, true, true, false, false]
  expect remove_region(Moves { shape, mover: :water }, edit is_open, [0, 3, 3]) == [3]
}

test "a walk crosses a corner only if both cells are on the dam" {
  is_dam: List<Bool> = [true, each(false, true), false, each(false, true), true, false]
  var is_open: List<Bool> = [false, true, true, true, false, false]
  region = remove_region(Moves { shape, mover: :walker(is_dam) }, edit is_open, [1])
  expect region.has(3) == (is_dam[1] and is_dam[3])
}
