const shape = Shape { rows: 3, columns: 4 }

test "a position counts from 1 at the top left" {
  expect shape.cell_at(Position { row: 1, column: 1 }) == 0
  expect "{shape.position(6)}" == "2,3"
  expect shape.has(Position { row: 3, column: 4 })
  expect not shape.has(Position { row: 4, column: 3 })
  expect not shape.has(Position { row: 0, column: 1 })
}

test "a position is written as ROW,COLUMN" {
  expect Position.read("2,13") == Position { row: 2, column: 13 }
  expect Position.read(each("", "2", "2,", "2,3,4", "2.5,3")) is none
}

test "neighbors don't wrap from one row to the next" {
  expect shape.neighbors(5) == [1, 4, 6, 9]
  expect shape.neighbors(3) == [none, 2, none, 7]
  expect shape.neighbors(8) == [4, none, 9, none]
}

test "corners don't wrap from one row to the next" {
  expect shape.corners(5) == [0, 2, 8, 10]
  expect shape.corners(4) == [none, 1, none, 9]
  expect shape.corners(3) == [none, none, 6, none]
}

test "the rim is all but the inner cells" {
  cell = each(0..12)
  expect shape.is_on_rim(cell) == (cell != 5 and cell != 6)
}
