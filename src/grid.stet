// The geometry of a survey's grid: where its cells are, and which of them touch.

// A cell's index in a list that holds the grid row by row.
pub type Cell = Size

pub type Length = Size where it >= 1
pub data Shape { rows: Length, columns: Length } where rows * columns <= Size.largest()

// A place as the user writes it, counting from 1 at the top left. It may be outside the grid.
pub data Position { row: Int, column: Int }

pub Position is Shown {
  fn text(self) -> Text { "{@row},{@column}" }
}

pub Position is FromText {
  misfit = "must be ROW,COLUMN"

  fn read(text: Str) -> Position? {
    (row, some(column)) = text.cut(',') else return none
    Position { row: try row.to_int(), column: try column.to_int() }
  }
}

pub fn Shape.cell_count(self) -> Size { @rows * @columns }

pub fn Shape.has(self, position: Position) -> Bool {
  1 <= position.row <= @rows and 1 <= position.column <= @columns
}

pub fn Shape.cell_at(self, position: Position) -> Cell {
  require @has(position)
  claim result < @cell_count() and @position(result) == position

  (position.row - 1) * @columns + position.column - 1
}

pub fn Shape.position(self, cell: Cell) -> Position {
  // Cells are numbered in reading order. The claims about the dam, the start and the roads rely on
  // it.
  claim 1 <= result.column <= @columns and cell == (result.row - 1) * @columns + result.column - 1
  claim @has(result) == (cell < @cell_count())

  Position { row: cell / @columns + 1, column: cell % @columns + 1 }
}

// The rim is the outermost cells, beyond which nothing was surveyed.
pub fn Shape.is_on_rim(self, cell: Cell) -> Bool {
  claim if cell < @cell_count() { result == @neighbors(cell).has(none) }

  Position { row, column } = @position(cell)
  row == 1 or row == @rows or column == 1 or column == @columns
}

pub fn Shape.rim(self) -> List<Cell> {
  claim every cell: Cell {
    result.has(cell) == (cell < @cell_count() and @is_on_rim(cell))
  }

  var rim = List<Cell>()
  for cell in 0..@cell_count() {
    if @is_on_rim(cell) { rim.push(cell) }
  }

  rim
}

// Two cells share an edge if they're one row or one column apart, and not both.
pub spec fn Shape.share_edge(self, a: Cell, b: Cell) -> Bool {
  rows_apart = (a / @columns - b / @columns).abs()
  columns_apart = (a % @columns - b % @columns).abs()
  a < @cell_count() and b < @cell_count() and rows_apart + columns_apart == 1
}

// The cells above, to the left, to the right and below, with none for a side that's off the grid.
pub fn Shape.neighbors(self, cell: Cell) -> [Cell?; 4] {
  require cell < @cell_count()
  claim every side in result {
    if side is some(other) { @share_edge(cell, other) }
  }

  claim every other: Cell {
    if @share_edge(cell, other) { result.has(other) }
  }

  column = cell % @columns
  [
    if cell >= @columns { cell - @columns } else { none },
    if column > 0 { cell - 1 } else { none },
    if column + 1 < @columns { cell + 1 } else { none },
    if cell + @columns < @cell_count() { cell + @columns } else { none },
  ]
}

// Two cells share just a corner if they're one row and one column apart.
pub spec fn Shape.share_corner(self, a: Cell, b: Cell) -> Bool {
  rows_apart = (a / @columns - b / @columns).abs()
  columns_apart = (a % @columns - b % @columns).abs()
  a < @cell_count() and b < @cell_count() and rows_apart == 1 and columns_apart == 1
}

// The cells across each corner, in reading order, with none for one that's off the grid.
pub fn Shape.corners(self, cell: Cell) -> [Cell?; 4] {
  require cell < @cell_count()
  claim every other: Cell { result.has(other) == @share_corner(cell, other) }

  (above, below) = (cell >= @columns, cell + @columns < @cell_count())
  (left, right) = (cell % @columns > 0, cell % @columns + 1 < @columns)
  [
    if above and left { cell - @columns - 1 } else { none },
    if above and right { cell - @columns + 1 } else { none },
    if below and left { cell + @columns - 1 } else { none },
    if below and right { cell + @columns + 1 } else { none },
  ]
}
