// Turns a dam line into the cells that the dam stands on.
import ./grid { Cell, Position, Shape }

// Straight stretches of dam join each point to the next. A single point is a dam of one cell.
pub data Line { points: List<Position> } where points.size >= 1

pub Line is Shown {
  fn text(self) -> Text { @points.map(point => "{point}").join(":") }
}

pub Line is FromText {
  misfit = "must be ROW,COLUMN:ROW,COLUMN, with more points for a dam that bends"

  fn read(text: Str) -> Line? {
    var points = List<Position>()
    for point in text.split(':') { points.push(try Position.read(point)) }
    Line { points }
  }
}

// The rule itself: a dam stands on the cells of its lines, and on no others.
pub spec fn is_footprint(shape: Shape, lines: [Line], is_dam: [Bool]) -> Bool {
  is_dam.size == shape.cell_count()
    and every cell, is_marked in is_dam { is_marked == is_on_dam(lines, shape.position(cell)) }
}

pub spec fn is_on_dam(lines: [Line], position: Position) -> Bool {
  any line in lines { is_on_line(line.points, position) }
}

spec fn is_on_line(points: [Position], position: Position) -> Bool {
  any i in 0..points.size { is_on_stretch(points[max(i - 1, 0)], points[i], position) }
}

// A steep stretch takes the nearest cell in each row that it spans, and any other in each column.
spec fn is_on_stretch(from: Position, to: Position, position: Position) -> Bool {
  opaque

  if from == to { return position == from }
  down = to.row - from.row
  across = to.column - from.column
  if down.abs() >= across.abs() {
    is_nearest(down, across, position.row - from.row, position.column - from.column)
  } else {
    is_nearest(across, down, position.column - from.column, position.row - from.row)
  }
}

// Whether (x, y) is within half a cell of the line from (0, 0) to (run, rise). A tie goes to the
// higher y.
spec fn is_nearest(run: Int, rise: Int, x: Int, y: Int) -> Bool {
  min(0, run) <= x <= max(0, run) and -run.abs() < 2 * (y * run.abs() - rise * x.abs()) <= run.abs()
}

// Whether a step from the middle of a to the middle of b, its neighbor, meets the exact line
// between two points. It's plain geometry, and says nothing of how the dam's cells are chosen.
spec fn meets(from: Position, to: Position, a: Position, b: Position) -> Bool {
  min(side(from, to, a), side(from, to, b)) <= 0 <= max(side(from, to, a), side(from, to, b))
    and overlap(from.row, to.row, a.row, b.row)
    and overlap(from.column, to.column, a.column, b.column)
}

// This is above 0 on one side of the line, and below 0 on the other.
spec fn side(from: Position, to: Position, at: Position) -> Int {
  (at.column - from.column) * (to.row - from.row) - (at.row - from.row) * (to.column - from.column)
}

spec fn overlap(a: Int, b: Int, c: Int, d: Int) -> Bool {
  max(min(a, b), min(c, d)) <= min(max(a, b), max(c, d))
}

// Water can't slip through a dam at any angle: of two cells that share an edge and have a line
// between them, one is on the dam.
pub proof fn dam_has_no_gap(
  shape: Shape,
  lines: [Line],
  is_dam: [Bool],
  line: Line,
  end: Size,
  a: Cell,
  b: Cell,
) {
  require is_footprint(shape, lines, is_dam) and lines.has(line) and 1 <= end < line.points.size
  require shape.share_edge(a, b)
  require meets(line.points[end - 1], line.points[end], shape.position(a), shape.position(b))
  claim is_dam[a] or is_dam[b]

  stretch_has_no_gap(line.points[end - 1], line.points[end], shape.position(a), shape.position(b))
}

// Says for each cell whether a dam stands on it.
pub fn footprint(shape: Shape, lines: [Line]) -> List<Bool> {
  require lines.all(line => line.points.all(point => shape.has(point)))
  claim is_footprint(shape, lines, result)

  var is_dam = List.filled(shape.cell_count(), false)
  for line in lines {
    spec before = is_dam
    var from = line.points[0]
    for at, to in line.points {
      invariant from == line.points[max(at - 1, 0)] and is_dam.size == before.size
      invariant every cell, is_marked in is_dam {
        is_marked == (before[cell] or is_on_line(line.points[..at], shape.position(cell)))
      }

      mark(shape, edit is_dam, stretch(from, to))
      from = to
    }
  }

  is_dam
}

fn mark(shape: Shape, edit is_dam: [Bool], positions: [Position]) {
  require is_dam.size == shape.cell_count()
  claim every cell, was_marked in old is_dam {
    is_dam[cell] == (was_marked or positions.has(shape.position(cell)))
  }

  for position in positions { is_dam[shape.cell_at(position)] = true }
}

// The cells nearest to a straight line. It's enough that each touches the next at a corner, since
// water only moves through edges.
fn stretch(from: Position, to: Position) -> List<Position> {
  claim every position: Position { result.has(position) == is_on_stretch(from, to, position) }
  claim result.first() == from and result.last() == to
  claim every i in 1..result.size {
    (result[i].row - result[i - 1].row).abs() <= 1
      and (result[i].column - result[i - 1].column).abs() <= 1
  }

  down = to.row - from.row
  across = to.column - from.column
  steps = max(down.abs(), across.abs())
  if steps == 0 { return [from] }
  cells = List.filled_by(steps + 1, step => Position {
    row: from.row + share(down, step, steps),
    column: from.column + share(across, step, steps),
  })

  proof steps_make_the_stretch(from, to, steps, cells)
  cells
}

// Returns distance * step / steps, to the nearest whole number. A half always rounds up, so that a
// line has the same cells from either end.
fn share(distance: Int, step: Int, steps: Int) -> Int {
  require steps >= 1
  claim is_share(distance, step, steps, result)

  (2 * distance * step + steps).floor_div(2 * steps)
}

spec fn is_share(distance: Int, step: Int, steps: Int, part: Int) -> Bool {
  -steps < 2 * (part * steps - distance * step) <= steps
}

proof fn steps_make_the_stretch(from: Position, to: Position, steps: Int, cells: [Position]) {
  spec down = to.row - from.row
  spec across = to.column - from.column

  require steps == max(down.abs(), across.abs()) and steps >= 1 and cells.size == steps + 1
  require every step, cell in cells {
    is_share(down, step, steps, cell.row - from.row)
      and is_share(across, step, steps, cell.column - from.column)
  }

  claim every cell: Position { cells.has(cell) == is_on_stretch(from, to, cell) }

  prove every step, cell in cells { is_on_stretch(from, to, cell) } by {
    step_is_nearest(down, across, step, steps, cell.row - from.row, cell.column - from.column)
    step_is_nearest(across, down, step, steps, cell.column - from.column, cell.row - from.row)
  }

  prove every cell: Position {
    if is_on_stretch(from, to, cell) { cells.has(cell) }
  } by {
    row = cell.row - from.row
    column = cell.column - from.column
    step = if down.abs() >= across.abs() { row.abs() } else { column.abs() }
    step_is_nearest(down, across, step, steps, row, column)
    step_is_nearest(across, down, step, steps, column, row)
  }
}

proof fn step_is_nearest(run: Int, rise: Int, step: Int, steps: Int, x: Int, y: Int) {
  require steps >= 1 and 0 <= step <= steps
  claim if run.abs() == steps {
    (is_share(run, step, steps, x) and is_share(rise, step, steps, y))
      == (is_nearest(run, rise, x, y) and x.abs() == step)
  }
}

proof fn stretch_has_no_gap(from: Position, to: Position, a: Position, b: Position) {
  require (a.row - b.row).abs() + (a.column - b.column).abs() == 1 and meets(from, to, a, b)
  claim is_on_stretch(from, to, a) or is_on_stretch(from, to, b)

  down = to.row - from.row
  across = to.column - from.column
  if from == to {} else if down.abs() >= across.abs() {
    one_is_nearest(
      down,
      across,
      a.row - from.row,
      a.column - from.column,
      b.row - from.row,
      b.column - from.column,
    )
  } else {
    one_is_nearest(
      across,
      down,
      a.column - from.column,
      a.row - from.row,
      b.column - from.column,
      b.row - from.row,
    )
  }
}

proof fn one_is_nearest(run: Int, rise: Int, x: Int, y: Int, next_x: Int, next_y: Int) {
  require run != 0 and rise.abs() <= run.abs() and (x - next_x).abs() + (y - next_y).abs() == 1
  require overlap(0, run, x, next_x) and overlap(0, rise, y, next_y)
  require overlap(0, 0, y * run - x * rise, next_y * run - next_x * rise)
  claim is_nearest(run, rise, x, y) or is_nearest(run, rise, next_x, next_y)
}
