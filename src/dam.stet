// Turns a dam line into the cells that the dam stands on.
import ./grid { Position, Shape }

// Straight stretches of dam join each point to the next. A single point is a dam of one cell.
pub data Line { points: List<Position> } where points.size >= 1

pub Line is Shown {
  fn text(self) -> Text { @points.map(point => "{point}").join(":") }
}

pub Line is FromText {
  misfit = "must be ROW,COLUMN:ROW,COLUMN, with more points for a dam that bends"

  fn read(text: Str) -> Line? {
    var points = List<Position>()
    for point in text.split(':') { points.push(try Position.read(point)) }
    Line { points }
  }
}

// Says for each cell whether a dam stands on it.
pub fn footprint(shape: Shape, lines: [Line]) -> List<Bool> {
  require lines.all(line => line.points.all(point => shape.has(point)))

  var is_dam = List.filled(shape.cell_count(), false)
  for line in lines {
    var from = line.points[0]
    for to in line.points {
      for position in stretch(from, to) { is_dam[shape.cell_at(position)] = true }
      from = to
    }
  }

  is_dam
}

// The cells nearest to a straight line. It's enough that each touches the next at a corner, since
// water only moves through edges.
fn stretch(from: Position, to: Position) -> List<Position> {
  claim result.first() == from and result.last() == to
  claim every i in 1..result.size {
    (result[i].row - result[i - 1].row).abs() <= 1
      and (result[i].column - result[i - 1].column).abs() <= 1
  }

  down = to.row - from.row
  across = to.column - from.column
  steps = max(down.abs(), across.abs())
  if steps == 0 { return [from] }
  prove every step in 1..=steps {
    (share(down, step, steps) - share(down, step - 1, steps)).abs() <= 1
      and (share(across, step, steps) - share(across, step - 1, steps)).abs() <= 1
  }

  List.filled_by(steps + 1, step => Position {
    row: from.row + share(down, step, steps),
    column: from.column + share(across, step, steps),
  })
}

// Returns distance * step / steps, to the nearest whole number. A half always rounds up, so that a
// line has the same cells from either end.
fn share(distance: Int, step: Int, steps: Int) -> Int {
  require steps >= 1

  (2 * distance * step + steps).floor_div(2 * steps)
}
