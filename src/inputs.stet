// Checks what the user gave against the grid of heights, and words what's wrong with it.
import ./dam
import ./grid { Cell, Position, Shape }
import ./grid_file { Grid }
import ./sites { Site }

pub data Refusal { message: Text }

pub fn site(take heights: Grid, dams: [dam.Line], start: Position) -> Site {
  shape = heights.shape
  for line in dams {
    for point in line.points { _ = locate(shape, "--dam", point) }
  }

  is_dam = dam.footprint(shape, dams)
  start_cell = locate(shape, "--start", start)
  if is_dam[start_cell] { fail Refusal { message: "--start {start} is on the dam" } }
  Site { shape, heights: take heights.values, is_dam, start: start_cell }
}

fn locate(shape: Shape, option: Str, position: Position) -> Cell {
  if not shape.has(position) {
    fail Refusal {
      message: "{option} {position} is outside the grid, which runs from 1,1 to {shape.rows},{shape.columns}",
    }
  }

  shape.cell_at(position)
}
