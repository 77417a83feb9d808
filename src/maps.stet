// Output that has the shape of the grid, with an entry for each cell.
import ./flood { Flood }

pub fn write_join_levels<E>(flood: Flood, add: fn([u8]) fails E) {
  shape = flood.site.shape
  var width = 1
  for cell in 0..shape.cell_count() { width = max(width, join_label(flood, cell).size) }
  for row in 0..shape.rows {
    labels = List.filled_by(
      shape.columns,
      column => join_label(flood, row * shape.columns + column).pad_start(width),
    )
    add("{labels.join(" ")}\n")
  }
}

fn join_label(flood: Flood, cell: Size) -> Text {
  if flood.join_levels[cell] is some(level) { return "{level}" }
  if flood.site.is_dam[cell] { "#" } else { "-" }
}
