// Output that has the shape of the grid, with an entry for each cell.
import ./flood { Flood }
import ./grid { Cell }
import ./land { Fate }

pub fn write_join_levels<E>(flood: Flood, add: fn([u8]) fails E) {
  shape = flood.site.shape
  var width = 1
  for cell in 0..shape.cell_count() { width = max(width, join_label(flood, cell).size) }
  for row in 0..shape.rows {
    labels = List.filled_by(
      shape.columns,
      column => join_label(flood, row * shape.columns + column).pad_start(width),
    )
    add("{labels.join(" ")}\n")
  }
}

fn join_label(flood: Flood, cell: Cell) -> Text {
  if flood.join_levels[cell] is some(level) { return "{level}" }
  if flood.site.is_dam[cell] { "#" } else if flood.site.is_unsurveyed(cell) { "?" } else { "-" }
}

pub fn write_fates<E>(flood: Flood, fates: [Fate], add: fn([u8]) fails E) {
  shape = flood.site.shape
  for row in 0..shape.rows {
    symbols =
      List.filled_by(shape.columns, column => symbol(flood, fates, row * shape.columns + column))
    add("{symbols.join(" ")}\n")
  }

  add("\n~ already flooded   + newly flooded   ! water escapes   # dam\n")
  add("o already cut off   X newly cut off   . other dry land\n")
}

fn symbol(flood: Flood, fates: [Fate], cell: Cell) -> Str {
  if flood.site.is_dam[cell] { return "#" }
  if fates[cell].is_flooded and flood.site.is_exit(cell) { return "!" }
  match fates[cell] {
    :already_flooded => "~"
    :newly_flooded => "+"
    :keeps_access => "."
    :newly_cut_off => "X"
    :already_cut_off => "o"
  }
}
