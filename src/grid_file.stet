// Reads a grid of whole numbers: a line for each row, with commas, tabs or spaces between cells.
import ./grid { Position, Shape }

pub data Grid { shape: Shape, values: List<Int> } where values.size == shape.cell_count()

pub type Problem = empty | bad_number(Position) | uneven(row: Int, cells: Int, expected: Int)

pub Problem is Shown {
  fn text(self) -> Text {
    match self {
      :empty => "there's no grid in it"
      :bad_number(at) =>
        "row {at.row}, column {at.column} isn't a whole number that fits in 64 bits"
      :uneven(row, cells, expected) =>
        "row {row} has {cells.with_noun("cell", "cells")}, but row 1 has {expected}"
    }
  }
}

const byte_order_mark = "\u{feff}"

// A blank line counts as a row unless it's at the end, so that a row's number is its line's.
pub fn parse(contents: [u8]) -> Grid {
  text = (contents.strip_prefix(byte_order_mark) else contents).trim_end()
  if text.is_empty() { fail Problem.empty }

  var values = List<Int>(), rows = 0, columns = 0
  for line in split_lines(text) {
    rows += 1
    cells = parse_row(line, rows)
    if rows == 1 { columns = cells.size }
    if cells.size != columns { fail Problem.uneven(rows, cells.size, columns) }
    values.extend(cells)
  }

  Grid { shape: Shape { rows, columns }, values }
}

// Some spreadsheets end their lines with a carriage return alone. Those just before a line feed are
// part of the same line end.
fn split_lines(text: [u8]) -> List<[u8]> {
  var lines = List<[u8]>()
  for part in text.split('\n') { lines.append(part.trim_end().split('\r').list()) }
  lines
}

fn parse_row(line: [u8], row: Int) -> List<Int> {
  var cells = List<Int>()
  for at, field in split_fields(line) {
    cells.push(field.trim().to_int() else fail Problem.bad_number(Position { row, column: at + 1 }))
  }

  cells
}

// If a row has commas, only they end its fields, which spaces or tabs may pad. Otherwise spaces
// separate fields too, and each tab ends one. Empty fields are kept, so that they're refused.
fn split_fields(padded_line: [u8]) -> List<[u8]> {
  line = padded_line.trim_end()
  if line.has(',') { return line.split(',').list() }
  if not line.has('\t') { return line.words().list() }
  var fields = List<[u8]>()
  for part in line.split('\t') {
    if part.trim().is_empty() { fields.push(part) } else { fields.append(part.words().list()) }
  }

  fields
}
