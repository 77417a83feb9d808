import ./samples { LineEnd }

test "cells are separated by spaces, tabs or commas" {
  text = each("1 -2 3\n4 5 6", "  1\t-2  3 \r\n4 5 6\r\n\r\n", "\u{feff}1,-2, 3\r\n4,5,6\n")
  expect parse(text) == Grid { shape: Shape { rows: 2, columns: 3 }, values: [1, -2, 3, 4, 5, 6] }
}

type Values = List<Int> where it.size >= 1

test "a grid reads back as it was written" (values: Values, width: u8) {
  columns = 1 + Int(width) % values.size
  shape = Shape { rows: values.size / columns, columns }
  written = values[..shape.cell_count()]
  gap = each(" ", "\t", ",", " , ")
  rows = written.chunks(columns).map(row => row.map(value => "{value}").join(gap))
  expect parse(rows.join(each("\n", "\r\n", "\r"))) == Grid { shape, values: written }
}

// A script that writes CR LF to a text file on Windows gets an extra CR.
type RowEnd = usual(LineEnd) | extra_return

fn RowEnd.ending(self) -> Str {
  if self is :usual(end) { end.ending } else { "\r\r\n" }
}

type Rows = List<([Int; 2], RowEnd)> where it.size >= 1

test "each line is one row, however it and the others end" (rows: Rows) {
  gap = each(" ", "\t", ",")
  text = rows.map(((cells, end)) => "{cells[0]}{gap}{cells[1]}{end.ending()}").join("")
  grid = parse(text)
  expect grid.shape == Shape { rows: rows.size, columns: 2 }
  for row, (cells, _) in rows { expect grid.values[2 * row..2 * row + 2] == cells }
}

test "lines may end with a carriage return alone" {
  expect parse("1 2\r3 4\r") == parse("1 2\n3 4\n")
}

test "rows stay apart in a file that has two kinds of line end" {
  expect parse("1 2\r3 4\n5 6\r7 8\n").shape == Shape { rows: 4, columns: 2 }
}

test "a file with no numbers is refused" { expect parse(each("", " \n\n")) fails :empty }

test "a missing or fractional number is refused, and never guessed" {
  row = each("4,,6", "4 5.5 6", "4 x 6", "4 9223372036854775808 6", "1,204 1,205")
  expect parse("1 2 3\n{row}") fails :bad_number(Position { row: 2, column: 2 })
}

test "an empty cell between tabs is refused" {
  expect parse("9\t9\t\t9\n9\t\t1\t9\n") fails :bad_number(Position { row: 1, column: 3 })
}

type Sheet = List<[Int?; 3]> where 1 <= it.size <= 3

test "empty cells never make a number move, vanish or appear" (sheet: Sheet) {
  gap = each("\t", " \t ", ",", " , ")
  lines = sheet.map(cells => cells.map(cell => cell.map(value => "{value}") else "").join(gap))
  grid = parse(lines.join("\n")) catch _ {
    expect sheet.any(cells => cells.has(none))
    return
  }

  expect grid.shape.rows <= sheet.size and grid.shape.columns <= 3
  for row, cells in sheet {
    for column, written in cells {
      at = Position { row: row + 1, column: column + 1 }
      expect written == if grid.shape.has(at) { grid.values[grid.shape.cell_at(at)] } else { none }
    }
  }
}

test "every row is as long as the first" {
  expect parse("1 2\n3 4\n5") fails :uneven(3, 1, 2)
  expect parse("1 2\n\n3 4") fails :uneven(2, 0, 2)
  expect parse("\n1 2") fails :uneven(2, 2, 0)
}

test "damaged input is read or refused" (position: u16, new_byte: u8?) {
  var input = copy "\u{feff}1 -2 3\r\n4,5, 6\n\n".bytes
  index = Int(position) % input.size
  if new_byte is some(byte) { input[index] = byte } else { input.truncate(index) }
  _ = parse(input) catch _ {}
}
