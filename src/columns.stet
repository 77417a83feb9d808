// Lines up a table a row at a time, so that a long one needn't be held in memory.

// Writes a table, or "none" if it has no rows. `each_row` runs twice, to measure the rows and then
// to print them, so a caller can either keep its rows or make them again. `note` gives the text
// that follows the row at an index.
pub fn write_table<E>(
  headings: [Text],
  each_row: fn(fn([Text]) fails E) fails E,
  note_heading: Str = "",
  note: fn(Int) -> Text = no_note,
  add: fn([u8]) fails E,
) {
  var columns = Columns(headings), has_rows = false
  each_row(row => {
    columns.widen_for(row)
    has_rows = true
  })

  if not has_rows { return add("none\n") }
  add(columns.line(headings, note_heading))
  var at = 0
  each_row(row => {
    add(columns.line(row, note(at)))
    at += 1
  })
}

pub fn no_note(_at: Int) -> Text { "" }

pub type Columns { widths: List<Size> }

pub fn Columns.new(headings: [Text]) -> Columns {
  Columns { widths: headings.map(heading => heading.size) }
}

pub fn Columns.widen_for(edit self, row: [Text]) {
  for at, entry in row { @widths[at] = max(@widths[at], entry.size) }
}

// Entries are aligned right. The note follows them, and may be of any length.
pub fn Columns.line(self, row: [Text], note: Str = "") -> Text {
  var entries = List.filled_by(row.size, at => row[at].pad_start(@widths[at]))
  if not note.is_empty() { entries.push(note) }
  "{entries.join("  ")}\n"
}

test "a column is as wide as its heading or its widest entry" {
  var columns = Columns(["level", "area"])
  columns.widen_for(["7", "120000"])
  expect columns.line(["level", "area"]) == "level    area\n"
  expect columns.line(["7", "120000"], "present") == "    7  120000  present\n"
}

test "a table is measured whole before it's printed, and an empty one says so" {
  var printed = List<u8>()
  write_table(["plot"], _ => {}, add: bytes => printed.extend(bytes))
  write_table(
    ["plot"],
    add_row => {
      add_row(["7"])
      add_row(["120000"])
    },
    note_heading: "order",
    note: at => "row {at}",
    add: bytes => printed.extend(bytes),
  )
  expect printed.utf8() == "none\n  plot  order\n     7  row 0\n120000  row 1\n"
}
