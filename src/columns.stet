// Lines up a table a row at a time, so that a long one needn't be held in memory.

pub type Columns { widths: List<Size> }

pub fn Columns.new(headings: [Text]) -> Columns {
  Columns { widths: headings.map(heading => heading.size) }
}

pub fn Columns.widen_for(edit self, row: [Text]) {
  for at, entry in row { @widths[at] = max(@widths[at], entry.size) }
}

// Entries are aligned right. The note follows them, and may be of any length.
pub fn Columns.line(self, row: [Text], note: Str = "") -> Text {
  var entries = List.filled_by(row.size, at => row[at].pad_start(@widths[at]))
  if not note.is_empty() { entries.push(note) }
  "{entries.join("  ")}\n"
}

test "a column is as wide as its heading or its widest entry" {
  var columns = Columns(["level", "area"])
  columns.widen_for(["7", "120000"])
  expect columns.line(["level", "area"]) == "level    area\n"
  expect columns.line(["7", "120000"], "present") == "    7  120000  present\n"
}
