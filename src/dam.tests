import ./flood { Flood }
import ./sites { Site }

fn drawn(lines: [Str]) -> List<Text> {
  dams = lines.map(line => Line.read(line) else panic("that's a line"))
  marks =
    footprint(Shape { rows: 3, columns: 5 }, dams).map(is_dam => if is_dam { "#" } else { "." })
  marks.chunks(5).map(row => row.join(""))
}

test "a slanting line has the same cells from either end" {
  expect drawn([each("1,1:3,5", "3,5:1,1")]) == ["#....", ".##..", "...##"]
}

test "a dam may bend, or be one cell, and there may be several" {
  expect drawn(["1,1:3,1:3,3", "1,5"]) == ["#...#", "#....", "###.."]
}

test "a line reads back as it was written" (line: Line) { expect Line.read("{line}") == line }

test "a line needs whole points" {
  expect Line.read(each("", "1,1:", ":1,1", "1,1:2", "1,1-2,2")) is none
}

type Column = Int where 2 <= it <= 19

test "no water crosses a dam that spans the grid, at any angle" (top: Column, bottom: Column) {
  shape = Shape { rows: 7, columns: 20 }
  line = Line { points: [Position { row: 1, column: top }, Position { row: 7, column: bottom }] }
  flood =
    Flood(Site { shape, heights: List.filled(140, 0), is_dam: footprint(shape, [line]), start: 0 })
  for row in 0..7 {
    expect flood.covers(row * 20, 1) and not flood.covers(row * 20 + 19, 1)
  }
}
