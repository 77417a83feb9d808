import ./flood { Flood }
import ./sites { Site }

fn drawn(lines: [Str]) -> List<Text> {
  dams = lines.map(line => Line.read(line) else panic("that's a line"))
  marks =
    footprint(Shape { rows: 3, columns: 5 }, dams).map(is_dam => if is_dam { "#" } else { "." })
  marks.chunks(5).map(row => row.join(""))
}

test "a slanting line has the same cells from either end" {
  expect drawn([each("1,1:3,5", "3,5:1,1")]) == ["#....", ".##..", "...##"]
}

test "a dam may bend, or be one cell, and there may be several" {
  expect drawn(["1,1:3,1:3,3", "1,5"]) == ["#...#", "#....", "###.."]
}

test "a line reads back as it was written" (line: Line) { expect Line.read("{line}") == line }

test "a line needs whole points" {
  expect Line.read(each("", "1,1:", ":1,1", "1,1:2", "1,1-2,2")) is none
}

type Reach = Int where 2 <= it <= 6
type Lean = Int where -1 <= it <= 1

test "a ring of dam holds its water, whatever its corners" (reach: [Reach; 4], lean: [Lean; 4]) {
  shape = Shape { rows: 17, columns: 17 }
  corners = [
    Position { row: 8 - reach[0], column: 9 + lean[0] },
    Position { row: 9 + lean[1], column: 10 + reach[1] },
    Position { row: 10 + reach[2], column: 9 + lean[2] },
    Position { row: 9 + lean[3], column: 8 - reach[3] },
  ]
  is_dam = footprint(shape, [Line { points: List.filled_by(5, at => corners[at % 4]) }])
  start = shape.cell_at(Position { row: 9, column: 9 })
  expect Flood(Site { shape, heights: List.filled(289, 0), is_dam, start }).outlet() is none
}

type Column = Int where 2 <= it <= 19

test "no water crosses a dam that spans the grid, at any angle" (top: Column, bottom: Column) {
  shape = Shape { rows: 7, columns: 20 }
  line = Line { points: [Position { row: 1, column: top }, Position { row: 7, column: bottom }] }
  flood =
    Flood(Site { shape, heights: List.filled(140, 0), is_dam: footprint(shape, [line]), start: 0 })
  for row in 0..7 {
    expect flood.covers(row * 20, 1) and not flood.covers(row * 20 + 19, 1)
  }
}
