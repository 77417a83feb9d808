// Sites for the tests: some drawn by hand, and some generated.
import random
import ./grid { Shape }
import ./sites { Site }

// Each digit is a height, # is the dam, and S is the start, whose height is 0.
pub fn drawn_site(rows: [Str]) -> Site {
  cells = rows.join("").into_bytes()
  Site {
    shape: Shape { rows: rows.size, columns: rows[0].size },
    heights: cells.map(cell => Int(cell.to_digit(10) else 0)),
    is_dam: cells.map(cell => cell == '#'),
    start: cells.find('S') else panic("a drawing has a start"),
  }
}

// A small site with few heights, so that ties are common. Most have a high rim, to hold some water.
pub fn random_site(seed: u32) -> Site {
  var rng = random.new(seed)
  shape = Shape { rows: 1 + rng.below(14), columns: 1 + rng.below(14) }
  count = shape.cell_count()
  rim_lift = max(rng.below(12), rng.below(12))
  start = rng.below(count)
  heights = List.filled_by(
    count,
    cell => min(rng.below(8), rng.below(8)) - 2 + if shape.is_on_rim(cell) { rim_lift } else { 0 },
  )
  is_dam = List.filled_by(count, cell => cell != start and rng.below(8) == 0)
  Site { shape, heights, is_dam, start }
}
