// Inputs for the tests: some drawn by hand, and some generated.
import random
import ./grid { Cell, Shape }
import ./model
import ./sites { Site }

// Each digit is a height, # is the dam, ? is unsurveyed, and S is the start, whose height is 0.
pub fn drawn_site(rows: [Str]) -> Site {
  cells = rows.join("").into_bytes()
  Site {
    shape: Shape { rows: rows.size, columns: rows[0].size },
    heights: cells.map(cell => if cell == '?' { -9999 } else { Int(cell.to_digit(10) else 0) }),
    is_dam: cells.map(cell => cell == '#'),
    start: cells.find('S') else panic("a drawing has a start"),
  }
}

// Makes a few cells unsurveyed. Those in the middle mostly let water escape, so half of the sites
// only get them on the rim and the dam.
fn with_gaps(take site: Site, edit rng: random.Rng) -> Site {
  is_anywhere = rng.below(2) == 0
  places = List
    .filled_by(site.heights.size, cell => cell)
    .filter(
      cell => cell != site.start
        and (is_anywhere or site.shape.is_on_rim(cell) or site.is_dam[cell])
    )
  var heights = site.heights

  // The mark may be below, above or among the real heights.
  no_data = [-9999, Int.min_value(), 32767, heights[site.start] + 4][rng.below(4)]
  for _ in 0..=rng.below(4) {
    if rng.choice(places) is some(cell) { heights[cell] = no_data }
  }

  Site { ..site, heights, no_data }
}

// A small site with few heights, so that ties are common. Most have a high rim, to hold some water.
pub fn random_site(seed: u32, has_gaps: Bool = false) -> Site {
  var rng = random.new(seed)
  shape = Shape { rows: 1 + rng.below(14), columns: 1 + rng.below(14) }
  count = shape.cell_count()
  rim_lift = max(rng.below(12), rng.below(12))
  start = rng.below(count)
  heights = List.filled_by(
    count,
    cell => min(rng.below(8), rng.below(8)) - 2 + if shape.is_on_rim(cell) { rim_lift } else { 0 },
  )
  is_dam = List.filled_by(count, cell => cell != start and rng.below(8) == 0)
  site = Site { shape, heights, is_dam, start }
  if has_gaps { with_gaps(site, edit rng) } else { site }
}

// A site that holds water up to level 5 or so, and then has many islands and hollows.
pub fn random_basin(seed: u32, has_gaps: Bool = false) -> Site {
  var rng = random.new(seed)
  shape = Shape { rows: rng.between(5, 12), columns: rng.between(5, 12) }
  start = rng.between(1, shape.rows - 2) * shape.columns + rng.between(1, shape.columns - 2)
  var heights = List.filled_by(shape.cell_count(), cell => if shape.is_on_rim(cell) {
    rng.between(5, 9)
  } else {
    rng.between(-4, 5)
  })

  heights[start] = rng.between(-1, 1)
  is_dam = List.filled_by(heights.size, cell => cell != start and rng.below(16) == 0)
  site = Site { shape, heights, is_dam, start }
  if has_gaps { with_gaps(site, edit rng) } else { site }
}

// All that a user gives the command.
pub data Study {
  site: Site,
  plots: List<Int>,  // Each cell's plot number.
  present: Int?,
  proposed: Int,
  roads: List<Cell>,  // Without any, the whole rim gives access.
  cell_area: Int,
  step: Int,
}

// The levels and roads are ones that the command accepts.
pub fn random_study(seed: u32, has_gaps: Bool = false) -> Study {
  var rng = random.new(seed ^ 1)
  site = if rng.below(3) == 0 { random_site(seed, has_gaps) } else { random_basin(seed, has_gaps) }
  present = site.heights[site.start] + 1 + rng.below(3)
  proposed = present + rng.below(4)
  dry = List
    .filled_by(site.heights.size, cell => cell)
    .filter(cell => site.heights[cell] >= present or site.heights[cell] == site.no_data)
  hilltops = dry.filter(cell => site.heights[cell] >= proposed and not site.shape.is_on_rim(cell))
  var roads = List<Cell>()
  for _ in 0..rng.below(5) {
    if rng.choice(if rng.below(3) == 0 { dry } else { hilltops }) is some(cell) { roads.push(cell) }
  }

  Study {
    site,
    plots: List.filled_by(site.heights.size, _ => rng.below(4) * 5 - 5),
    present: if rng.below(4) == 0 { none } else { present },
    proposed,
    roads,
    cell_area: rng.between(1, 3),
    step: max(rng.below(4), 1),
  }
}

// A random study seldom loses every road, so this one has its roads on the lowest dry ground.
pub fn study_with_low_roads(seed: u32) -> Study {
  study = random_study(seed, has_gaps: seed % 4 == 0)
  site = study.site
  is_wet = model.wet_cells(site, study.present else Int.min_value())
  dry = List.filled_by(is_wet.size, cell => cell).filter(cell => not is_wet[cell])
  roads = dry.sorted_by(cell => site.heights[cell]).first_items(1 + Int(seed % 3))
  Study { ..study, roads: roads.map(cell => Size(cell)) }
}

// A line of the register. The rate is in ten-thousandths.
pub data Entry { plot: Int, owner: Text, parts: Int, rate: Int }

// What a user gives `schedule`, beside a study.
pub data Pricing {
  levels: List<Int>,
  entries: List<Entry>,
  percent: Int,
  min_remainder: Int,
  fencing_cents: Int,
}

// The levels and the register's lines are in any order. Small rates and parts make ties common.
pub fn random_pricing(seed: u32, study: Study, has_fencing: Bool = false) -> Pricing {
  var rng = random.new(seed ^ 2)
  lowest = study.present else (study.site.heights[study.site.start] + 1)
  var levels = List.filled_by(6, step => lowest + step), entries = List<Entry>()
  rng.shuffle(edit levels)
  for plot in [-5, 0, 5, 10, 99] {
    var names: List<Text> = ["Ames", "ames", "Hill, A.", "The \"Mill\"", "Éluard"]
    rng.shuffle(edit names)
    rate = [0, 25, 50 * rng.below(9), rng.below(99_999)][max(rng.below(4), rng.below(4))]
    for owner in names.first_items(rng.between(1, 4)) {
      entries.push(Entry { plot, owner, parts: rng.between(1, 3), rate })
    }
  }

  rng.shuffle(edit entries)

  // No study has plot 99, so only half of the registers keep it.
  if seed % 2 == 0 { entries.retain(entry => entry.plot != 99) }
  Pricing {
    levels: levels.first_items(rng.between(2, 4)),
    entries,
    percent: [0, 50, 100, rng.below(101)][rng.below(4)],
    min_remainder: rng.below(12) * study.cell_area + rng.below(2),
    fencing_cents: if has_fencing { 1 + rng.below([3, 100, 5000][rng.below(3)]) } else { 0 },
  }
}

pub table LineEnd | ending: Str {
  unix            | "\n"
  windows         | "\r\n"
  mac             | "\r"
}
