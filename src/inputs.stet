// Checks what the user gave against the grid of heights, and words what's wrong with it.
import ./dam
import ./flood { Flood }
import ./grid { Cell, Position, Shape }
import ./grid_file { Grid }
import ./land { Raising }
import ./sites { Site }

pub data Refusal { message: Text }

// The site has the heights that were read, with the user's mark for a gap, and the dam and the
// start where the user put them.
pub spec fn is_site_of(
  heights: Grid,
  no_data: Int,
  dams: [dam.Line],
  start: Position,
  made: Site,
) -> Bool {
  made.shape == heights.shape
    and made.heights == heights.values
    and made.no_data == no_data
    and made.shape.position(made.start) == start
    and dam.is_footprint(made.shape, dams, made.is_dam)
}

pub fn site(take heights: Grid, no_data: Int, dams: [dam.Line], start: Position) -> Site {
  claim succeeds
    == ((old heights).shape.has(start)
      and (old heights).values[(old heights).shape.cell_at(start)] != no_data
      and not dam.is_on_dam(dams, start)
      and every line in dams {
        every point in line.points { (old heights).shape.has(point) }
      })

  claim if succeeds { is_site_of(old heights, no_data, dams, start, result) }

  shape = heights.shape
  for line in dams {
    for point in line.points { _ = locate(shape, "--dam", point) }
  }

  is_dam = dam.footprint(shape, dams)
  start_cell = locate(shape, "--start", start)
  if is_dam[start_cell] { fail Refusal { message: "--start {start} is on the dam" } }
  if heights.values[start_cell] == no_data {
    fail Refusal { message: "--start {start} is unsurveyed: {no_data} marks a cell with no height" }
  }

  Site { shape, heights: take heights.values, no_data, is_dam, start: start_cell }
}

pub fn plots(take grid: Grid, shape: Shape) -> List<Int> {
  claim if (old grid).shape == shape { succeeds and result == (old grid).values } else { fails }

  if grid.shape != shape {
    fail Refusal {
      message: "the plots are {describe(grid.shape)}, but the heights are {describe(shape)}",
    }
  }

  take grid.values
}

fn describe(shape: Shape) -> Text { "{shape.rows.with_noun("row", "rows")} of {shape.columns}" }

// The raising has the user's levels, and every one of the user's roads.
pub spec fn is_raising_of(
  at: Site,
  present: Int?,
  proposed: Int,
  access: [Position],
  made: Raising,
) -> Bool {
  made.proposed == proposed
    and made.present == (present else at.heights[at.start])
    and are_entrances(at.shape, access, made.entrances)
}

spec fn are_entrances(shape: Shape, access: [Position], cells: [Cell]) -> Bool {
  every cell: Cell {
    cells.has(cell)
      == (cell < shape.cell_count()
        and if access.is_empty() {
          shape.is_on_rim(cell)
        } else {
          access.has(shape.position(cell))
        })
  }
}

spec fn is_dry_road(at: Site, level: Int, position: Position) -> Bool {
  at.shape.has(position) and not at.floods(at.shape.cell_at(position), level)
}

// `option` is the one that gave the proposed level.
pub fn raising(
  flood: Flood,
  present: Int?,
  proposed: Int,
  access: [Position],
  option: Str = "--level",
) -> Raising {
  spec empty_level = flood.site.heights[flood.site.start]
  claim succeeds
    == (empty_level < (present else proposed) <= proposed
      and every position in access { is_dry_road(flood.site, present else empty_level, position) })
  claim if succeeds { is_raising_of(flood.site, present, proposed, access, result) }
  claim if succeeds and present is none {
    every cell: Cell { not flood.site.floods(cell, result.present) }
  }

  check_start_is_wet(flood.site.heights[flood.site.start], present, proposed, option)
  if present is some(level) and level > proposed {
    fail Refusal { message: "--present {level} is above {option} {proposed}" }
  }

  present_level = present else flood.site.empty_level()
  Raising { present: present_level, proposed, entrances: entrances(flood, present_level, access) }
}

pub spec fn are_raisings_of(
  at: Site,
  present: Int?,
  levels: [Int],
  access: [Position],
  made: [Raising],
) -> Bool {
  made.size == levels.size
    and every i, level in levels.sorted() { is_raising_of(at, present, level, access, made[i]) }
}

// Returns a raising from the present level to each candidate, lowest first.
pub fn raisings(flood: Flood, present: Int?, levels: [Int], access: [Position]) -> List<Raising> {
  claim if succeeds { are_raisings_of(flood.site, present, levels, access, result) }
  claim if succeeds {
    every i in 1..result.size { result[i - 1].proposed < result[i].proposed }
  }

  rising = levels.sorted()
  for at in 1..rising.size {
    if rising[at - 1] == rising[at] { fail Refusal { message: "--levels has {rising[at]} twice" } }
  }

  rising.map(level => raising(flood, present, level, access, "--levels"))
}

// Refuses a level that doesn't cover the start, naming the proposed one if neither does. Such a
// level would flood nothing, though a real lake might stand in lower ground near the start.
fn check_start_is_wet(height: Int, present: Int?, proposed: Int, option: Str) {
  too_low = if proposed <= height {
    "{option} {proposed}"
  } else if present is some(level) and level <= height {
    "--present {level}"
  } else {
    return
  }

  var message = "{too_low} doesn't cover the starting cell, whose height is {height}"

  // A survey of the lake's surface puts the start exactly at the present level. Then --present has
  // to change too, whichever level is named.
  if present == height {
    message += ". If the heights show the lake's surface, --present should be one higher"
  }

  fail Refusal { message }
}

fn entrances(flood: Flood, present: Int, access: [Position]) -> List<Cell> {
  claim succeeds == every position in access { is_dry_road(flood.site, present, position) }
  claim if succeeds { are_entrances(flood.site.shape, access, result) }

  if access.is_empty() { return flood.site.shape.rim() }
  access.map(position => {
    cell = locate(flood.site.shape, "--access", position)
    if flood.covers(cell, present) {
      fail Refusal { message: "--access {position} is already under water" }
    }

    cell
  })
}

fn locate(shape: Shape, option: Str, position: Position) -> Cell {
  if not shape.has(position) {
    fail Refusal {
      message: "{option} {position} is outside the grid, which runs from 1,1 to {shape.rows},{shape.columns}",
    }
  }

  shape.cell_at(position)
}
