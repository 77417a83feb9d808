// A hollow is a stretch of ground that's lower than the pass that leads to it. It stays dry until
// water tops that pass, and then fills all at once.
part proofs/hollows

import ./flood { Flood, Spill, feeds, join_level_decides }
import ./grid { Cell }
import ./regions
import ./routes
import ./sites { Site }
import ./storage { Storage }

pub data Hollow {
  join_level: Int,
  pass: Cell,
  bottom: Cell,
  storage: Storage,  // What it holds up to its pass, unless it only joins once water escapes.
}

// The cell is below this level and dry at it, but floods once the water is any higher.
spec fn fills_above(site: Site, cell: Cell, level: Int) -> Bool {
  site.floods(cell, level + 1) and not site.floods(cell, level) and site.heights[cell] < level
}

// A hollow is all that can be reached from its bottom, over ground below its join level.
spec fn Hollow.has(self, site: Site, cell: Cell) -> Bool {
  routes.has_route(site.flowing(), site.low_ground(@join_level), @bottom, cell)
}

spec fn Hollow.depth(self, site: Site, cell: Cell) -> Int {
  if @has(site, cell) { @join_level - site.heights[cell] } else { 0 }
}

spec fn is_hollow(site: Site, hollow: Hollow) -> Bool {
  Hollow { join_level, pass, bottom, .. } = hollow
  hollow.has(site, bottom)
    and (every cell in 0..site.heights.size {
      if hollow.has(site, cell) {
        fills_above(site, cell, join_level)
          and (site.heights[bottom], bottom) <= (site.heights[cell], cell)
      }
    })
    and site.floods(pass, join_level + 1)
    and site.heights[pass] == join_level
    and any cell in 0..site.heights.size {
      hollow.has(site, cell) and site.shape.share_edge(pass, cell)
    }
}

spec fn is_measured(site: Site, hollow: Hollow) -> Bool {
  grid = range_list(0, site.heights.size)
  match hollow.storage {
    :escapes => site.escapes(hollow.join_level + 1)
    :held(cells, volume) => not site.escapes(hollow.join_level + 1)
      and cells == grid.count(cell => hollow.has(site, cell))
      and volume == grid.sum(cell => hollow.depth(site, cell))
  }
}

spec fn belongs_in_list(site: Site, level: Int, hollow: Hollow) -> Bool {
  is_hollow(site, hollow)
    and is_measured(site, hollow)
    and hollow.join_level < level
    and not site.escapes(hollow.join_level)
}

spec fn are_in_order(hollows: [Hollow]) -> Bool {
  every j in 0..hollows.size {
    every i in 0..j {
      hollows[i].join_level <= hollows[j].join_level and hollows[i].bottom != hollows[j].bottom
    }
  }
}

// Lists the hollows that have joined by this level, in the order in which they join. It stops at
// the last ones to join as water starts to escape, since the reservoir can't be known to rise
// further.
pub fn joined_by(flood: Flood, level: Int) -> List<Hollow> {
  spec site = flood.site
  claim every hollow in result { belongs_in_list(site, level, hollow) }

  // None is left out.
  claim every cell in 0..site.heights.size {
    every join_level: Int {
      if fills_above(site, cell, join_level)
          and join_level < level
          and not site.escapes(join_level) {
        any hollow in result { hollow.join_level == join_level and hollow.has(site, cell) }
      }
    }
  }

  // They're in order, and none is listed twice.
  claim are_in_order(result)

  heights = flood.site.heights
  highest_held = flood.outlet()?.level
  var is_unlisted = List.filled_by(
    heights.size,
    cell => flood.join_levels[cell] is some(join_level) and heights[cell] < join_level,
  )

  var hollows = List<Hollow>()
  for at, spill in flood.spills {
    // Each sunken cell is still unlisted, or is in one of the hollows so far.
    invariant is_listing(flood, is_unlisted, hollows)
    invariant every hollow in hollows {
      every i in at..flood.spills.size { hollow.join_level <= heights[flood.spills[i].pass] }
    }

    invariant every i in 0..at { not is_unlisted[flood.spills[i].into] }

    join_level = heights[spill.pass]
    if join_level >= level or (highest_held is some(highest) and join_level > highest) { break }

    // Nothing is left of a hollow that an earlier spill ran into.
    if not is_unlisted[spill.into] { continue }
    hollows.push(remove_hollow(flood, edit is_unlisted, spill, highest_held == join_level))
  }

  proof none_is_left_out(flood, is_unlisted, hollows, level)
  hollows
}

// Takes the hollow that the spill runs into out of the unlisted ground, and measures it.
fn remove_hollow(
  flood: Flood,
  edit is_unlisted: List<Bool>,
  spill: Spill,
  escapes: Bool,
) -> Hollow {
  spec site = flood.site
  proved require flood.spills.has(spill)
    and regions.is_union_of_regions(site.flowing(), sunken_ground(flood), is_unlisted)
    and is_unlisted[spill.into]
  proved require escapes == site.escapes(site.heights[spill.pass] + 1)
  claim result.join_level == site.heights[spill.pass] and result.has(site, spill.into)
  claim is_hollow(site, result) and is_measured(site, result)
  claim regions.is_union_of_regions(site.flowing(), sunken_ground(flood), is_unlisted)
    and (old is_unlisted)[result.bottom]
  claim every cell, was_unlisted in old is_unlisted {
    is_unlisted[cell] == (was_unlisted and not result.has(site, cell))
  }

  heights = flood.site.heights
  join_level = heights[spill.pass]
  cells = regions.remove_region(flood.site.flowing(), edit is_unlisted, [spill.into])
  proof regions.removes_whole_region(
    site.flowing(),
    sunken_ground(flood),
    old is_unlisted,
    is_unlisted,
    spill.into,
  )
  bottom = cells.min_by(cell => (heights[cell], cell)) else panic("the spill runs into a cell")
  storage: Storage = if escapes {
    :escapes
  } else {
    :held(cells.size, cells.sum(cell => i128(join_level) - heights[cell]))
  }

  hollow = Hollow { join_level, pass: spill.pass, bottom, storage }
  proof region_is_hollow(flood, spill, cells, hollow)
  proof cells_measure_hollow(site, cells, hollow)
  hollow
}
