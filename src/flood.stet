// Floods a site outward over its lowest passes, to find the level at which each cell joins.
import ./grid { Cell }
import ./routes
import ./sites { Site, raising_dries_nothing }

// Water that tops a pass, and runs down into the lower cell beside it.
pub data Spill { pass: Cell, into: Cell }

// The exit that water reaches first, and the highest level at which it doesn't.
pub data Outlet { cell: Cell, level: Int }

pub type Flood {
  pub readonly site: Site,
  // A cell is flooded at every level above this one. It's none if water never gets to it.
  pub readonly join_levels: List<Int?>,
  pub readonly spills: List<Spill>,  // These are in the order in which they happen.
}
  claim @join_levels.size == @site.heights.size
  claim every cell in 0..@join_levels.size { is_reached(@site, @join_levels, cell) }
  claim every cell in 0..@join_levels.size { has_spread(@site, @join_levels, cell) }
  claim @join_levels[@site.start] == @site.heights[@site.start]
  claim are_spills(@site, @join_levels, @spills)
  claim every cell in 0..@join_levels.size { is_spilled_into(@site, @join_levels, @spills, cell) }

// This is the priority flood. The shore holds the cells that have joined but whose neighbors
// haven't been tried, and the water always goes on from the lowest, so a cell's first level is its
// final one.
pub fn Flood.new(take site: Site) -> Flood {
  claim result.site == old site
  claim terminates

  var join_levels: List<Int?> = List.filled(site.heights.size, none)
  var spills = List<Spill>(), shore = Heap<(Int, Cell)>()
  join_levels[site.start] = site.heights[site.start]
  shore.push((site.heights[site.start], site.start), (a, b) => a < b)
  spec var water = site.heights[site.start]
  proof routes.start_route(site.flowing(), site.low_ground(water + 1), site.start)
  while shore.pop((a, b) => a < b) is some((level, cell)) {
    decreases shore.items().size + join_levels.count(join => join is none)
    invariant is_rising(site, join_levels, shore.items(), water)
    invariant every other in 0..join_levels.size {
      is_tracked(site, join_levels, shore.items(), other)
    }

    invariant has_spilled(site, join_levels, spills, water)

    spec water = level
    sides = site.shape.neighbors(cell)
    for at, side in sides {
      invariant is_rising(site, join_levels, shore.items(), level) and join_levels[cell] == level
      invariant every other in 0..join_levels.size {
        other == cell or is_tracked(site, join_levels, shore.items(), other)
      }

      invariant has_spilled(site, join_levels, spills, level)
      invariant every i in 0..at {
        if sides[i] is some(done) { not site.can_flood(done) or join_levels[done] is not none }
      }

      next = side else continue
      if join_levels[next] is not none or not site.can_flood(next) { continue }
      next_level = max(level, site.heights[next])
      proof water_crosses_edge(site, cell, level, next)
      proof water_runs_down(site, join_levels, spills, cell, level, next)
      join_levels[next] = next_level
      shore.push((next_level, next), (a, b) => a < b)
      if site.heights[next] < level and site.heights[cell] == level {
        spills.push(Spill { pass: cell, into: next })
      }
    }
  }

  Flood { site, join_levels, spills }
}

pub fn Flood.covers(self, cell: Cell, level: Int) -> Bool {
  require cell < @join_levels.size
  claim result == @site.floods(cell, level)

  proof join_level_decides(self, cell, level)
  @join_levels[cell] is some(join_level) and join_level < level
}

// Returns none if the dam closes the water in. Of the exits that join first, it names the lowest.
pub fn Flood.outlet(self) -> Outlet? {
  claim every level: Int {
    @site.escapes(level) == (result is some(outlet) and outlet.level < level)
  }

  // Water really leaves at the cell that's named, and at no lower one.
  claim if result is some(outlet) {
    @site.is_exit(outlet.cell)
      and @site.floods(outlet.cell, outlet.level + 1)
      and every cell in 0..@join_levels.size {
        if @site.is_exit(cell) and @join_levels[cell] == outlet.level {
          @site.heights[outlet.cell] <= @site.heights[cell]
        }
      }
  }

  var found: Outlet? = none
  for cell, join_level in @join_levels {
    invariant if found is some(outlet) {
      outlet.cell < cell
        and @site.is_exit(outlet.cell)
        and @join_levels[outlet.cell] == outlet.level
    }

    invariant every done in 0..cell {
      if @site.is_exit(done) and @join_levels[done] is some(join) {
        found is some(outlet)
          and (outlet.level, @site.heights[outlet.cell]) <= (join, @site.heights[done])
      }
    }

    level = join_level else continue
    if found is some(best)
        and (best.level, @site.heights[best.cell]) <= (level, @site.heights[cell]) {
      continue
    }

    if @site.is_exit(cell) { found = Outlet { cell, level } }
  }

  prove every level: Int {
    @site.escapes(level) == (found is some(outlet) and outlet.level < level)
  } by {
    prove every cell in 0..@join_levels.size {
      @site.floods(cell, level) == (@join_levels[cell] is some(join) and join < level)
    } by {
      join_level_decides(self, cell, level)
    }
  }

  found
}

pub fn Flood.escapes(self, level: Int) -> Bool {
  claim result == @site.escapes(level)

  @outlet() is some(outlet) and outlet.level < level
}

// Water really gets to the cell just above its join level.
spec fn is_reached(site: Site, join_levels: [Int?], cell: Cell) -> Bool {
  if join_levels[cell] is some(level) { site.floods(cell, level + 1) } else { true }
}

// The cell's neighbors join no later than water from this cell would get to them.
spec fn has_spread(site: Site, join_levels: [Int?], cell: Cell) -> Bool {
  level = join_levels[cell] else return true
  every next in 0..join_levels.size {
    if site.shape.share_edge(cell, next) and site.can_flood(next) {
      join_levels[next] is some(next_level) and next_level <= max(level, site.heights[next])
    }
  }
}

spec fn is_tracked(site: Site, join_levels: [Int?], shore: [(Int, Cell)], cell: Cell) -> Bool {
  has_spread(site, join_levels, cell) or any entry in shore { entry.1 == cell }
}

// What holds while the water stands at a level, on its way up.
spec fn is_rising(site: Site, join_levels: [Int?], shore: [(Int, Cell)], water: Int) -> Bool {
  join_levels.size == site.heights.size
    and join_levels[site.start] == site.heights[site.start]
    and is_heap(shore, (a, b) => a < b)
    and (every entry in shore {
      entry.1 < join_levels.size and join_levels[entry.1] == entry.0 and entry.0 >= water
    })
    and (every cell in 0..join_levels.size { is_reached(site, join_levels, cell) })
    and (every cell in 0..join_levels.size {
      if join_levels[cell] is some(level) { level <= max(water, site.heights[cell]) }
    })
}

pub spec fn are_spills(site: Site, join_levels: [Int?], spills: [Spill]) -> Bool {
  (every spill in spills {
    site.shape.share_edge(spill.pass, spill.into)
      and join_levels[spill.pass] == site.heights[spill.pass]
      and join_levels[spill.into] == site.heights[spill.pass]
      and site.heights[spill.into] < site.heights[spill.pass]
  })
    and every j in 0..spills.size {
      every i in 0..j { site.heights[spills[i].pass] <= site.heights[spills[j].pass] }
    }
}

// Water that runs down from the spill gets to the cell without rising to this level again.
pub spec fn feeds(site: Site, spill: Spill, cell: Cell, level: Int) -> Bool {
  site.heights.get(spill.pass) == level
    and routes.has_route(site.flowing(), site.low_ground(level), spill.into, cell)
}

// A cell that's lower than its join level gets its water from a spill at that level.
pub spec fn is_spilled_into(site: Site, join_levels: [Int?], spills: [Spill], cell: Cell) -> Bool {
  level = join_levels[cell] else return true
  site.heights[cell] >= level or any spill in spills { feeds(site, spill, cell, level) }
}

// What holds of the spills while the water stands at a level.
spec fn has_spilled(site: Site, join_levels: [Int?], spills: [Spill], water: Int) -> Bool {
  are_spills(site, join_levels, spills)
    and (every spill in spills { site.heights[spill.pass] <= water })
    and (every cell in 0..join_levels.size { is_spilled_into(site, join_levels, spills, cell) })
}

proof fn water_runs_down(
  site: Site,
  join_levels: [Int?],
  spills: [Spill],
  cell: Cell,
  level: Int,
  next: Cell,
) {
  require join_levels.size == site.heights.size
    and site.shape.share_edge(cell, next)
    and site.can_flood(next)
  require join_levels[cell] == level and is_spilled_into(site, join_levels, spills, cell)
  claim if site.heights[next] < level {
    routes.has_route(site.flowing(), site.low_ground(level), next, next)
      and (site.heights[cell] >= level or any spill in spills { feeds(site, spill, next, level) })
  }

  if site.heights[next] < level {
    routes.start_route(site.flowing(), site.low_ground(level), next)
    if spills.first_where(spill => feeds(site, spill, cell, level)) is some(spill) {
      routes.extend_route(site.flowing(), site.low_ground(level), spill.into, cell, next)
    }
  }
}

proof fn water_crosses_edge(site: Site, cell: Cell, level: Int, next: Cell) {
  require site.floods(cell, level + 1)
    and site.shape.share_edge(cell, next)
    and site.can_flood(next)
  claim site.floods(next, max(level, site.heights[next]) + 1)

  higher = max(level, site.heights[next]) + 1

  // The route to the cell is still there at the higher level, and one more step ends it at next.
  raising_dries_nothing(site, cell, level + 1, higher)
  routes.extend_route(site.flowing(), site.low_ground(higher), site.start, cell, next)
}

pub proof fn join_level_decides(flood: Flood, cell: Cell, level: Int) {
  require cell < flood.join_levels.size
  claim flood.site.floods(cell, level) == (flood.join_levels[cell] is some(join) and join < level)

  site = flood.site
  if flood.join_levels[cell] is some(join) and join < level {
    raising_dries_nothing(site, cell, join + 1, level)
  } else if site.floods(cell, level) {
    joined = flood.join_levels.map(each => each is some(join) and join < level)
    routes.route_stays_inside(site.flowing(), site.low_ground(level), joined, site.start, cell)
  }
}
