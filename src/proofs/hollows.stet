// Why the regions of ground that lies below its join level are the site's hollows.
part of hollows

// For each cell, whether it's lower than the level at which it joins.
spec fn sunken_ground(flood: Flood) -> [Bool] {
  opaque

  claim result.size == flood.join_levels.size
  claim every cell, is_sunken in result {
    is_sunken == (flood.join_levels[cell] is some(level) and flood.site.heights[cell] < level)
  }

  range_list(0, flood.join_levels.size)
    .map(cell => flood.join_levels[cell] is some(level) and flood.site.heights[cell] < level)
}

// Each sunken cell is either still unlisted, or in a listed hollow.
spec fn is_listing(flood: Flood, is_unlisted: [Bool], hollows: [Hollow]) -> Bool {
  regions.is_union_of_regions(flood.site.flowing(), sunken_ground(flood), is_unlisted)
    and (every hollow in hollows {
      hollow.bottom < is_unlisted.size and not is_unlisted[hollow.bottom]
    })
    and every cell, is_sunken in sunken_ground(flood) {
      if is_sunken and not is_unlisted[cell] {
        any hollow in hollows { hollow.has(flood.site, cell) }
      }
    }
}

// From a sunken cell, the sunken ground and the ground below its join level lead to the same cells,
// and those all join at that level.
proof fn sunken_cells_join_together(flood: Flood, from: Cell, level: Int, cell: Cell) {
  spec site = flood.site

  require from < site.heights.size
    and flood.join_levels[from] == level
    and site.heights[from] < level

  claim routes.has_route(site.flowing(), sunken_ground(flood), from, cell)
    == routes.has_route(site.flowing(), site.low_ground(level), from, cell)
  claim if routes.has_route(site.flowing(), sunken_ground(flood), from, cell) {
    flood.join_levels[cell] == level
  }

  together = range_list(0, site.heights.size)
    .map(other => flood.join_levels[other] == level and site.heights[other] < level)
  prove every other, is_together in together {
    if is_together { site.floods(other, level + 1) and site.can_flood(other) }
  }

  prove routes.is_closed(site.flowing(), site.low_ground(level), together)

  // A route of either kind stays among those cells, so it's a route of the other kind too.
  if routes.has_route(site.flowing(), sunken_ground(flood), from, cell) {
    routes.route_stays_open(site.flowing(), sunken_ground(flood), together, from, cell)
    routes.opening_keeps_route(site.flowing(), together, site.low_ground(level), from, cell)
  } else if routes.has_route(site.flowing(), site.low_ground(level), from, cell) {
    routes.route_stays_open(site.flowing(), site.low_ground(level), together, from, cell)
    routes.opening_keeps_route(site.flowing(), together, sunken_ground(flood), from, cell)
  }
}

proof fn region_is_hollow(flood: Flood, spill: Spill, cells: [Cell], hollow: Hollow) {
  spec site = flood.site

  require flood.spills.has(spill)
    and hollow.pass == spill.pass
    and hollow.join_level == site.heights[spill.pass]
  require every cell: Cell {
    cells.has(cell) == routes.has_route(site.flowing(), sunken_ground(flood), spill.into, cell)
  }

  require cells.has(hollow.bottom) and every cell in cells {
    (site.heights[hollow.bottom], hollow.bottom) <= (site.heights[cell], cell)
  }

  claim every cell: Cell { cells.has(cell) == hollow.has(site, cell) }
  claim is_hollow(site, hollow)

  level = hollow.join_level
  sunken_cells_join_together(flood, spill.into, level, hollow.bottom)
  prove every cell: Cell { cells.has(cell) == hollow.has(site, cell) } by {
    sunken_cells_join_together(flood, spill.into, level, cell)
    routes.route_joins_regions(
      site.flowing(),
      site.low_ground(level),
      spill.into,
      hollow.bottom,
      cell,
    )
  }

  prove every cell in 0..site.heights.size {
    if hollow.has(site, cell) { fills_above(site, cell, level) }
  } by {
    sunken_cells_join_together(flood, spill.into, level, cell)
    join_level_decides(flood, cell, level)
  }

  routes.start_route(site.flowing(), sunken_ground(flood), spill.into)
}

proof fn cells_measure_hollow(site: Site, cells: [Cell], hollow: Hollow) {
  spec grid = range_list(0, site.heights.size)

  require cells.all_distinct(cell => cell)
    and every cell: Cell { cells.has(cell) == hollow.has(site, cell) }

  claim cells.size == grid.count(cell => hollow.has(site, cell))
  claim cells.sum(cell => hollow.join_level - site.heights[cell])
    == grid.sum(cell => hollow.depth(site, cell))

  regions.sum_over_cells(cells, site.heights.size, _ => 1)
  regions.sum_over_cells(cells, site.heights.size, cell => hollow.depth(site, cell))
  sum_same(cells, cell => hollow.depth(site, cell), cell => hollow.join_level - site.heights[cell])
}

proof fn none_is_left_out(flood: Flood, is_unlisted: [Bool], hollows: [Hollow], level: Int) {
  spec site = flood.site

  require is_listing(flood, is_unlisted, hollows)
    and every hollow in hollows { is_hollow(site, hollow) }
  require every spill in flood.spills {
    if site.heights[spill.pass] < level and not site.escapes(site.heights[spill.pass]) {
      not is_unlisted[spill.into]
    }
  }

  claim every cell in 0..site.heights.size {
    every join_level: Int {
      if fills_above(site, cell, join_level)
          and join_level < level
          and not site.escapes(join_level) {
        any hollow in hollows { hollow.join_level == join_level and hollow.has(site, cell) }
      }
    }
  } by {
    join_level_decides(flood, cell, join_level + 1)
    if flood.spills.first_where(spill => feeds(site, spill, cell, join_level)) is some(spill) {
      sunken_cells_join_together(flood, spill.into, join_level, cell)
      routes.route_reverses(site.flowing(), sunken_ground(flood), spill.into, cell)
      if is_unlisted[cell] {
        // Then the cell that the spill runs into would be unlisted too, and it isn't.
        routes.route_stays_inside(
          site.flowing(),
          sunken_ground(flood),
          is_unlisted,
          cell,
          spill.into,
        )
      }
    }

    if hollows.first_where(hollow => hollow.has(site, cell)) is some(hollow) {
      join_level_decides(flood, cell, hollow.join_level)
      join_level_decides(flood, cell, hollow.join_level + 1)
    }
  }
}
