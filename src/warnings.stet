// Finds input that's accepted, since it could be meant, but that may be a costly slip.
import ./flood { Flood }
import ./grid { Position }
import ./register { Register }
import ./sites { Site }

// The register's lines whose plot is nowhere in the grid: how many, and the first of them.
pub data StrayLines { count: Int, line: Int, plot: Int }

pub StrayLines is Shown {
  fn text(self) -> Text {
    lines = if @count == 1 { "line" } else { "lines" }
    "the register has {@count} {lines} whose plot isn't in the grid. "
      + "The first is line {@line}, for plot {@plot}."
  }
}

pub spec fn has_stray_lines(register: Register, plots: [Int]) -> Bool {
  any plot, _ in register { not plots.has(plot) }
}

pub fn stray_lines(register: Register, plots: [Int]) -> StrayLines? {
  claim (result is not none) == has_stray_lines(register, plots)
  claim if result is some(found) {
    found.count
        == register.keys().sum(plot => if plots.has(plot) { 0 } else { register[plot].shares.size })
      and not plots.has(found.plot)
      and register.get(found.plot)?.first_line == found.line
      and every plot, holding in register { plots.has(plot) or found.line <= holding.first_line }
  }

  surveyed = Set.of(plots)
  strays = register.keys().filter(plot => not surveyed.has(plot))
  first = try strays.min_by(plot => register[plot].first_line)
  StrayLines {
    count: strays.sum(plot => register[plot].shares.size),
    line: register[first].first_line,
    plot: first,
  }
}

// The lowest of a run's levels that floods every road, and doesn't escape.
pub data FloodedRoads { level: Int }

pub FloodedRoads is Shown {
  fn text(self) -> Text {
    "level {@level} floods every --access cell, so all dry land counts as cut off."
  }
}

pub spec fn has_flooded_roads(site: Site, access: [Position], level: Int) -> Bool {
  not access.is_empty() and not site.escapes(level) and every road in access {
    site.shape.has(road) and site.floods(site.shape.cell_at(road), level)
  }
}

pub fn flooded_roads(flood: Flood, access: [Position], levels: [Int]) -> FloodedRoads? {
  require every road in access { flood.site.shape.has(road) }
  claim (result is not none) == any level in levels { has_flooded_roads(flood.site, access, level) }
  claim if result is some(found) {
    levels.has(found.level)
      and has_flooded_roads(flood.site, access, found.level)
      and every level in levels {
        level >= found.level or not has_flooded_roads(flood.site, access, level)
      }
  }

  if access.is_empty() { return none }
  shape = flood.site.shape
  lowest =
    try levels.filter(level => access.all(road => flood.covers(shape.cell_at(road), level))).min()

  // If that level escapes, so does every higher one.
  if flood.escapes(lowest) { none } else { FloodedRoads { level: lowest } }
}
