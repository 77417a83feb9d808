// The site of a reservoir, and the rule for what floods there.
import ./grid { Cell, Shape }
import ./moves { Moves }
import ./routes

pub const usual_no_data = -9999

pub data Site {
  shape: Shape,
  heights: List<Int>,
  no_data: Int = usual_no_data,  // The survey writes this where it has no height.
  is_dam: List<Bool>,
  start: Cell,
}
  where heights.size == shape.cell_count()
    and is_dam.size == heights.size
    and start < heights.size
    and not is_dam[start]
    and heights[start] != no_data

// A cell on the dam is dam, whatever its height.
pub fn Site.is_unsurveyed(self, cell: Cell) -> Bool {
  require cell < @heights.size

  @heights[cell] == @no_data and not @is_dam[cell]
}

pub fn Site.can_flood(self, cell: Cell) -> Bool {
  require cell < @heights.size

  not @is_dam[cell] and not @is_unsurveyed(cell)
}

// Water at this level covers nothing, not even the start, so it stands for a dry valley.
pub fn Site.empty_level(self) -> Int { @heights[@start] }

// Water escapes if it covers an exit, since the ground on one of its sides is unknown.
pub fn Site.is_exit(self, cell: Cell) -> Bool {
  require cell < @heights.size
  claim result
    == (@shape.is_on_rim(cell) or any other in 0..@heights.size {
      @shape.share_edge(cell, other) and @heights[other] == @no_data and not @is_dam[other]
    })

  @shape.neighbors(cell).any(side => if side is some(other) { @is_unsurveyed(other) } else { true })
}

pub fn Site.flowing(self) -> Moves {
  claim every a: Cell {
    every b: Cell { result.allows(a, b) == @shape.share_edge(a, b) }
  }

  Moves { shape: @shape, mover: :water }
}

pub fn Site.walking(self) -> Moves {
  claim every a in 0..@is_dam.size {
    every b in 0..@is_dam.size {
      result.allows(a, b)
        == (@shape.share_edge(a, b) or (@shape.share_corner(a, b) and @is_dam[a] and @is_dam[b]))
    }
  }

  Moves { shape: @shape, mover: :walker(@is_dam) }
}

// For each cell, whether water at this level could stand on it, if it got there.
pub spec fn Site.low_ground(self, level: Int) -> [Bool] {
  opaque

  claim result.size == @heights.size
  claim every cell, is_low in result {
    is_low == (@heights[cell] < level and @heights[cell] != @no_data and not @is_dam[cell])
  }

  range_list(0, @heights.size).map(cell => @heights[cell] < level and @can_flood(cell))
}

// The rule itself: a cell floods if there's a route to it from the start, over low ground.
pub spec fn Site.floods(self, cell: Cell, level: Int) -> Bool {
  routes.has_route(@flowing(), @low_ground(level), @start, cell)
}

pub spec fn Site.escapes(self, level: Int) -> Bool {
  any cell in 0..@heights.size { @is_exit(cell) and @floods(cell, level) }
}

pub proof fn raising_dries_nothing(site: Site, cell: Cell, level: Int, higher: Int) {
  require level <= higher and site.floods(cell, level)
  claim site.floods(cell, higher)

  // Ground that was low enough still is, so the same route serves.
  routes.opening_keeps_route(
    site.flowing(),
    site.low_ground(level),
    site.low_ground(higher),
    site.start,
    cell,
  )
}
