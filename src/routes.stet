// What it means for water, or a person, to be able to get from one cell to another. The claims
// about flooding and access are stated in these terms. Nothing here runs.
import ./grid { Cell }
import ./moves { Moves }

pub spec data Route { cells: List<Cell> }

// A route takes one move at a time, and all of its cells are open, including its ends.
pub spec fn is_route(moves: Moves, is_open: [Bool], from: Cell, to: Cell, route: Route) -> Bool {
  cells = route.cells
  cells.size > 0
    and cells[0] == from
    and cells[cells.size - 1] == to
    and (every cell in cells { cell < is_open.size and is_open[cell] })
    and (every i in 1..cells.size { moves.allows(cells[i - 1], cells[i]) })
}

pub spec fn has_route(moves: Moves, is_open: [Bool], from: Cell, to: Cell) -> Bool {
  opaque

  claim if result {
    from < is_open.size and is_open[from] and to < is_open.size and is_open[to]
  }

  any route: Route { is_route(moves, is_open, from, to, route) }
}

// No step onto an open cell leads out of the region.
pub spec fn is_closed(moves: Moves, is_open: [Bool], region: [Bool]) -> Bool {
  region.size == is_open.size and every a in 0..region.size {
    every b in 0..region.size {
      if region[a] and is_open[b] and moves.allows(a, b) { region[b] }
    }
  }
}

pub proof fn start_route(moves: Moves, is_open: [Bool], from: Cell) {
  require from < is_open.size and is_open[from]
  claim has_route(moves, is_open, from, from)

  prove is_route(moves, is_open, from, from, Route { cells: [from] })
}

pub proof fn extend_route(moves: Moves, is_open: [Bool], from: Cell, to: Cell, next: Cell) {
  require has_route(moves, is_open, from, to)
  require moves.allows(to, next) and next < is_open.size and is_open[next]
  claim has_route(moves, is_open, from, next)

  prove every route: Route {
    if is_route(moves, is_open, from, to, route) { has_route(moves, is_open, from, next) }
  } by {
    prove is_route(moves, is_open, from, next, Route { cells: route.cells + [next] })
  }
}

pub proof fn opening_keeps_route(moves: Moves, fewer: [Bool], more: [Bool], from: Cell, to: Cell) {
  require fewer.size == more.size and every cell, is_open in fewer {
    if is_open { more[cell] }
  }

  require has_route(moves, fewer, from, to)
  claim has_route(moves, more, from, to)
}

pub proof fn route_stays_inside(
  moves: Moves,
  is_open: [Bool],
  region: [Bool],
  from: Cell,
  to: Cell,
) {
  require is_closed(moves, is_open, region) and has_route(moves, is_open, from, to) and region[from]
  claim region[to]
}

// A route that starts in a closed region needs no other cells.
pub proof fn route_stays_open(moves: Moves, is_open: [Bool], region: [Bool], from: Cell, to: Cell) {
  require is_closed(moves, is_open, region) and has_route(moves, is_open, from, to) and region[from]
  claim has_route(moves, region, from, to)

  prove every route: Route {
    if is_route(moves, is_open, from, to, route) { has_route(moves, region, from, to) }
  } by {
    prove every i in 0..route.cells.size { region[route.cells[i]] }
  }
}

// Cells that a route joins are in one region, so they have routes to the same cells.
pub proof fn route_joins_regions(moves: Moves, is_open: [Bool], a: Cell, b: Cell, cell: Cell) {
  require has_route(moves, is_open, a, b)
  claim has_route(moves, is_open, a, cell) == has_route(moves, is_open, b, cell)

  route_reverses(moves, is_open, a, b)

  // Each of the two gets to the cell by way of the other.
  if has_route(moves, is_open, a, cell) {
    routes_chain(moves, is_open, b, a, cell)
  } else if has_route(moves, is_open, b, cell) {
    routes_chain(moves, is_open, a, b, cell)
  }
}

pub proof fn route_reverses(moves: Moves, is_open: [Bool], from: Cell, to: Cell) {
  require has_route(moves, is_open, from, to)
  claim has_route(moves, is_open, to, from)

  prove every route: Route {
    if is_route(moves, is_open, from, to, route) { has_route(moves, is_open, to, from) }
  } by {
    prove is_route(moves, is_open, to, from, Route { cells: route.cells.reversed() })
  }
}

proof fn routes_chain(moves: Moves, is_open: [Bool], from: Cell, by_way_of: Cell, to: Cell) {
  require has_route(moves, is_open, from, by_way_of) and has_route(moves, is_open, by_way_of, to)
  claim has_route(moves, is_open, from, to)

  prove every first: Route {
    every second: Route {
      if is_route(moves, is_open, from, by_way_of, first)
          and is_route(moves, is_open, by_way_of, to, second) {
        has_route(moves, is_open, from, to)
      }
    }
  } by {
    prove is_route(moves, is_open, from, to, Route { cells: first.cells + second.cells[1..] })
  }
}
