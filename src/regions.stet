// Finds the cells that are joined to one another, for water or for someone on foot.
import ./grid { Cell }
import ./moves { Moves }
import ./routes

pub spec fn is_joined(moves: Moves, is_open: [Bool], seeds: [Cell], cell: Cell) -> Bool {
  any seed in seeds { routes.has_route(moves, is_open, seed, cell) }
}

// Closes every open cell that has a route from a seed, and returns those cells. It takes time for
// just that region, so a caller can split a whole grid by removing one region after another.
pub fn remove_region(moves: Moves, edit is_open: List<Bool>, seeds: [Cell]) -> List<Cell> {
  require is_open.size == moves.shape.cell_count()
  claim is_open.size == old is_open.size
  claim every cell, was_open in old is_open {
    is_open[cell] == (was_open and not is_joined(moves, old is_open, seeds, cell))
  }

  claim every cell: Cell {
    result.has(cell) == is_joined(moves, old is_open, seeds, cell)
  }

  claim result.all_distinct(cell => cell)
  claim terminates

  var region = List<Cell>()
  for seed in seeds {
    // Only cells that are joined to a seed get closed.
    invariant is_removed(moves, old is_open, is_open, seeds, region)

    if not is_open[seed] { continue }
    proof routes.start_route(moves, old is_open, seed)
    is_open[seed] = false
    region.push(seed)
  }

  var visited: Size = 0
  while visited < region.size {
    decreases region.size - visited + is_open.count(each => each)

    // That still holds as the region grows.
    invariant is_removed(moves, old is_open, is_open, seeds, region) and visited <= region.size

    // No move leads from a visited cell to an open one, so at the end nothing joined is left.
    invariant every i in 0..visited { is_shut_in(moves, is_open, region[i]) }

    cell = region[visited]
    sides = moves.next_cells(cell)
    for at, side in sides {
      invariant is_removed(moves, old is_open, is_open, seeds, region)
      invariant every i in 0..visited { is_shut_in(moves, is_open, region[i]) }
      invariant every i in 0..at {
        if sides[i] is some(done) { not is_open[done] }
      }

      next = side else continue
      if not is_open[next] { continue }
      proof neighbor_is_joined(moves, old is_open, seeds, cell, next)
      is_open[next] = false
      region.push(next)
    }

    visited += 1
  }

  proof nothing_joined_is_left(moves, old is_open, is_open, seeds)
  region
}

// Each region of the ground is either all left or all gone, and nothing else is left.
pub spec fn is_union_of_regions(moves: Moves, ground: [Bool], left: [Bool]) -> Bool {
  routes.is_closed(moves, ground, left) and every cell, is_left in left {
    if is_left { ground[cell] }
  }
}

// A region that's removed from such a union is a whole region of the ground, so it doesn't matter
// which were removed before it.
pub proof fn removes_whole_region(
  moves: Moves,
  ground: [Bool],
  before: [Bool],
  after: [Bool],
  seed: Cell,
) {
  require is_union_of_regions(moves, ground, before)
    and after.size == before.size
    and seed < before.size
  require every cell, was_left in before {
    after[cell] == (was_left and not is_joined(moves, before, [seed], cell))
  }

  claim is_union_of_regions(moves, ground, after)
  claim every cell: Cell {
    is_joined(moves, before, [seed], cell)
      == (before[seed] and routes.has_route(moves, ground, seed, cell))
  }

  prove every cell: Cell {
    routes.has_route(moves, before, seed, cell)
      == (before[seed] and routes.has_route(moves, ground, seed, cell))
  } by {
    // A route in the union is one in the ground, and one in the ground can't leave the union.
    if routes.has_route(moves, before, seed, cell) {
      routes.opening_keeps_route(moves, before, ground, seed, cell)
    } else if before[seed] and routes.has_route(moves, ground, seed, cell) {
      routes.route_stays_open(moves, ground, before, seed, cell)
    }
  }

  prove every a in 0..after.size {
    every b in 0..after.size {
      if after[a] and ground[b] and moves.allows(a, b) { after[b] }
    }
  } by {
    if routes.has_route(moves, before, seed, b) { routes.extend_route(moves, before, seed, b, a) }
  }
}

// Adding something up over a list of cells is the same as picking those cells out of the grid.
pub proof fn sum_over_cells(cells: [Cell], count: Size, amount: fn(Cell) -> Int) {
  require cells.all_distinct(cell => cell) and every cell in cells { cell < count }
  claim cells.sum(amount)
    == range_list(0, count).sum(cell => if cells.has(cell) { amount(cell) } else { 0 })

  if cells.last() is some(last) {
    rest = cells[..cells.size - 1]
    sum_over_cells(rest, count, amount)
    sum_differs_at(
      range_list(0, count),
      last,
      cell => if cells.has(cell) { amount(cell) } else { 0 },
      cell => if rest.has(cell) { amount(cell) } else { 0 },
    )
  }
}

// The region lists the cells that have been closed, and all of them are joined to a seed.
spec fn is_removed(
  moves: Moves,
  was_open: [Bool],
  is_open: [Bool],
  seeds: [Cell],
  region: [Cell],
) -> Bool {
  is_open.size == was_open.size
    and region.all_distinct(cell => cell)
    and (every cell in region {
      cell < is_open.size and not is_open[cell] and is_joined(moves, was_open, seeds, cell)
    })
    and (every cell in 0..is_open.size { is_open[cell] == was_open[cell] or region.has(cell) })
}

spec fn is_shut_in(moves: Moves, is_open: [Bool], cell: Cell) -> Bool {
  every next in 0..is_open.size {
    if moves.allows(cell, next) { not is_open[next] }
  }
}

pub proof fn neighbor_is_joined(
  moves: Moves,
  is_open: [Bool],
  seeds: [Cell],
  cell: Cell,
  next: Cell,
) {
  require is_joined(moves, is_open, seeds, cell)
  require moves.allows(cell, next) and next < is_open.size and is_open[next]
  claim is_joined(moves, is_open, seeds, next)

  if seeds.first_where(seed => routes.has_route(moves, is_open, seed, cell)) is some(seed) {
    routes.extend_route(moves, is_open, seed, cell, next)
  }
}

proof fn nothing_joined_is_left(moves: Moves, was_open: [Bool], is_open: [Bool], seeds: [Cell]) {
  require is_open.size == was_open.size and is_open.size == moves.shape.cell_count()
  require every seed in seeds { seed < is_open.size and not is_open[seed] }
  require every cell in 0..is_open.size {
    if was_open[cell] and not is_open[cell] { is_shut_in(moves, is_open, cell) }
  }

  claim every cell in 0..is_open.size {
    if is_joined(moves, was_open, seeds, cell) { not is_open[cell] }
  }
}
