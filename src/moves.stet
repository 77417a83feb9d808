// Which cells are one move apart, for water or for someone on foot.
import ./grid { Cell, Shape }

pub type Mover = water | walker(is_dam: [Bool])
pub data Moves { shape: Shape, mover: Mover }

// The rule itself: any move may cross an edge, and only a walk along a dam may cross a corner.
pub spec fn Moves.allows(self, a: Cell, b: Cell) -> Bool {
  @shape.share_edge(a, b)
    or (@mover is :walker(is_dam)
      and @shape.share_corner(a, b)
      and is_dam.get(a) == true
      and is_dam.get(b) == true)
}

// The cells that are one move away, with none for each direction in which there's no move.
pub fn Moves.next_cells(self, cell: Cell) -> [Cell?; 8] {
  require cell < @shape.cell_count()
  claim every other: Cell { result.has(other) == @allows(cell, other) }

  sides = @shape.neighbors(cell)
  corners = @dam_corners(cell)
  [sides[0], sides[1], sides[2], sides[3], corners[0], corners[1], corners[2], corners[3]]
}

fn Moves.dam_corners(self, cell: Cell) -> [Cell?; 4] {
  require cell < @shape.cell_count()

  :walker(is_dam) = @mover else return [none; 4]
  if not is_dam[cell] { return [none; 4] }
  var corners = @shape.corners(cell)
  for edit corner in corners {
    if corner is some(other) and not is_dam[other] { corner = none }
  }

  corners
}
