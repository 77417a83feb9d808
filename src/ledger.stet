// Adds up the land of each plot, by what happens to it.
import ./grid { Cell }
import ./land { Fate }
import ./moves { Moves }
import ./regions
import ./routes

// Numbers of cells.
pub data Account {
  total: Int = 0,
  flooded: Int = 0,
  newly_flooded: Int = 0,  // This is part of the flooded land.
  dry: Int = 0,
  newly_cut_off: Int = 0,  // This and the next are parts of the dry land.
  already_cut_off: Int = 0,
}

pub spec fn cells_with(plots: [Int], fates: [Fate], plot: Int, fate: Fate) -> Int {
  range_list(0, plots.size).count(cell => plots[cell] == plot and fates.get(cell) == fate)
}

spec fn is_account_of(plots: [Int], fates: [Fate], plot: Int, account: Account) -> Bool {
  account.total == plots.count_of(plot)
    and account.flooded + account.dry == account.total
    and account.flooded == account.newly_flooded + cells_with(plots, fates, plot, :already_flooded)
    and account.newly_flooded == cells_with(plots, fates, plot, :newly_flooded)
    and account.newly_cut_off == cells_with(plots, fates, plot, :newly_cut_off)
    and account.already_cut_off == cells_with(plots, fates, plot, :already_cut_off)
    and account.dry
      == account.newly_cut_off
        + account.already_cut_off
        + cells_with(plots, fates, plot, :keeps_access)
}

// Takes each cell's plot number and fate, and returns an account for each plot number.
pub fn accounts(plots: [Int], fates: [Fate]) -> Map<Int, Account> {
  require plots.size == fates.size
  claim every plot: Int { result.has(plot) == plots.has(plot) }
  claim every plot, account in result { is_account_of(plots, fates, plot, account) }

  var by_plot = Map<Int, Account>()
  for cell, number in plots {
    invariant every plot: Int { by_plot.has(plot) == plots[..cell].has(plot) }
    invariant every plot: Int {
      is_account_of(plots[..cell], fates, plot, by_plot.get(plot) else Account {})
    }

    by_plot.get_or_insert(number, Account {}).add(fates[cell])
  }

  by_plot
}

pub fn grand_total(fates: [Fate]) -> Account {
  claim result.total == fates.size and result.flooded + result.dry == result.total
  claim result.flooded == result.newly_flooded + fates.count_of(:already_flooded)
  claim result.newly_flooded == fates.count_of(:newly_flooded)
  claim result.newly_cut_off == fates.count_of(:newly_cut_off)
  claim result.already_cut_off == fates.count_of(:already_cut_off)

  var account = Account {}
  for fate in fates { account.add(fate) }
  account
}

fn Account.add(edit self, fate: Fate) {
  @total += 1
  if fate.is_flooded { @flooded += 1 } else { @dry += 1 }
  match fate {
    :newly_flooded => @newly_flooded += 1
    :newly_cut_off => @newly_cut_off += 1
    :already_cut_off => @already_cut_off += 1
    :already_flooded | :keeps_access => {}
  }
}

// One unbroken piece of newly cut off land.
pub data Piece { first_cell: Cell, cells_by_plot: Map<Int, Int> }

spec fn newly_cut_off_ground(fates: [Fate]) -> [Bool] {
  opaque

  claim result.size == fates.size
  claim every cell, is_cut_off in result { is_cut_off == (fates[cell] == :newly_cut_off) }

  fates.map(fate => fate == :newly_cut_off)
}

// A piece is all that can be reached from its first cell, over newly cut off land.
spec fn is_in_piece(moves: Moves, fates: [Fate], first_cell: Cell, cell: Cell) -> Bool {
  routes.has_route(moves, newly_cut_off_ground(fates), first_cell, cell)
}

spec fn is_piece(moves: Moves, plots: [Int], fates: [Fate], piece: Piece) -> Bool {
  first = piece.first_cell
  is_in_piece(moves, fates, first, first)
    and (every cell in 0..first { not is_in_piece(moves, fates, first, cell) })
    and every plot: Int {
      piece.cells_of(plot) == range_list(0, plots.size)
        .count(cell => plots[cell] == plot and is_in_piece(moves, fates, first, cell))
    }
}

spec fn Piece.cells_of(self, plot: Int) -> Int { @cells_by_plot.get(plot) else 0 }

// The pieces are in reading order.
pub fn cut_off_pieces(moves: Moves, plots: [Int], fates: [Fate]) -> List<Piece> {
  require plots.size == fates.size
  claim every piece in result { is_piece(moves, plots, fates, piece) }
  claim every i in 1..result.size { result[i - 1].first_cell < result[i].first_cell }

  // The pieces add up to each plot's account, so no land is left out, counted twice or added.
  claim every plot: Int {
    result.sum(piece => piece.cells_of(plot)) == cells_with(plots, fates, plot, :newly_cut_off)
  }

  var is_unlisted = fates.map(fate => fate == :newly_cut_off), pieces = List<Piece>()
  for first_cell in 0..fates.size {
    invariant every piece in pieces {
      piece.first_cell < first_cell and is_piece(moves, plots, fates, piece)
    }

    invariant every plot: Int {
      pieces.sum(piece => piece.cells_of(plot)) + marked_cells(plots, is_unlisted, plot)
        == cells_with(plots, fates, plot, :newly_cut_off)
    }

    if is_unlisted[first_cell] {
      pieces.push(remove_piece(moves, plots, proof_only(fates), edit is_unlisted, first_cell))
    }
  }

  pieces
}

fn remove_piece(
  moves: Moves,
  plots: [Int],
  fates: ProofOnly<[Fate]>,
  edit is_unlisted: List<Bool>,
  first_cell: Cell,
) -> Piece {
  proved require plots.size == fates.size
    and regions.is_union_of_regions(moves, newly_cut_off_ground(fates), is_unlisted)
  proved require first_cell < is_unlisted.size
    and is_unlisted[first_cell]
    and every cell in 0..first_cell { not is_unlisted[cell] }
  claim result.first_cell == first_cell and is_piece(moves, plots, fates, result)
  claim regions.is_union_of_regions(moves, newly_cut_off_ground(fates), is_unlisted)
  claim every cell in 0..=first_cell { not is_unlisted[cell] }
  claim every plot: Int {
    result.cells_of(plot) + marked_cells(plots, is_unlisted, plot)
      == marked_cells(plots, old is_unlisted, plot)
  }

  cells = regions.remove_region(moves, edit is_unlisted, [first_cell])
  proof regions.removes_whole_region(
    moves,
    newly_cut_off_ground(fates),
    old is_unlisted,
    is_unlisted,
    first_cell,
  )
  proof routes.start_route(moves, newly_cut_off_ground(fates), first_cell)
  var cells_by_plot = Map<Int, Int>()
  for at, cell in cells {
    invariant every plot: Int {
      (cells_by_plot.get(plot) else 0) == cells[..at].sum(done => Int(plots.get(done) == plot))
    }

    cells_by_plot.increment(plots[cell])
  }

  prove every plot: Int {
    (cells_by_plot.get(plot) else 0) == range_list(0, plots.size)
      .count(cell => plots[cell] == plot and is_in_piece(moves, fates, first_cell, cell))
  } by {
    regions.sum_over_cells(cells, plots.size, done => Int(plots.get(done) == plot))
  }

  Piece { first_cell, cells_by_plot }
}

spec fn marked_cells(plots: [Int], is_marked: [Bool], plot: Int) -> Int {
  range_list(0, plots.size).count(cell => plots[cell] == plot and is_marked.get(cell) == true)
}
