// Adds up the land of each plot, by what happens to it.
import ./grid { Cell, Shape }
import ./land { Fate }
import ./regions

// Numbers of cells.
pub data Account {
  total: Int = 0,
  flooded: Int = 0,
  newly_flooded: Int = 0,  // This is part of the flooded land.
  dry: Int = 0,
  newly_cut_off: Int = 0,  // This and the next are parts of the dry land.
  already_cut_off: Int = 0,
}

spec fn cells_with(plots: [Int], fates: [Fate], plot: Int, fate: Fate) -> Int {
  range_list(0, plots.size).count(cell => plots[cell] == plot and fates.get(cell) == fate)
}

spec fn is_account_of(plots: [Int], fates: [Fate], plot: Int, account: Account) -> Bool {
  account.total == plots.count_of(plot)
    and account.flooded + account.dry == account.total
    and account.flooded == account.newly_flooded + cells_with(plots, fates, plot, :already_flooded)
    and account.newly_flooded == cells_with(plots, fates, plot, :newly_flooded)
    and account.newly_cut_off == cells_with(plots, fates, plot, :newly_cut_off)
    and account.already_cut_off == cells_with(plots, fates, plot, :already_cut_off)
    and account.newly_cut_off + account.already_cut_off <= account.dry
}

// Takes each cell's plot number and fate, and returns an account for each plot number.
pub fn accounts(plots: [Int], fates: [Fate]) -> Map<Int, Account> {
  require plots.size == fates.size
  claim every plot: Int { result.has(plot) == plots.has(plot) }
  claim every plot, account in result { is_account_of(plots, fates, plot, account) }

  var by_plot = Map<Int, Account>()
  for cell, owner in plots {
    invariant every plot: Int { by_plot.has(plot) == plots[..cell].has(plot) }
    invariant every plot: Int {
      is_account_of(plots[..cell], fates, plot, by_plot.get(plot) else Account {})
    }

    by_plot.get_or_insert(owner, Account {}).add(fates[cell])
  }

  by_plot
}

pub fn grand_total(fates: [Fate]) -> Account {
  var account = Account {}
  for fate in fates { account.add(fate) }
  account
}

fn Account.add(edit self, fate: Fate) {
  @total += 1
  if fate.is_flooded { @flooded += 1 } else { @dry += 1 }
  match fate {
    :newly_flooded => @newly_flooded += 1
    :newly_cut_off => @newly_cut_off += 1
    :already_cut_off => @already_cut_off += 1
    :already_flooded | :keeps_access => {}
  }
}

// One unbroken piece of newly cut off land.
pub data Piece { first_cell: Cell, cells_by_plot: Map<Int, Int> }

// The pieces are in reading order.
pub fn cut_off_pieces(shape: Shape, plots: [Int], fates: [Fate]) -> List<Piece> {
  var is_unlisted = fates.map(fate => fate == :newly_cut_off), pieces = List<Piece>()
  for first_cell in 0..fates.size {
    if not is_unlisted[first_cell] { continue }
    var cells_by_plot = Map<Int, Int>()
    for cell in regions.remove_region(shape, edit is_unlisted, [first_cell]) {
      cells_by_plot.increment(plots[cell])
    }

    pieces.push(Piece { first_cell, cells_by_plot })
  }

  pieces
}
