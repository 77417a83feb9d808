import ./grid { Shape }
import ./samples { drawn_site }

test "a plot's cells are added up wherever they lie" {
  fates: List<Fate> = [
    :newly_flooded,
    :already_flooded,
    :newly_cut_off,
    :keeps_access,
    :already_cut_off,
  ]
  expect accounts([7, 2, 7, 7, 2], fates) == Map.of_pairs([
    (7, Account { total: 3, flooded: 1, newly_flooded: 1, dry: 2, newly_cut_off: 1 }),
    (2, Account { total: 2, flooded: 1, dry: 1, already_cut_off: 1 }),
  ])
}

test "the plots add up to the grand total" (cells: List<(u8, Fate)>) {
  fates = cells.map(cell => cell.1)
  plots = accounts(cells.map(cell => Int(cell.0 % 3)), fates).values()
  expect grand_total(fates) == Account {
    total: plots.sum(plot => plot.total),
    flooded: plots.sum(plot => plot.flooded),
    newly_flooded: plots.sum(plot => plot.newly_flooded),
    dry: plots.sum(plot => plot.dry),
    newly_cut_off: plots.sum(plot => plot.newly_cut_off),
    already_cut_off: plots.sum(plot => plot.already_cut_off),
  }
}

type Row = List<(u8, Fate)> where it.size >= 1

test "the pieces add up to each plot's newly cut off land" (row: Row) {
  plots = row.map(cell => Int(cell.0 % 3))
  fates = row.map(cell => cell.1)
  is_dam = List.filled(row.size, false)
  moves = Moves { shape: Shape { rows: 1, columns: row.size }, mover: :walker(is_dam) }
  pieces = cut_off_pieces(moves, plots, fates)
  for plot, account in accounts(plots, fates) {
    expect pieces.sum(piece => piece.cells_by_plot.get(plot) else 0) == account.newly_cut_off
  }
}

test "a piece of cut off land may span plots, and ends at a corner" {
  fates: List<Fate> = [
    :newly_cut_off,
    :newly_cut_off,
    :newly_flooded,
    :newly_flooded,
    :newly_flooded,
    :newly_cut_off,
  ]
  site = drawn_site(["000", "S00"])
  expect cut_off_pieces(site.walking(), [1, 2, 2, 1, 2, 2], fates) == [
    Piece { first_cell: 0, cells_by_plot: Map.of_pairs([(1, 1), (2, 1)]) },
    Piece { first_cell: 5, cells_by_plot: Map.of_pairs([(2, 1)]) },
  ]
}
