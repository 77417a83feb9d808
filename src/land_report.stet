// The part of the report that's about the land: each plot's account, and what's cut off.
import ./cell_area { CellArea, scaled }
import ./columns
import ./land { Fate }
import ./ledger { Account, Piece }
import ./moves { Moves }

pub fn write_plots<E>(plots: [Int], fates: [Fate], area: CellArea, add: fn([u8]) fails E) {
  accounts = ledger.accounts(plots, fates).entry_list().sorted_by(entry => entry.key)
  var rows = accounts.map(entry => account_row("{entry.key}", entry.value, area))
  rows.push(account_row("all", ledger.grand_total(fates), area))
  add("\nArea of each plot\n")
  columns.write_table(
    ["plot", "total", "flooded", "dry", "newly flooded", "newly cut off", "already cut off"],
    add_row => {
      for row in rows { add_row(row) }
    },
    add,
  )
}

fn account_row(name: Str, account: Account, area: CellArea) -> List<Text> {
  counts = [
    account.total,
    account.flooded,
    account.dry,
    account.newly_flooded,
    account.newly_cut_off,
    account.already_cut_off,
  ]
  ["{name}"] + counts.map(cells => scaled(cells, area))
}

pub fn write_cut_off<E>(
  moves: Moves,
  plots: [Int],
  fates: [Fate],
  area: CellArea,
  add: fn([u8]) fails E,
) {
  add("\nDry land newly cut off from access\n")
  pieces = ledger.cut_off_pieces(moves, plots, fates)
  rows: List<List<Text>> = pieces.map(piece => [
    "{moves.shape.position(piece.first_cell)}",
    scaled(piece.cells_by_plot.values().sum(), area),
  ])
  columns.write_table(
    ["piece at", "area"],
    add_row => {
      for row in rows { add_row(row) }
    },
    note_heading: "made up of",
    note: at => shares(pieces[at], area),
    add,
  )
}

fn shares(piece: Piece, area: CellArea) -> Text {
  plots = piece.cells_by_plot.entry_list().sorted_by(entry => entry.key)
  plots.map(entry => "{scaled(entry.value, area)} of plot {entry.key}").join(", ")
}
