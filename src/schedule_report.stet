// Writes a schedule of compensation as CSV.
import ./cell_area { CellArea, scaled }
import ./compensation { Award }
import ./schedule { Candidate }
import ./water_report { escape_flag }

const heading = "level,plot,newly flooded,newly cut off,remainder,bought out,amount"

pub fn write<E>(candidates: [Candidate], area: CellArea, add: fn([u8]) fails E) {
  add("{heading}\n")
  for Candidate { level, costing } in candidates {
    if costing is some(priced) {
      for award in priced.awards { add("{level},{plot_row(award, area)}\n") }
    } else {
      add("{level},{escape_flag}{",".repeat(heading.count(",") - 1)}\n")
    }
  }
}

fn plot_row(award: Award, area: CellArea) -> Text {
  loss = award.loss
  areas = [loss.newly_flooded, loss.newly_cut_off, loss.remainder].map(cells => scaled(cells, area))
  "{award.plot},{areas.join(",")},{if award.is_bought_out { "yes" } else { "no" }},{award.amount}"
}
