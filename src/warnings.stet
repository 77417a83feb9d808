// Finds input that's accepted, since it could be meant, but that may be a costly slip.
import ./register { Register }

// The register's lines whose plot is nowhere in the grid: how many, and the first of them.
pub data StrayLines { count: Int, line: Int, plot: Int }

pub StrayLines is Shown {
  fn text(self) -> Text {
    lines = if @count == 1 { "line" } else { "lines" }
    "the register has {@count} {lines} whose plot isn't in the grid. "
      + "The first is line {@line}, for plot {@plot}."
  }
}

pub spec fn has_stray_lines(register: Register, plots: [Int]) -> Bool {
  any plot, _ in register { not plots.has(plot) }
}

pub fn stray_lines(register: Register, plots: [Int]) -> StrayLines? {
  claim (result is not none) == has_stray_lines(register, plots)
  claim if result is some(found) {
    found.count
        == register.keys().sum(plot => if plots.has(plot) { 0 } else { register[plot].shares.size })
      and not plots.has(found.plot)
      and register.get(found.plot)?.first_line == found.line
      and every plot, holding in register { plots.has(plot) or found.line <= holding.first_line }
  }

  surveyed = Set.of(plots)
  strays = register.keys().filter(plot => not surveyed.has(plot))
  first = try strays.min_by(plot => register[plot].first_line)
  StrayLines {
    count: strays.sum(plot => register[plot].shares.size),
    line: register[first].first_line,
    plot: first,
  }
}
