// Reads the values of --fencing and --levels.
import ./compensation { Allowance, Money }
import ./figures

// The allowance as it's written on the command line, which is stricter than Money's own form.
pub data Fencing { allowance: Allowance }

pub Fencing is Shown {
  fn text(self) -> Text { "{@allowance}" }
}

pub Fencing is FromText {
  misfit =
    "must be 0 or more, with at most two decimal places, and no larger than 92233720368547758.07"

  fn read(text: Str) -> Fencing? {
    Fencing { allowance: try Allowance.of(try figures.parse<Money>(text)) }
  }
}

// The candidates for a schedule, in the order given.
pub data Levels { given: List<Int> }

pub Levels is Shown {
  fn text(self) -> Text { @given.map(level => "{level}").join(",") }
}

pub Levels is FromText {
  misfit = "must be whole numbers with commas between them"

  fn read(text: Str) -> Levels? {
    var given = List<Int>()
    for level in text.split(',') { given.push(try level.to_int()) }
    Levels { given }
  }
}
