// Works out what each candidate level takes from each plot, and what that costs.
part schedule_guarantees, proofs/schedule

import ./compensation { Award, Loss, Money, Terms }
import ./flood { Flood }
import ./land { Fate, Raising }
import ./ledger { cells_with }
import ./register { Register }
import ./sites { Site }
import ./storage { Curve, water_volume }

// A level that escapes has no costing.
pub data Candidate { level: Int, costing: Costing? }

// There's an award for each affected plot, in order of number.
pub type Costing {
  pub readonly added_storage: i128,
  pub readonly awards: List<Award>,
  pub readonly total: Money,
}
  claim @total.units == @awards.sum(award => award.amount.units)
  claim every award in @awards {
    award.payments.sum(payment => payment.amount.units) == award.amount.units
  }

pub type Problem = unregistered(plots: List<Int>) | too_large(level: Int)

pub Problem is Shown {
  fn text(self) -> Text {
    match self {
      :unregistered(plots) =>
        "affected plots are missing from the register: {plots.map(plot => "{plot}").join(", ")}"
      :too_large(level) =>
        "the amounts at level {level} come to more than {Money.units(Int.max_value())}, "
          + "which is too large to keep exact"
    }
  }
}

// Returns a candidate for each raising. Every level's losses are found before any is priced, so
// that a refusal can name all the plots that the register lacks.
pub fn candidates(
  flood: Flood,
  plots: [Int],
  raisings: [Raising],
  register: Register,
  terms: Terms,
) -> List<Candidate> {
  claim if succeeds {
    result.size == raisings.size and every at, candidate in result {
      is_candidate_of(flood.site, plots, raisings[at], register, terms, candidate)
    }
  }

  claim if succeeds and plots.size == flood.site.heights.size and differ_only_in_level(raisings) {
    amounts_never_fall(result)
  } by {
    no_pair_of_levels_falls(flood.site, plots, raisings, register, terms, result)
  }

  curve = Curve(flood)
  impacts = raisings.map(raising => impact_of(flood, curve, plots, raising))
  missing = unregistered_plots(impacts, register)
  if not missing.is_empty() { fail Problem.unregistered(missing) }

  var found = List<Candidate>()
  for at, raising in raisings {
    level = raising.proposed
    var costing: Costing? = none
    if impacts[at] is some(impact) {
      costing = cost(impact, register, terms) else fail Problem.too_large(level)
    }

    found.push(Candidate { level, costing })
  }

  found
}

pub spec fn is_candidate_of(
  site: Site,
  plots: [Int],
  raising: Raising,
  register: Register,
  terms: Terms,
  candidate: Candidate,
) -> Bool {
  candidate.level == raising.proposed
    and (candidate.costing is none) == site.escapes(raising.proposed)
    and if candidate.costing is some(costing) {
      costing.added_storage
          == water_volume(site, raising.proposed) - water_volume(site, raising.present)
        and are_losses(plots, land.all_fates(site, raising), costing.losses())
        and is_priced_by(register, terms, costing)
    }
}

// Each affected plot is listed once, in order of number, and no other is.
spec fn are_losses(plots: [Int], fates: [Fate], losses: [(Int, Loss)]) -> Bool {
  (every plot: Int {
    is_affected(plots, fates, plot) == any entry in losses { entry.0 == plot }
  })
    and (every entry in losses { is_loss_of(plots, fates, entry.0, entry.1) })
    and every i in 1..losses.size { losses[i - 1].0 < losses[i].0 }
}

spec fn is_loss_of(plots: [Int], fates: [Fate], plot: Int, loss: Loss) -> Bool {
  loss.newly_flooded == cells_with(plots, fates, plot, :newly_flooded)
    and loss.newly_cut_off == cells_with(plots, fates, plot, :newly_cut_off)
    and loss.remainder == cells_with(plots, fates, plot, :keeps_access)
    and loss.already_cut_off == cells_with(plots, fates, plot, :already_cut_off)
}

spec fn is_affected(plots: [Int], fates: [Fate], plot: Int) -> Bool {
  cells_with(plots, fates, plot, :newly_flooded) + cells_with(plots, fates, plot, :newly_cut_off)
    > 0
}

spec fn is_priced_by(register: Register, terms: Terms, costing: Costing) -> Bool {
  every award in costing.awards {
    register.get(award.plot) is some(holding) and award.follows(holding, terms)
  }
}

spec fn Costing.losses(self) -> [(Int, Loss)] { @awards.map(award => (award.plot, award.loss)) }

// What a level does, before it's priced.
data Impact { added_storage: i128, losses: List<(Int, Loss)> }

spec fn is_impact_of(site: Site, plots: [Int], raising: Raising, impact: Impact) -> Bool {
  impact.added_storage == water_volume(site, raising.proposed) - water_volume(site, raising.present)
    and are_losses(plots, land.all_fates(site, raising), impact.losses)
}

// Returns none if water escapes.
fn impact_of(flood: Flood, curve: Curve, plots: [Int], raising: Raising) -> Impact? {
  proved require curve.site == flood.site
  claim (result is none) == flood.site.escapes(raising.proposed)
  claim if result is some(impact) { is_impact_of(flood.site, plots, raising, impact) }

  :held(_, volume) = curve.at(raising.proposed) else return none
  :held(_, present_volume) =
    curve.at(raising.present) else panic("water that's held at one level is held at any lower one")
  Impact {
    added_storage: volume - present_volume,
    losses: affected_plots(plots, land.fates(flood, raising)),
  }
}

fn affected_plots(plots: [Int], fates: [Fate]) -> List<(Int, Loss)> {
  claim are_losses(plots, fates, result)

  accounts = ledger.accounts(plots, fates)
  numbers = accounts.keys().sorted()
  var losses = List<(Int, Loss)>()
  for at, plot in numbers {
    invariant every number: Int {
      (numbers[..at].has(number) and is_affected(plots, fates, number))
        == any entry in losses { entry.0 == number }
    }

    invariant every entry in losses { is_loss_of(plots, fates, entry.0, entry.1) }
    invariant every i in 1..losses.size { losses[i - 1].0 < losses[i].0 }

    account = accounts[plot]
    loss = Loss {
      newly_flooded: account.newly_flooded,
      newly_cut_off: account.newly_cut_off,
      remainder: account.dry - account.newly_cut_off - account.already_cut_off,
      already_cut_off: account.already_cut_off,
    }

    if loss.is_affected() { losses.push((plot, loss)) }
  }

  losses
}

spec fn is_missing(impacts: [Impact?], register: Register, plot: Int) -> Bool {
  not register.has(plot) and any held in impacts {
    held is some(impact) and any entry in impact.losses { entry.0 == plot }
  }
}

fn unregistered_plots(impacts: [Impact?], register: Register) -> List<Int> {
  claim every plot: Int { result.has(plot) == is_missing(impacts, register, plot) }

  var missing = Set<Int>()
  for at, held in impacts {
    invariant every plot: Int {
      missing.has(plot) == is_missing(impacts[..at], register, plot)
    }

    impact = held else continue
    missing.extend(impact.losses.map(entry => entry.0).filter(plot => not register.has(plot)))
  }

  missing.keys().sorted()
}

// Returns none if the total is too large for Money.
fn cost(impact: Impact, register: Register, terms: Terms) -> Costing? {
  claim if result is some(costing) {
    costing.added_storage == impact.added_storage
      and costing.losses() == impact.losses
      and is_priced_by(register, terms, costing)
  }

  var awards = List<Award>(), total: Money = 0
  for (plot, loss) in impact.losses {
    award = try compensation.award(plot, loss, register[plot], terms)
    total = try total.checked_add(award.amount)
    awards.push(award)
  }

  Costing { added_storage: impact.added_storage, awards, total }
}
