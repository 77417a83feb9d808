// Works out what each candidate level takes from each plot, and what that costs.
import ./compensation { Award, Loss, Money, Terms }
import ./flood { Flood }
import ./land { Fate, Raising }
import ./ledger { cells_with }
import ./register { Register }
import ./sites { Site }
import ./storage { Curve, water_volume }

// A level that escapes has no costing.
pub data Candidate { level: Int, costing: Costing? }

// There's an award for each affected plot, in order of number.
pub type Costing {
  pub readonly added_storage: i128,
  pub readonly awards: List<Award>,
  pub readonly total: Money,
}
  claim @total.units == @awards.sum(award => award.amount.units)
  claim every award in @awards {
    award.payments.sum(payment => payment.amount.units) == award.amount.units
  }

pub type Problem = unregistered(plots: List<Int>) | too_large(level: Int)

pub Problem is Shown {
  fn text(self) -> Text {
    match self {
      :unregistered(plots) =>
        "affected plots are missing from the register: {plots.map(plot => "{plot}").join(", ")}"
      :too_large(level) =>
        "the amounts at level {level} come to more than {Money.units(Int.max_value())}, "
          + "which is too large to keep exact"
    }
  }
}

// What a level does, before it's priced.
data Impact { added_storage: i128, losses: List<(Int, Loss)> }

spec fn is_loss_of(plots: [Int], fates: [Fate], plot: Int, loss: Loss) -> Bool {
  loss.newly_flooded == cells_with(plots, fates, plot, :newly_flooded)
    and loss.newly_cut_off == cells_with(plots, fates, plot, :newly_cut_off)
    and loss.remainder == cells_with(plots, fates, plot, :keeps_access)
    and loss.already_cut_off == cells_with(plots, fates, plot, :already_cut_off)
}

spec fn is_affected(plots: [Int], fates: [Fate], plot: Int) -> Bool {
  cells_with(plots, fates, plot, :newly_flooded) + cells_with(plots, fates, plot, :newly_cut_off)
    > 0
}

// Each affected plot is listed once, in order of number, and no other is.
spec fn are_losses(plots: [Int], fates: [Fate], losses: [(Int, Loss)]) -> Bool {
  (every plot: Int {
    is_affected(plots, fates, plot) == any entry in losses { entry.0 == plot }
  })
    and (every entry in losses { is_loss_of(plots, fates, entry.0, entry.1) })
    and every i in 1..losses.size { losses[i - 1].0 < losses[i].0 }
}

spec fn is_impact_of(site: Site, plots: [Int], raising: Raising, impact: Impact) -> Bool {
  impact.added_storage == water_volume(site, raising.proposed) - water_volume(site, raising.present)
    and are_losses(plots, land.all_fates(site, raising), impact.losses)
}

spec fn is_priced_by(register: Register, terms: Terms, costing: Costing) -> Bool {
  every award in costing.awards {
    register.get(award.plot) is some(holding) and award.follows(holding, terms)
  }
}

spec fn Costing.losses(self) -> [(Int, Loss)] { @awards.map(award => (award.plot, award.loss)) }

pub spec fn is_candidate_of(
  site: Site,
  plots: [Int],
  raising: Raising,
  register: Register,
  terms: Terms,
  candidate: Candidate,
) -> Bool {
  candidate.level == raising.proposed
    and (candidate.costing is none) == site.escapes(raising.proposed)
    and if candidate.costing is some(costing) {
      costing.added_storage
          == water_volume(site, raising.proposed) - water_volume(site, raising.present)
        and are_losses(plots, land.all_fates(site, raising), costing.losses())
        and is_priced_by(register, terms, costing)
    }
}

pub fn candidates(
  flood: Flood,
  plots: [Int],
  raisings: [Raising],
  register: Register,
  terms: Terms,
) -> List<Candidate> {
  claim if succeeds {
    result.size == raisings.size and every at, candidate in result {
      is_candidate_of(flood.site, plots, raisings[at], register, terms, candidate)
    }
  }

  curve = Curve(flood)
  impacts = raisings.map(raising => impact_of(flood, curve, plots, raising))
  missing = unregistered_plots(impacts, register)
  if not missing.is_empty() { fail Problem.unregistered(missing) }

  var found = List<Candidate>()
  for at, raising in raisings {
    level = raising.proposed
    var costing: Costing? = none
    if impacts[at] is some(impact) {
      costing = cost(impact, register, terms) else fail Problem.too_large(level)
    }

    found.push(Candidate { level, costing })
  }

  found
}

// Returns none if water escapes.
fn impact_of(flood: Flood, curve: Curve, plots: [Int], raising: Raising) -> Impact? {
  proved require curve.site == flood.site
  claim (result is none) == flood.site.escapes(raising.proposed)
  claim if result is some(impact) { is_impact_of(flood.site, plots, raising, impact) }

  :held(_, volume) = curve.at(raising.proposed) else return none
  :held(_, present_volume) =
    curve.at(raising.present) else panic("water that's held at one level is held at any lower one")
  Impact {
    added_storage: volume - present_volume,
    losses: affected_plots(plots, land.fates(flood, raising)),
  }
}

fn affected_plots(plots: [Int], fates: [Fate]) -> List<(Int, Loss)> {
  claim are_losses(plots, fates, result)

  accounts = ledger.accounts(plots, fates)
  numbers = accounts.keys().sorted()
  var losses = List<(Int, Loss)>()
  for at, plot in numbers {
    invariant every number: Int {
      (numbers[..at].has(number) and is_affected(plots, fates, number))
        == any entry in losses { entry.0 == number }
    }

    invariant every entry in losses { is_loss_of(plots, fates, entry.0, entry.1) }
    invariant every i in 1..losses.size { losses[i - 1].0 < losses[i].0 }

    account = accounts[plot]
    loss = Loss {
      newly_flooded: account.newly_flooded,
      newly_cut_off: account.newly_cut_off,
      remainder: account.dry - account.newly_cut_off - account.already_cut_off,
      already_cut_off: account.already_cut_off,
    }

    if loss.is_affected() { losses.push((plot, loss)) }
  }

  losses
}

spec fn is_missing(impacts: [Impact?], register: Register, plot: Int) -> Bool {
  not register.has(plot) and any held in impacts {
    held is some(impact) and any entry in impact.losses { entry.0 == plot }
  }
}

fn unregistered_plots(impacts: [Impact?], register: Register) -> List<Int> {
  claim every plot: Int { result.has(plot) == is_missing(impacts, register, plot) }

  var missing = Set<Int>()
  for at, held in impacts {
    invariant every plot: Int {
      missing.has(plot) == is_missing(impacts[..at], register, plot)
    }

    impact = held else continue
    missing.extend(impact.losses.map(entry => entry.0).filter(plot => not register.has(plot)))
  }

  missing.keys().sorted()
}

// Returns none if the total is too large for Money.
fn cost(impact: Impact, register: Register, terms: Terms) -> Costing? {
  claim if result is some(costing) {
    costing.added_storage == impact.added_storage
      and costing.losses() == impact.losses
      and is_priced_by(register, terms, costing)
  }

  var awards = List<Award>(), total: Money = 0
  for (plot, loss) in impact.losses {
    award = try compensation.award(plot, loss, register[plot], terms)
    total = try total.checked_add(award.amount)
    awards.push(award)
  }

  Costing { added_storage: impact.added_storage, awards, total }
}

// A plot that's paid at one level is paid at least as much at any higher one that doesn't escape.
pub spec fn Candidate.pays_at_most(self, higher: Candidate) -> Bool {
  if @costing is some(below) and higher.costing is some(above) {
    every award in below.awards {
      any later in above.awards { later.plot == award.plot and later.amount >= award.amount }
    }
  }
}

// The two candidates may come from separate runs, and the terms may have any allowance.
pub proof fn higher_level_pays_no_less(
  site: Site,
  plots: [Int],
  lower: Raising,
  higher: Raising,
  register: Register,
  terms: Terms,
  below: Candidate,
  above: Candidate,
) {
  require plots.size == site.heights.size and lower.is_up_to(higher)
  require is_candidate_of(site, plots, lower, register, terms, below)
  require is_candidate_of(site, plots, higher, register, terms, above)
  claim below.pays_at_most(above)

  fates = land.all_fates(site, lower)
  later_fates = land.all_fates(site, higher)
  prove every cell in 0..fates.size { fates[cell].can_become(later_fates[cell]) } by {
    land.higher_level_spares_nothing(site, lower, higher, cell)
  }

  if below.costing is some(cheaper) and above.costing is some(dearer) {
    prove every award in cheaper.awards {
      any later in dearer.awards { later.plot == award.plot and later.amount >= award.amount }
    } by {
      counts_grow(plots, fates, later_fates, award.plot)
      listed_iff_affected(plots, fates, cheaper, award.plot)
      listed_iff_affected(plots, later_fates, dearer, award.plot)
      if dearer.awards.first_where(later => later.plot == award.plot) is some(later) {
        compensation.greater_loss_earns_no_less(
          award.loss,
          later.loss,
          register[award.plot].rate,
          terms,
        )
      }
    }
  }
}

// With an allowance, the same plots lose the same land and are bought out alike. Between them, a
// plot's owners get just one allowance more, or at most that if it's bought out.
pub proof fn allowance_is_paid_once(
  site: Site,
  plots: [Int],
  raising: Raising,
  register: Register,
  terms: Terms,
  plain: Candidate,
  fenced: Candidate,
) {
  require is_candidate_of(site, plots, raising, register, Terms { ..terms, fencing: 0 }, plain)
  require is_candidate_of(site, plots, raising, register, terms, fenced)
  claim (plain.costing is none) == (fenced.costing is none)
  claim if plain.costing is some(bare) and fenced.costing is some(full) {
    (every plot: Int {
      (any award in bare.awards { award.plot == plot })
        == any award in full.awards { award.plot == plot }
    })
      and every base in bare.awards {
        every award in full.awards {
          if award.plot == base.plot { award.only_adds(terms.fencing, base) }
        }
      }
  }

  if plain.costing is some(bare) and fenced.costing is some(full) {
    prove every plot: Int {
      (any award in bare.awards { award.plot == plot })
        == any award in full.awards { award.plot == plot }
    }
  }
}

spec fn dry_cells(site: Site, plots: [Int], plot: Int, level: Int) -> Int {
  range_list(0, plots.size).count(cell => plots[cell] == plot and not site.floods(cell, level))
}

// A plot is never bought for less than the full price of all its land that's dry today.
pub proof fn buyout_pays_for_all_dry_land(
  site: Site,
  plots: [Int],
  raising: Raising,
  register: Register,
  terms: Terms,
  candidate: Candidate,
) {
  require plots.size == site.heights.size
  require is_candidate_of(site, plots, raising, register, terms, candidate)
  claim if candidate.costing is some(costing) {
    every award in costing.awards {
      dry = dry_cells(site, plots, award.plot, raising.present)
      if award.is_bought_out {
        award.amount.units >= compensation.land_cents(100 * dry, register[award.plot].rate, terms)
      }
    }
  }

  if candidate.costing is some(costing) {
    prove every award in costing.awards {
      award.loss.dry_today() == dry_cells(site, plots, award.plot, raising.present)
    } by {
      loss_counts_all_dry_land(site, plots, raising, award.plot, award.loss)
    }
  }
}

proof fn loss_counts_all_dry_land(
  site: Site,
  plots: [Int],
  raising: Raising,
  plot: Int,
  loss: Loss,
) {
  require plots.size == site.heights.size
  require is_loss_of(plots, land.all_fates(site, raising), plot, loss)
  claim loss.dry_today() == dry_cells(site, plots, plot, raising.present)
}

proof fn listed_iff_affected(plots: [Int], fates: [Fate], costing: Costing, plot: Int) {
  require are_losses(plots, fates, costing.losses())
  claim is_affected(plots, fates, plot) == any award in costing.awards { award.plot == plot }
  claim every award in costing.awards { is_loss_of(plots, fates, award.plot, award.loss) }
}

proof fn counts_grow(plots: [Int], fates: [Fate], later: [Fate], plot: Int) {
  spec flooded =
    cells_with(plots, later, plot, :newly_flooded) - cells_with(plots, fates, plot, :newly_flooded)
  spec cut_off =
    cells_with(plots, later, plot, :newly_cut_off) - cells_with(plots, fates, plot, :newly_cut_off)
  spec kept =
    cells_with(plots, later, plot, :keeps_access) - cells_with(plots, fates, plot, :keeps_access)
  spec stranded = cells_with(plots, later, plot, :already_cut_off)
    - cells_with(plots, fates, plot, :already_cut_off)

  require plots.size == fates.size and later.size == fates.size
  require every cell in 0..fates.size { fates[cell].can_become(later[cell]) }

  claim flooded >= 0
    and flooded + cut_off >= 0
    and flooded + cut_off + kept + stranded == 0
    and kept <= 0
}
