// Works out what each candidate level takes from each plot, and what that costs.
import ./compensation { Award, Loss, Money, Payment, Terms }
import ./flood { Flood }
import ./land { Fate, Raising }
import ./ledger
import ./register { Register }
import ./storage { Curve }

// A level that escapes has no costing.
pub data Candidate { level: Int, costing: Costing? }

// There's an award for each affected plot, in order of number.
pub data Costing { added_storage: i128, awards: List<Award>, total: Money }

// All that one owner is paid at a level, with an item for each of their affected plots.
pub data Offer { owner: Text, items: List<Item> }
pub data Item { plot: Int, amount: Money }

pub fn Offer.amount(self) -> Money { @items.sum(item => item.amount) }

// The offers are in byte order of name.
pub fn Costing.offers(self) -> List<Offer> {
  var by_owner = Map<Text, Offer>()
  for award in @awards {
    for Payment { owner, amount } in award.payments {
      edit offer = by_owner.get_or_insert(owner, Offer { owner, items: [] })
      offer.items.push(Item { plot: award.plot, amount })
    }
  }

  by_owner.values().sorted_by(offer => offer.owner[..])
}

pub type Problem = unregistered(plots: List<Int>) | too_large(level: Int)

pub Problem is Shown {
  fn text(self) -> Text {
    match self {
      :unregistered(plots) =>
        "affected plots are missing from the register: {plots.map(plot => "{plot}").join(", ")}"
      :too_large(level) =>
        "the amounts at level {level} come to more than {Money.units(Int.max_value())}, "
          + "which is too large to keep exact"
    }
  }
}

// What a level does, before it's priced.
data Impact { added_storage: i128, losses: List<(Int, Loss)> }

pub fn candidates(
  flood: Flood,
  plots: [Int],
  raisings: [Raising],
  register: Register,
  terms: Terms,
) -> List<Candidate> {
  curve = Curve(flood)
  impacts = raisings.map(raising => impact_of(flood, curve, plots, raising))
  check_registered(impacts, register)

  var found = List<Candidate>()
  for at, raising in raisings {
    level = raising.proposed
    var costing: Costing? = none
    if impacts[at] is some(impact) {
      costing = cost(impact, register, terms) else fail Problem.too_large(level)
    }

    found.push(Candidate { level, costing })
  }

  found
}

// Returns none if water escapes.
fn impact_of(flood: Flood, curve: Curve, plots: [Int], raising: Raising) -> Impact? {
  :held(_, volume) = curve.at(raising.proposed) else return none
  :held(_, present_volume) =
    curve.at(raising.present) else panic("water that's held at one level is held at any lower one")
  Impact {
    added_storage: volume - present_volume,
    losses: affected_plots(plots, land.fates(flood, raising)),
  }
}

fn affected_plots(plots: [Int], fates: [Fate]) -> List<(Int, Loss)> {
  accounts = ledger.accounts(plots, fates)
  var losses = List<(Int, Loss)>()
  for plot in accounts.keys().sorted() {
    account = accounts[plot]
    loss = Loss {
      newly_flooded: account.newly_flooded,
      newly_cut_off: account.newly_cut_off,
      remainder: account.dry - account.newly_cut_off - account.already_cut_off,
    }

    if loss.is_affected() { losses.push((plot, loss)) }
  }

  losses
}

fn check_registered(impacts: [Impact?], register: Register) {
  var missing = Set<Int>()
  for held in impacts {
    impact = held else continue
    for (plot, _) in impact.losses {
      if not register.has(plot) { missing.add(plot) }
    }
  }

  if not missing.is_empty() { fail Problem.unregistered(missing.keys().sorted()) }
}

// Returns none if the total is too large for Money.
fn cost(impact: Impact, register: Register, terms: Terms) -> Costing? {
  var awards = List<Award>(), total: Money = 0
  for (plot, loss) in impact.losses {
    award = try compensation.award(plot, loss, register[plot], terms)
    total = try total.checked_add(award.amount)
    awards.push(award)
  }

  Costing { added_storage: impact.added_storage, awards, total }
}
