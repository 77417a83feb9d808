// What owners can rely on in any schedule. The lemmas behind it are in proofs/schedule.stet.
part of schedule

// A plot that's paid at one level is paid at least as much at any higher one that doesn't escape.
pub spec fn Candidate.pays_at_most(self, higher: Candidate) -> Bool {
  if @costing is some(below) and higher.costing is some(above) {
    every award in below.awards {
      any later in above.awards { later.plot == award.plot and later.amount >= award.amount }
    }
  }
}

// The two candidates may come from separate runs, and the terms may have any allowance.
pub proof fn higher_level_pays_no_less(
  site: Site,
  plots: [Int],
  lower: Raising,
  higher: Raising,
  register: Register,
  terms: Terms,
  below: Candidate,
  above: Candidate,
) {
  require plots.size == site.heights.size and lower.is_up_to(higher)
  require is_candidate_of(site, plots, lower, register, terms, below)
  require is_candidate_of(site, plots, higher, register, terms, above)
  claim below.pays_at_most(above)

  fates = land.all_fates(site, lower)
  later_fates = land.all_fates(site, higher)
  prove every cell in 0..fates.size { fates[cell].can_become(later_fates[cell]) } by {
    land.higher_level_spares_nothing(site, lower, higher, cell)
  }

  if below.costing is some(cheaper) and above.costing is some(dearer) {
    prove every award in cheaper.awards {
      any later in dearer.awards { later.plot == award.plot and later.amount >= award.amount }
    } by {
      counts_grow(plots, fates, later_fates, award.plot)
      listed_iff_affected(plots, fates, cheaper, award.plot)
      listed_iff_affected(plots, later_fates, dearer, award.plot)
      if dearer.awards.first_where(later => later.plot == award.plot) is some(later) {
        compensation.greater_loss_earns_no_less(
          award.loss,
          later.loss,
          register[award.plot].rate,
          terms,
        )
      }
    }
  }
}

// The same holds between any two levels of one schedule, as `candidates` claims.
pub spec fn amounts_never_fall(priced: [Candidate]) -> Bool {
  every below in priced {
    every above in priced {
      if below.level <= above.level { below.pays_at_most(above) }
    }
  }
}

spec fn differ_only_in_level(raisings: [Raising]) -> Bool {
  every lower in raisings {
    every higher in raisings {
      if lower.proposed <= higher.proposed { lower.is_up_to(higher) }
    }
  }
}

// With an allowance, the same plots lose the same land and are bought out alike. Between them, a
// plot's owners get just one allowance more, or at most that if it's bought out.
pub proof fn allowance_is_paid_once(
  site: Site,
  plots: [Int],
  raising: Raising,
  register: Register,
  terms: Terms,
  plain: Candidate,
  fenced: Candidate,
) {
  require is_candidate_of(site, plots, raising, register, Terms { ..terms, fencing: 0 }, plain)
  require is_candidate_of(site, plots, raising, register, terms, fenced)
  claim (plain.costing is none) == (fenced.costing is none)
  claim if plain.costing is some(bare) and fenced.costing is some(full) {
    (every plot: Int {
      (any award in bare.awards { award.plot == plot })
        == any award in full.awards { award.plot == plot }
    })
      and every base in bare.awards {
        every award in full.awards {
          if award.plot == base.plot { award.only_adds(terms.fencing, base) }
        }
      }
  }

  if plain.costing is some(bare) and fenced.costing is some(full) {
    prove every plot: Int {
      (any award in bare.awards { award.plot == plot })
        == any award in full.awards { award.plot == plot }
    }
  }
}

spec fn dry_cells(site: Site, plots: [Int], plot: Int, level: Int) -> Int {
  range_list(0, plots.size).count(cell => plots[cell] == plot and not site.floods(cell, level))
}

// A plot is never bought for less than the full price of all its land that's dry today.
pub proof fn buyout_pays_for_all_dry_land(
  site: Site,
  plots: [Int],
  raising: Raising,
  register: Register,
  terms: Terms,
  candidate: Candidate,
) {
  require plots.size == site.heights.size
  require is_candidate_of(site, plots, raising, register, terms, candidate)
  claim if candidate.costing is some(costing) {
    every award in costing.awards {
      dry = dry_cells(site, plots, award.plot, raising.present)
      if award.is_bought_out {
        award.amount.units >= compensation.land_cents(100 * dry, register[award.plot].rate, terms)
      }
    }
  }

  if candidate.costing is some(costing) {
    prove every award in costing.awards {
      award.loss.dry_today() == dry_cells(site, plots, award.plot, raising.present)
    } by {
      loss_counts_all_dry_land(site, plots, raising, award.plot, award.loss)
    }
  }
}
