// The lemmas behind the rules in schedule_guarantees.stet.
part of schedule

proof fn loss_counts_all_dry_land(
  site: Site,
  plots: [Int],
  raising: Raising,
  plot: Int,
  loss: Loss,
) {
  require plots.size == site.heights.size
  require is_loss_of(plots, land.all_fates(site, raising), plot, loss)
  claim loss.dry_today() == dry_cells(site, plots, plot, raising.present)
}

proof fn listed_iff_affected(plots: [Int], fates: [Fate], costing: Costing, plot: Int) {
  require are_losses(plots, fates, costing.losses())
  claim is_affected(plots, fates, plot) == any award in costing.awards { award.plot == plot }
  claim every award in costing.awards { is_loss_of(plots, fates, award.plot, award.loss) }
}

proof fn counts_grow(plots: [Int], fates: [Fate], later: [Fate], plot: Int) {
  spec flooded =
    cells_with(plots, later, plot, :newly_flooded) - cells_with(plots, fates, plot, :newly_flooded)
  spec cut_off =
    cells_with(plots, later, plot, :newly_cut_off) - cells_with(plots, fates, plot, :newly_cut_off)
  spec kept =
    cells_with(plots, later, plot, :keeps_access) - cells_with(plots, fates, plot, :keeps_access)
  spec stranded = cells_with(plots, later, plot, :already_cut_off)
    - cells_with(plots, fates, plot, :already_cut_off)

  require plots.size == fates.size and later.size == fates.size
  require every cell in 0..fates.size { fates[cell].can_become(later[cell]) }

  claim flooded >= 0
    and flooded + cut_off >= 0
    and flooded + cut_off + kept + stranded == 0
    and kept <= 0
}

proof fn no_pair_of_levels_falls(
  site: Site,
  plots: [Int],
  raisings: [Raising],
  register: Register,
  terms: Terms,
  priced: [Candidate],
) {
  require plots.size == site.heights.size and differ_only_in_level(raisings)
  require priced.size == raisings.size and every at, candidate in priced {
    is_candidate_of(site, plots, raisings[at], register, terms, candidate)
  }

  claim amounts_never_fall(priced)

  prove every i, below in priced {
    every j, above in priced {
      if below.level <= above.level { below.pays_at_most(above) }
    }
  } by {
    higher_level_pays_no_less(site, plots, raisings[i], raisings[j], register, terms, below, above)
  }
}
