// The generated samples often reach the cases that the tests which use them are meant to try.
import ./model
import ./samples { Pricing, Study, random_pricing, random_study, study_with_low_roads }
import ./sites { Site }

test "generated studies often have a second road that matters, and each kind of cut off land" {
  var with_second_road = 0, with_old_island = 0, with_new_island = 0
  for seed in 0..200 {
    study = random_study(u32(seed))
    if model.stored(study.site, study.proposed) is none { continue }
    one_road = Study { ..study, roads: study.roads.first_items(1) }
    if model.plot_rows(study) != model.plot_rows(one_road) { with_second_road += 1 }
    map = model.map_rows(study).join("")
    if map.has('o') { with_old_island += 1 }
    if map.has('X') { with_new_island += 1 }
  }

  expect with_second_road >= 20 and with_old_island >= 15 and with_new_island >= 20
}

test "generated studies often have a gap that lets water escape, or one that doesn't" {
  var escaping = 0, held = 0
  for seed in 0..200 {
    Study { site, proposed, .. } = random_study(u32(seed), has_gaps: true)
    if not site.heights.has(site.no_data) { continue }
    filled_in = site.heights.map(height => if height == site.no_data { 29 } else { height })
    if model.stored(site, proposed) is not none {
      held += 1
    } else if model.stored(Site { ..site, heights: filled_in }, proposed) is not none {
      escaping += 1
    }
  }

  expect escaping >= 30 and held >= 30
}

test "low roads are often all flooded, both at a level that's held and one that escapes" {
  var held = 0, escaping = 0, partly = 0
  for seed in 0..200 {
    Study { site, proposed, roads, .. } = study_with_low_roads(u32(seed))
    is_wet = model.wet_cells(site, proposed)
    flooded = roads.count(road => is_wet[road])
    if flooded == 0 { continue }
    if flooded < roads.size {
      partly += 1
    } else if model.stored(site, proposed) is none {
      escaping += 1
    } else {
      held += 1
    }
  }

  expect held >= 15 and escaping >= 15 and partly >= 15
}

test "generated registers often have a plot that isn't in the grid, and often don't" {
  warned = List.filled_by(200, seed => u32(seed)).count(seed => {
    study = random_study(seed)
    model.register_warning(study, random_pricing(seed, study)) != ""
  })

  expect 40 <= warned <= 160
}

test "generated schedules often pay for cut off land, both in a buyout and not" {
  var bought = 0, kept = 0
  for seed in 0..200 {
    study = random_study(u32(seed))
    pricing = random_pricing(u32(seed), study)
    at_first = Study { ..study, proposed: pricing.levels[0] }
    if model.stored(study.site, at_first.proposed) is none { continue }
    cut_off = model.bills(at_first, pricing).filter(bill => bill.cut_off > 0 and bill.cents > 0)
    if cut_off.any(bill => bill.is_bought) { bought += 1 }
    if cut_off.any(bill => not bill.is_bought) { kept += 1 }
  }

  expect bought >= 15 and kept >= 15
}

test "generated schedules often buy out a fenced plot, both with a top-up and without" {
  var topped_up = 0, plain = 0
  for seed in 0..200 {
    study = random_study(u32(seed))
    pricing = random_pricing(u32(seed), study, has_fencing: true)
    held = pricing.levels
      .filter(level => model.stored(study.site, level) is not none)
      .map(level => Study { ..study, proposed: level })
    bills = held.flat_map(raised => model.bills(raised, pricing))
    unfenced = held.flat_map(raised => model.bills(raised, Pricing { ..pricing, fencing_cents: 0 }))
    fenced = bills.filter(bill => not bill.is_bought).map(bill => bill.plot)
    bought = bills.filter(bill => bill.is_bought and fenced.has(bill.plot))
    if bought.any(bill => not unfenced.has(bill)) { topped_up += 1 }
    if bought.any(bill => unfenced.has(bill)) { plain += 1 }
  }

  expect topped_up >= 10 and plain >= 10
}
