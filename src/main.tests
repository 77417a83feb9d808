// These tests run the real main on a simulated machine.
import csv
import server/scenarios { CommandResult, run_command, start_command, write_file }
import ./model
import ./samples { Pricing, Study, random_pricing, random_study }
import ./sites { Site }
import ./end_to_end/fixtures { valley, with_valley }
import ./end_to_end/output { refused, single_spaced, table_rows }
import ./end_to_end/studies {
  prepare_schedule, present_options, raising_options, report_command, site_options, with_study,
}

pub fn with_tool(files: [(Str, [u8])], scene: fn()) {
  scenarios.run(main, autostart: false, files: files, scene)
}

test "a bad site is refused" with scenarios {
  with_valley(() => {
    write_file("uneven", "1 2\n3")
    write_file("fraction", "1 2 3.5\n4 5 6")
    write_file("blank", "\n")
    outside = "is outside the grid, which runs from 1,1 to 7,6"
    expect run_command("joins lost {valley}") == refused("lost: no such file or folder")
    expect run_command("joins uneven {valley}")
      == refused("uneven: row 2 has 1 cell, but row 1 has 2")
    expect run_command("joins fraction {valley}")
      == refused("fraction: row 1, column 3 isn't a whole number that fits in 64 bits")
    expect run_command("joins blank {valley}") == refused("blank: there's no grid in it")
    expect run_command("joins heights --dam 3,5:8,5 --start 4,4") == refused("--dam 8,5 {outside}")
    expect run_command("joins heights {valley} --dam 1,0:1,1") == refused("--dam 1,0 {outside}")
    expect run_command("joins heights --dam 4,5 --start 0,4") == refused("--start 0,4 {outside}")
    expect run_command("joins heights --dam 3,5:5,5 --start 4,5")
      == refused("--start 4,5 is on the dam")
    expect run_command("joins heights --start 4,4")
      == refused("--dam: give at least one dam line (see --help)")
  })
}

test "a repeated option is refused, even with equal values" with scenarios {
  report = "report heights plots {valley} --present 12 --level 15 --cell-area 2 --step 3"
  map = "map heights {valley} --present 12 --level 15"
  with_valley(() => {
    for (command, option) in [
      ("{report} --level 16", "--level"),
      ("{report} --level=15", "--level"),
      ("{report} --present 12", "--present"),
      ("{report} --cell-area 2", "--cell-area"),
      ("{report} --step 3", "--step"),
      ("{report} --start 4,4", "--start"),
      ("{map} --level 15", "--level"),
      ("{map} --present 13", "--present"),
      ("{map} --no-data -1 --no-data -1", "--no-data"),
      ("schedule heights plots register {valley} --levels 14 --levels 15", "--levels"),
      ("schedule heights plots register {valley} --levels 14 --fencing 5 --fencing 5", "--fencing"),
      ("--start 4,3 joins heights {valley}", "--start"),
    ] {
      expect run_command(command) == refused("{option} was given twice (see --help)")
    }
  })
}

fn check_report(study: Study, run: CommandResult) {
  expect run.stderr == model.road_warning(study, [study.proposed])
  expect run.stdout.cut_text("\n\n").0 == model.summary(study).join("\n")
  expect table_rows(run, "Storage by level") == model.storage_rows(study)
  expect table_rows(run, "Hollows, in the order they join") == model.hollow_rows(study)
  if model.stored(study.site, study.proposed) is none {
    expect run.exit_code == 1 and not run.stdout.contains("Area of each plot")
  } else {
    expect run.exit_code == 0
    expect table_rows(run, "Area of each plot") == model.plot_rows(study)
    expect table_rows(run, "Dry land newly cut off from access") == model.piece_rows(study)
  }
}

fn check_map(study: Study, run: CommandResult) {
  expect run.stderr == model.road_warning(study, [study.proposed])
  expect run.exit_code == if model.stored(study.site, study.proposed) is none { 1 } else { 0 }
  expect run.stdout.cut_text("\n\n").0 == model.map_rows(study).join("\n")
}

test "all that the three commands print is the model's" (seed: u32) with scenarios {
  study = random_study(seed, has_gaps: each(false, true))
  site = study.site
  with_study(study, () => {
    check_report(study, run_command(report_command(study)))
    check_map(study, run_command("map heights {site_options(site)} {raising_options(study)}"))
    joins = run_command("joins heights {site_options(site)}")
    expect joins.stdout.lines().map(line => single_spaced(line)) == model.join_rows(site)
  })
}

test "each command flags the levels that escape" (seed: u32) with scenarios {
  study = random_study(seed, has_gaps: each(false, true))
  site = study.site
  notice = model.escape_notice(site)
  with_study(study, () => {
    options = "{site_options(site)} {raising_options(study)}"
    report = run_command("report heights plots {options}")
    joins = run_command("joins heights {site_options(site)}")
    for printed in [report.stdout, joins.stderr] {
      expect printed.lines().first_where(line => line.contains("water escapes")) == notice
    }

    expect run_command("map heights {options}").stdout.contains("Water escapes at level")
      == (model.stored(site, study.proposed) is none)
  })
}

test "a schedule's tables and warnings are the model's" (seed: u32) with scenarios {
  study = random_study(seed, has_gaps: each(false, true))
  pricing = random_pricing(seed, study, has_fencing: each(false, true))
  escapes = pricing.levels.any(level => model.stored(study.site, level) is none)
  with_study(study, () => {
    command = prepare_schedule(study, pricing)
    for by in ["plot", "owner", "level"] {
      run = run_command("{command} --by {by}")
      expect run.exit_code == if escapes { 1 } else { 0 }
      expect run.stderr
        == model.register_warning(study, pricing) + model.road_warning(study, pricing.levels)
      expect run.stdout.lines()[1..].map(line => Text(line))
        == pricing.levels.sorted().flat_map(level => {
          rows = model.schedule_rows(Study { ..study, proposed: level }, pricing, by)
          rows.map(row => "{level},{row}")
        })
    }
  })
}

fn cents(amount: Str) -> Int {
  amount.replace(".", "").to_int() else panic("that's an amount")
}

// This uses no model, only what the commands print.
test "a schedule adds up, agrees with the report, and never falls as the level rises" (seed: u32)
    with scenarios {
  study = random_study(seed, has_gaps: each(false, true))
  pricing = random_pricing(seed, study, has_fencing: each(false, true))
  with_study(study, () => {
    command = prepare_schedule(study, pricing)
    tables =
      ["plot", "owner", "level"].map(by => csv.rows(run_command("{command} --by {by}").stdout, ','))
    var paid_below = Map<Text, Int>()
    for level in pricing.levels.sorted() {
      at_level = tables.map(table => table.filter(row => row[0] == "{level}"))
      [by_plot, by_owner, [totals]] = at_level else panic("a level has one row of totals")
      options = "{site_options(study.site)}{present_options(study)} --cell-area {study.cell_area}"
      report = run_command("report heights plots {options} --level {level}")
      if report.exit_code == 1 {
        expect at_level.all(rows => rows.size == 1 and rows[0][1..].join("") == "ESCAPES")
        continue
      }

      accounts =
        table_rows(report, "Area of each plot").map(row => row.split(' ').map(word => Text(word)))
      expect by_plot.map(row => row[1..4].join(" "))
        == accounts
          .filter(row => row[0] != "all" and (row[4] != "0" or row[5] != "0"))
          .map(row => "{row[0]} {row[4]} {row[5]}")
      expect totals[4..6] == accounts[accounts.size - 1][4..6]

      var paid = Map<Text, Int>()
      for row in by_owner {
        for item in row[3].split_text("; ") {
          (amount, some(plot)) = item.cut_text(" for plot ") else panic("an item names its plot")
          paid.get_or_insert(plot, 0) += cents(amount)
        }
      }

      expect paid == Map.of(by_plot, row => (row[1], cents(row[6])))
      expect by_owner.sum(row => cents(row[2])) == cents(totals[6])
      for plot, before in paid_below { expect paid[plot] >= before }
      paid_below = paid
    }
  })
}

// Each affected plot's cents, from a run of one level. It's none if that level escapes.
fn amounts_alone(study: Study, pricing: Pricing, level: Int) -> Map<Text, Int>? {
  run = run_command(prepare_schedule(study, Pricing { ..pricing, levels: [level] }))
  if run.exit_code == 1 { return none }
  expect run.exit_code == 0
  Map.of(csv.rows(run.stdout, ',')[1..], row => (row[1], cents(row[6])))
}

test "between separate runs, neither a higher level nor a buyout lowers an amount" (seed: u32)
    with scenarios {
  study = random_study(seed, has_gaps: each(false, true))
  pricing = random_pricing(seed, study, has_fencing: true)
  with_study(study, () => {
    var paid_below = Map<Text, Int>()
    for level in pricing.levels.sorted() {
      paid = amounts_alone(study, pricing, level) else break
      without_buyouts = amounts_alone(study, Pricing { ..pricing, min_remainder: 0 }, level)
        else panic("the terms don't decide whether a level escapes")
      for plot, before in paid_below { expect paid[plot] >= before }
      for plot, unbought in without_buyouts { expect paid[plot] >= unbought }
      paid_below = paid
    }
  })
}

test "a buyout pays for all the land that a report of today's level calls dry" (seed: u32)
    with scenarios {
  study = random_study(seed, has_gaps: each(false, true))
  present = study.present else return
  pricing = random_pricing(seed, study)
  with_study(study, () => {
    rows = csv.rows(run_command(prepare_schedule(study, pricing)).stdout, ',')
    bought = rows.filter(row => row[5] == "yes")
    if bought.is_empty() { return }
    options = "{site_options(study.site)} --cell-area {study.cell_area}"
    today = run_command("report heights plots {options} --level {present}")
    accounts =
      table_rows(today, "Area of each plot").map(row => row.words().map(word => Text(word)))
    for row in bought {
      account = accounts.first_where(found => found[0] == row[1]) else panic("it has an account")
      entry =
        pricing.entries.first_where(found => "{found.plot}" == row[1]) else panic("it's registered")
      dry = account[3].to_int() else panic("that's an area")
      expect cents(row[6]) == (dry * entry.rate + 50) / 100
    }
  })
}

test "generated schedules often pay for cut off land, both in a buyout and not" {
  var bought = 0, kept = 0
  for seed in 0..200 {
    study = random_study(u32(seed))
    pricing = random_pricing(u32(seed), study)
    at_first = Study { ..study, proposed: pricing.levels[0] }
    if model.stored(study.site, at_first.proposed) is none { continue }
    cut_off = model.bills(at_first, pricing).filter(bill => bill.cut_off > 0 and bill.cents > 0)
    if cut_off.any(bill => bill.is_bought) { bought += 1 }
    if cut_off.any(bill => not bill.is_bought) { kept += 1 }
  }

  expect bought >= 15 and kept >= 15
}

test "generated schedules often buy out a fenced plot, both with a top-up and without" {
  var topped_up = 0, plain = 0
  for seed in 0..200 {
    study = random_study(u32(seed))
    pricing = random_pricing(u32(seed), study, has_fencing: true)
    held = pricing.levels
      .filter(level => model.stored(study.site, level) is not none)
      .map(level => Study { ..study, proposed: level })
    bills = held.flat_map(raised => model.bills(raised, pricing))
    unfenced = held.flat_map(raised => model.bills(raised, Pricing { ..pricing, fencing_cents: 0 }))
    fenced = bills.filter(bill => not bill.is_bought).map(bill => bill.plot)
    bought = bills.filter(bill => bill.is_bought and fenced.has(bill.plot))
    if bought.any(bill => not unfenced.has(bill)) { topped_up += 1 }
    if bought.any(bill => unfenced.has(bill)) { plain += 1 }
  }

  expect topped_up >= 10 and plain >= 10
}

// The studies above seldom lose every road, so these have their roads on the lowest dry ground.
fn study_with_low_roads(seed: u32) -> Study {
  study = random_study(seed, has_gaps: seed % 4 == 0)
  site = study.site
  is_wet = model.wet_cells(site, study.present else Int.min_value())
  dry = List.filled_by(is_wet.size, cell => cell).filter(cell => not is_wet[cell])
  roads = dry.sorted_by(cell => site.heights[cell]).first_items(1 + Int(seed % 3))
  Study { ..study, roads: roads.map(cell => Size(cell)) }
}

test "each command warns exactly when a level that's held floods every road" (seed: u32)
    with scenarios {
  study = study_with_low_roads(seed)
  pricing = random_pricing(seed, study)
  with_study(study, () => {
    expect run_command(prepare_schedule(study, pricing)).stderr
      == model.register_warning(study, pricing) + model.road_warning(study, pricing.levels)
    for command in ["report heights plots", "map heights"] {
      expect run_command("{command} {site_options(study.site)} {raising_options(study)}").stderr
        == model.road_warning(study, [study.proposed])
    }
  })
}

test "low roads are often all flooded, both at a level that's held and one that escapes" {
  var held = 0, escaping = 0, partly = 0
  for seed in 0..200 {
    Study { site, proposed, roads, .. } = study_with_low_roads(u32(seed))
    is_wet = model.wet_cells(site, proposed)
    flooded = roads.count(road => is_wet[road])
    if flooded == 0 { continue }
    if flooded < roads.size {
      partly += 1
    } else if model.stored(site, proposed) is none {
      escaping += 1
    } else {
      held += 1
    }
  }

  expect held >= 15 and escaping >= 15 and partly >= 15
}

test "generated registers often have a plot that isn't in the grid, and often don't" {
  warned = List.filled_by(200, seed => u32(seed)).count(seed => {
    study = random_study(seed)
    model.register_warning(study, random_pricing(seed, study)) != ""
  })

  expect 40 <= warned <= 160
}

test "generated studies often have a second road that matters, and each kind of cut off land" {
  var with_second_road = 0, with_old_island = 0, with_new_island = 0
  for seed in 0..200 {
    study = random_study(u32(seed))
    if model.stored(study.site, study.proposed) is none { continue }
    one_road = Study { ..study, roads: study.roads.first_items(1) }
    if model.plot_rows(study) != model.plot_rows(one_road) { with_second_road += 1 }
    map = model.map_rows(study).join("")
    if map.has('o') { with_old_island += 1 }
    if map.has('X') { with_new_island += 1 }
  }

  expect with_second_road >= 20 and with_old_island >= 15 and with_new_island >= 20
}

test "generated studies often have a gap that lets water escape, or one that doesn't" {
  var escaping = 0, held = 0
  for seed in 0..200 {
    Study { site, proposed, .. } = random_study(u32(seed), has_gaps: true)
    if not site.heights.has(site.no_data) { continue }
    filled_in = site.heights.map(height => if height == site.no_data { 29 } else { height })
    if model.stored(site, proposed) is not none {
      held += 1
    } else if model.stored(Site { ..site, heights: filled_in }, proposed) is not none {
      escaping += 1
    }
  }

  expect escaping >= 30 and held >= 30
}

test "a reader that goes away ends the tool with 141" with scenarios {
  with_valley(() => {
    process = start_command("joins heights {valley}")
    process.close_output()
    expect process.wait_for_exit(1m) == 141
  })
}
