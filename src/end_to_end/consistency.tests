// On generated studies, the commands' figures agree with one another. These tests take no answer
// from the model, so they don't share its mistakes.
import csv
import server/scenarios { run_command }
import ../samples { Pricing, Study, random_pricing, random_study }
import ./output { table_rows }
import ./studies { prepare_schedule, present_options, site_options, with_study }

fn cents(amount: Str) -> Int {
  amount.replace(".", "").to_int() else panic("that's an amount")
}

// Each affected plot's cents, from a run of one level. It's none if that level escapes.
fn amounts_alone(study: Study, pricing: Pricing, level: Int) -> Map<Text, Int>? {
  run = run_command(prepare_schedule(study, Pricing { ..pricing, levels: [level] }))
  if run.exit_code == 1 { return none }
  expect run.exit_code == 0
  Map.of(csv.rows(run.stdout, ',')[1..], row => (row[1], cents(row[6])))
}

test "a schedule adds up, agrees with the report, and never falls as the level rises" (seed: u32)
    with scenarios {
  study = random_study(seed, has_gaps: each(false, true))
  pricing = random_pricing(seed, study, has_fencing: each(false, true))
  with_study(study, () => {
    command = prepare_schedule(study, pricing)
    tables =
      ["plot", "owner", "level"].map(by => csv.rows(run_command("{command} --by {by}").stdout, ','))
    var paid_below = Map<Text, Int>()
    for level in pricing.levels.sorted() {
      at_level = tables.map(table => table.filter(row => row[0] == "{level}"))
      [by_plot, by_owner, [totals]] = at_level else panic("a level has one row of totals")
      options = "{site_options(study.site)}{present_options(study)} --cell-area {study.cell_area}"
      report = run_command("report heights plots {options} --level {level}")
      if report.exit_code == 1 {
        expect at_level.all(rows => rows.size == 1 and rows[0][1..].join("") == "ESCAPES")
        continue
      }

      accounts =
        table_rows(report, "Area of each plot").map(row => row.split(' ').map(word => Text(word)))
      expect by_plot.map(row => row[1..4].join(" "))
        == accounts
          .filter(row => row[0] != "all" and (row[4] != "0" or row[5] != "0"))
          .map(row => "{row[0]} {row[4]} {row[5]}")
      expect totals[4..6] == accounts[accounts.size - 1][4..6]

      var paid = Map<Text, Int>()
      for row in by_owner {
        for item in row[3].split_text("; ") {
          (amount, some(plot)) = item.cut_text(" for plot ") else panic("an item names its plot")
          paid.get_or_insert(plot, 0) += cents(amount)
        }
      }

      expect paid == Map.of(by_plot, row => (row[1], cents(row[6])))
      expect by_owner.sum(row => cents(row[2])) == cents(totals[6])
      for plot, before in paid_below { expect paid[plot] >= before }
      paid_below = paid
    }
  })
}

test "between separate runs, neither a higher level nor a buyout lowers an amount" (seed: u32)
    with scenarios {
  study = random_study(seed, has_gaps: each(false, true))
  pricing = random_pricing(seed, study, has_fencing: true)
  with_study(study, () => {
    var paid_below = Map<Text, Int>()
    for level in pricing.levels.sorted() {
      paid = amounts_alone(study, pricing, level) else break
      without_buyouts = amounts_alone(study, Pricing { ..pricing, min_remainder: 0 }, level)
        else panic("the terms don't decide whether a level escapes")
      for plot, before in paid_below { expect paid[plot] >= before }
      for plot, unbought in without_buyouts { expect paid[plot] >= unbought }
      paid_below = paid
    }
  })
}

test "a buyout pays for all the land that a report of today's level calls dry" (seed: u32)
    with scenarios {
  study = random_study(seed, has_gaps: each(false, true))
  present = study.present else return
  pricing = random_pricing(seed, study)
  with_study(study, () => {
    rows = csv.rows(run_command(prepare_schedule(study, pricing)).stdout, ',')
    bought = rows.filter(row => row[5] == "yes")
    if bought.is_empty() { return }
    options = "{site_options(study.site)} --cell-area {study.cell_area}"
    today = run_command("report heights plots {options} --level {present}")
    accounts =
      table_rows(today, "Area of each plot").map(row => row.words().map(word => Text(word)))
    for row in bought {
      account = accounts.first_where(found => found[0] == row[1]) else panic("it has an account")
      entry =
        pricing.entries.first_where(found => "{found.plot}" == row[1]) else panic("it's registered")
      dry = account[3].to_int() else panic("that's an area")
      expect cents(row[6]) == (dry * entry.rate + 50) / 100
    }
  })
}
