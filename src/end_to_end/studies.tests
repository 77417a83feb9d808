// Turns a generated study into the files and options that a user would give.
import csv
import server/scenarios { run_command, write_file }
import ../main { with_tool }
import ../model
import ../samples { Pricing, Study }
import ../sites { Site }
import ./fixtures { write_register }
import ./output { refused }

fn write_grid(name: Str, values: [Int], columns: Size) {
  write_file(
    name,
    values.chunks(columns).map(row => row.map(value => "{value}").join(",")).join("\n"),
  )
}

// Writes the study's two grids, and runs the scene. A generated site may have no dam, but every
// command needs a --dam, so all that such a study can show is that it's refused.
pub fn with_study(study: Study, scene: fn()) {
  site = study.site
  with_tool([], () => {
    write_grid("heights", site.heights, site.shape.columns)
    write_grid("plots", study.plots, site.shape.columns)
    if site.is_dam.has(true) { return scene() }
    expect run_command(report_command(study))
      == refused("--dam: give at least one dam line (see --help)")
  })
}

pub fn site_options(site: Site) -> Text {
  var options = "--start {site.shape.position(site.start)}"
  if site.no_data != -9999 { options += " --no-data {site.no_data}" }
  for cell, is_dam in site.is_dam {
    if is_dam { options += " --dam {site.shape.position(cell)}" }
  }

  options
}

pub fn present_options(study: Study) -> Text {
  var options = ""
  if study.present is some(level) { options += " --present {level}" }
  for road in study.roads { options += " --access {study.site.shape.position(road)}" }
  options
}

pub fn raising_options(study: Study) -> Text { "--level {study.proposed}{present_options(study)}" }

pub fn report_command(study: Study) -> Text {
  "report heights plots {site_options(study.site)} {raising_options(study)}"
    + " --cell-area {study.cell_area} --step {study.step}"
}

// Writes the register, and returns the command without its `--by`.
pub fn prepare_schedule(study: Study, pricing: Pricing) -> Text {
  var lines = csv.Writer.for_programs(',')
  for entry in pricing.entries {
    rate = "{entry.rate / 10_000}.{(entry.rate % 10_000).zero_pad(4)}"
    lines.write_row(["{entry.plot}", entry.owner, "{entry.parts}", rate])
  }

  write_register(lines.take_text())
  "schedule heights plots register {site_options(study.site)}{present_options(study)}"
    + " --levels {pricing.levels.map(level => "{level}").join(",")} --cell-area {study.cell_area}"
    + " --cut-off-percent {pricing.percent} --min-remainder {pricing.min_remainder}"
    + if pricing.fencing_cents > 0 { " --fencing {model.money(pricing.fencing_cents)}" } else { "" }
}
