// The command line. Only this module reads files or prints.
import cli
import io
import system
import ./cell_area { CellArea }
import ./compensation { MinRemainder, Percent, Terms }
import ./dam
import ./flood { Flood }
import ./grid { Position }
import ./grid_file { Grid }
import ./inputs { Refusal }
import ./land { Fate }
import ./land_report
import ./maps
import ./option_values { Fencing, Levels }
import ./register { Register }
import ./schedule { Candidate }
import ./schedule_report
import ./sites { usual_no_data }
import ./warnings
import ./water_report

// Finds what a reservoir stores and floods. Rows and columns count from 1 at the top left.
data Options {
  dams: Dams,                    // a dam line, such as 2,9:6,9, with more points for bends
  start: Position,               // a cell in the reservoir's water
  no_data: Int = usual_no_data,  // the height that marks an unsurveyed cell
  command: Command,
}

type Dams = List<dam.Line> where it.size > 0, "give at least one dam line"

type Command =
  | report(heights: cli.File, plots: cli.File, Report)  // print storage and plot areas
  | map(heights: cli.File, Drawing)  // draw what is flooded and cut off
  | joins(heights: cli.File)  // print the level above which each cell floods
  // print the compensation at each level, as CSV
  | schedule(heights: cli.File, plots: cli.File, register: cli.File, Schedule)

data Report {
  level: Int,                   // the proposed water level
  present: Int?,                // the water level today, if there's a reservoir already
  access: List<Position>,       // where a road comes in. Without it, the whole rim gives access
  cell_area: CellArea = 1,      // the area of one cell, such as 6.25
  step: water_report.Step = 1,  // list the storage at levels that are multiples of N
}

data Drawing {
  level: Int,              // the proposed water level
  present: Int?,           // the water level today, if there's a reservoir already
  access: List<Position>,  // where a road comes in. Without it, the whole rim gives access
}

data Schedule {
  levels: Levels,  // the candidate water levels, such as 104,106
  present: Int?,  // the water level today, if there's a reservoir already
  access: List<Position>,  // where a road comes in. Without it, the whole rim gives access
  cell_area: CellArea = 1,  // the area of one cell, such as 6.25
  cut_off_percent: Percent = 100,  // how much of the rate is paid for newly cut off land
  min_remainder: MinRemainder = 0,  // buy out an affected plot that keeps less land than this
  fencing: Fencing = Fencing { allowance: 0 },  // paid for each affected plot that isn't bought out
  by: schedule_report.Table = :plot,  // what each row is for
}

Drawing is cli.Cli { access as "--access CELL" }
Report is cli.Cli { access as "--access CELL", cell_area as "--cell-area AREA" }

Schedule is cli.Cli {
  levels as "--levels LEVELS",
  access as "--access CELL",
  cell_area as "--cell-area AREA",
  min_remainder as "--min-remainder AREA",
  fencing as "--fencing AMOUNT",
  by as "--by"
}

Options is cli.Cli {
  dams as "--dam LINE", start as "--start CELL", command as "COMMAND"
}

const exit_escapes: u8 = 1
const exit_refused: u8 = 2
const exit_output_lost: u8 = 3

fn read_input(file: cli.File) -> List<u8> {
  io.read(file.path()) catch e { fail Refusal { message: "{e.unquoted()}" } }
}

fn read_grid(file: cli.File) -> Grid {
  contents = read_input(file)
  grid_file.parse(contents) catch problem { fail Refusal { message: "{file.text()}: {problem}" } }
}

fn read_register(file: cli.File) -> Register {
  contents = read_input(file)
  register.parse(contents) catch bad {
    fail Refusal { message: "{file.text()}: line {bad.line}: {bad.reason}" }
  }
}

spec fn is_flood_of(heights: cli.File, options: Options, flood: Flood) -> Bool {
  any read_grid(file) returned grid {
    file == heights
      and inputs.is_site_of(grid, options.no_data, options.dams, options.start, flood.site)
  }
}

fn read_flood(heights: cli.File, options: Options) -> Flood {
  claim if succeeds { is_flood_of(heights, options, result) }

  Flood(inputs.site(read_grid(heights), options.no_data, options.dams, options.start))
}

// A command warns once nothing more can be refused, and before it writes, since a reader that
// closes the pipe ends the program.
fn warn(message: Str) { io.print_error("floodledger: warning: {message}") }

fn warn_of_stray_lines(register: Register, plots: [Int]) {
  claim warn.calls.size == Int(warnings.has_stray_lines(register, plots))

  if warnings.stray_lines(register, plots) is some(strays) { warn("{strays}") }
}

fn warn_of_flooded_roads(flood: Flood, access: [Position], levels: [Int]) {
  claim warn.calls.size
    == Int(levels.any(level => warnings.has_flooded_roads(flood.site, access, level)))

  if warnings.flooded_roads(flood, access, levels) is some(roads) { warn("{roads}") }
}

spec fn has_checked_roads(flood: Flood, access: [Position], levels: [Int]) -> Bool {
  warn_of_flooded_roads.calls.size == 1
    and any warn_of_flooded_roads(used, roads, tried) returned _ {
      used.site == flood.site and roads == access and tried == levels
    }
}

fn run(options: Options, add: fn([u8]) fails io.Error) -> u8 {
  // A refused run gives only its refusal.
  claim if fails Refusal(_) { warn never called }

  // Each command works on the user's own files and options.
  claim before run_report(flood, plots, used, _) {
    options.command is :report(heights_file, plots_file, report)
      and used == report
      and is_flood_of(heights_file, options, flood)
      and any read_grid(file) returned grid {
        file == plots_file and grid.shape == flood.site.shape and plots == grid.values
      }
  }

  claim before run_map(flood, used, _) {
    options.command is :map(heights_file, drawing)
      and used == drawing
      and is_flood_of(heights_file, options, flood)
  }

  claim before run_joins(flood, _) {
    options.command is :joins(heights_file) and is_flood_of(heights_file, options, flood)
  }

  claim before run_schedule(flood, plots, register, used, _) {
    options.command is :schedule(heights_file, plots_file, register_file, asked)
      and used == asked
      and is_flood_of(heights_file, options, flood)
      and (any read_register(file) returned found {
        file == register_file and identical(register, found)
      })
      and any read_grid(file) returned grid {
        file == plots_file and grid.shape == flood.site.shape and plots == grid.values
      }
  }

  match options.command {
    :report(heights_file, plots_file, report) => {
      flood = read_flood(heights_file, options)
      run_report(flood, inputs.plots(read_grid(plots_file), flood.site.shape), report, add)
    }
    :map(heights_file, drawing) => run_map(read_flood(heights_file, options), drawing, add)
    :joins(heights_file) => run_joins(read_flood(heights_file, options), add)
    :schedule(heights_file, plots_file, register_file, asked) => {
      flood = read_flood(heights_file, options)
      plots = inputs.plots(read_grid(plots_file), flood.site.shape)
      run_schedule(flood, plots, read_register(register_file), asked, add)
    }
  }
}

// These are what happens to each cell at the user's levels, with the user's roads.
spec fn are_fates_of(
  flood: Flood,
  present: Int?,
  level: Int,
  access: [Position],
  fates: [Fate],
) -> Bool {
  any land.fates(used, raising) returned found {
    found == fates
      and used.site == flood.site
      and inputs.is_raising_of(flood.site, present, level, access, raising)
  }
}

fn run_report(flood: Flood, plots: [Int], report: Report, add: fn([u8]) fails io.Error) -> u8 {
  claim before water_report.write_storage(_, used, step, unit, _) {
    inputs.is_raising_of(flood.site, report.present, report.level, report.access, used)
      and step == report.step
      and unit == report.cell_area
  }

  claim before water_report.write_hollows(_, level, unit, _) {
    level == report.level and unit == report.cell_area
  }

  claim before land_report.write_plots(counted, used, unit, _) {
    are_fates_of(flood, report.present, report.level, report.access, used)
      and counted == plots
      and unit == report.cell_area
  }

  claim before land_report.write_cut_off(moves, counted, used, unit, _) {
    are_fates_of(flood, report.present, report.level, report.access, used)
      and moves == flood.site.walking()
      and counted == plots
      and unit == report.cell_area
  }

  claim if succeeds { has_checked_roads(flood, report.access, [report.level]) }

  // A level that escapes gets no plot areas.
  claim before land_report.write_plots(_, _, _, _) { not flood.site.escapes(report.level) }
  claim before land_report.write_cut_off(_, _, _, _, _) { not flood.site.escapes(report.level) }
  claim if succeeds {
    result == if flood.site.escapes(report.level) { 1 } else { 0 }
  }

  raising = inputs.raising(flood, report.present, report.level, report.access)
  warn_of_flooded_roads(flood, report.access, [report.level])
  area = report.cell_area
  water_report.write_summary(flood, report.present, report.level, area, add)
  water_report.write_storage(flood, raising, report.step, area, add)
  water_report.write_hollows(flood, raising.proposed, area, add)

  // Water that leaves the grid may come back in elsewhere, so any plot's area could be too small.
  if flood.escapes(raising.proposed) {
    add("\nNo plot areas are given, since water escapes at level {raising.proposed}.\n")
    return exit_escapes
  }

  fates = land.fates(flood, raising)
  land_report.write_plots(plots, fates, area, add)
  land_report.write_cut_off(flood.site.walking(), plots, fates, area, add)
  0
}

// This draws a level that escapes too, since the map is how a user finds a leak round the dam.
fn run_map(flood: Flood, drawing: Drawing, add: fn([u8]) fails io.Error) -> u8 {
  claim before maps.write_fates(_, used, _) {
    are_fates_of(flood, drawing.present, drawing.level, drawing.access, used)
  }

  claim if succeeds { has_checked_roads(flood, drawing.access, [drawing.level]) }
  claim if succeeds {
    result == if flood.site.escapes(drawing.level) { 1 } else { 0 }
  }

  raising = inputs.raising(flood, drawing.present, drawing.level, drawing.access)
  warn_of_flooded_roads(flood, drawing.access, [drawing.level])
  maps.write_fates(flood, land.fates(flood, raising), add)
  if not flood.escapes(raising.proposed) { return 0 }
  add("\nWater escapes at level {raising.proposed}, so more land may flood than is shown.\n")
  exit_escapes
}

// An escape is flagged on standard error, so that the output stays a plain grid.
fn run_joins(flood: Flood, add: fn([u8]) fails io.Error) -> u8 {
  maps.write_join_levels(flood, add)
  if flood.outlet() is some(outlet) {
    io.print_error(water_report.escape_notice(flood.site.shape, outlet))
    io.print_error("Higher levels only count paths inside the grid.")
  }

  0
}

// These are the user's levels, lowest first, priced by the user's register and terms.
spec fn is_schedule_of(
  flood: Flood,
  plots: [Int],
  register: Register,
  asked: Schedule,
  candidates: [Candidate],
) -> Bool {
  terms = Terms {
    cell_area: asked.cell_area,
    cut_off_percent: asked.cut_off_percent,
    min_remainder: asked.min_remainder,
    fencing: asked.fencing.allowance,
  }

  any inputs.raisings(_, _, _, _) returned raisings {
    inputs.are_raisings_of(flood.site, asked.present, asked.levels.given, asked.access, raisings)
      and candidates.size == raisings.size
      and every at, candidate in candidates {
        schedule.is_candidate_of(flood.site, plots, raisings[at], register, terms, candidate)
      }
  }
}

// Every level is priced before any is written, so that a refusal gives no output.
fn run_schedule(
  flood: Flood,
  plots: [Int],
  register: Register,
  asked: Schedule,
  add: fn([u8]) fails io.Error,
) -> u8 {
  proved require plots.size == flood.site.heights.size
  claim before schedule_report.write(used, by, unit, _) {
    is_schedule_of(flood, plots, register, asked, used)
      and by == asked.by
      and unit == asked.cell_area
  }

  claim if succeeds { has_checked_roads(flood, asked.access, asked.levels.given) }
  claim if succeeds {
    warn_of_stray_lines.calls.size == 1 and any warn_of_stray_lines(checked, surveyed) returned _ {
      identical(checked, register) and surveyed == plots
    }
  }

  // A higher level never lowers a plot's amount.
  claim before schedule_report.write(used, _, _, _) { schedule.amounts_never_fall(used) }

  claim if succeeds {
    result == if asked.levels.given.any(level => flood.site.escapes(level)) { 1 } else { 0 }
  }

  raisings = inputs.raisings(flood, asked.present, asked.levels.given, asked.access)
  terms = Terms {
    cell_area: asked.cell_area,
    cut_off_percent: asked.cut_off_percent,
    min_remainder: asked.min_remainder,
    fencing: asked.fencing.allowance,
  }

  candidates = schedule.candidates(flood, plots, raisings, register, terms) catch problem {
    fail Refusal { message: "{problem}" }
  }

  warn_of_stray_lines(register, plots)
  warn_of_flooded_roads(flood, asked.access, asked.levels.given)
  schedule_report.write(candidates, asked.by, asked.cell_area, add)
  if candidates.any(candidate => candidate.costing is none) { exit_escapes } else { 0 }
}

fn report_error(exit_code: u8, message: Str) -> u8 {
  io.report(exit_code, "floodledger: {system.unquoted_line(message)}")
}

fn main() -> u8 {
  claim before run(used, _) {
    any cli.read<Options>(_, _, _, _, _) returned given { used == given }
  }

  // A command's exit code is the program's, unless its output was lost.
  claim io.with_stdout failed _ or every run_report returned code { result == code }
  claim io.with_stdout failed _ or every run_map returned code { result == code }
  claim io.with_stdout failed _ or every run_schedule returned code { result == code }

  options = cli.read<Options>("floodledger", reject_repeats: true) catch e { return cli.report(e) }
  var exit_code: u8 = 0
  io.with_stdout(add => { exit_code = run(options, add) }) catch failure {
    return match failure {
      Refusal(refusal) => report_error(exit_refused, refusal.message)
      io.Error(e) => report_error(exit_output_lost, "the output is incomplete: {e.text()}")
    }
  }

  exit_code
}
