// The command line. Only this module reads files or prints.
import cli
import io
import system
import ./cell_area { CellArea }
import ./dam
import ./flood { Flood }
import ./grid { Position }
import ./grid_file { Grid }
import ./inputs { Refusal }
import ./maps
import ./water_report

// Finds what a reservoir stores and floods. Rows and columns count from 1 at the top left.
data Options {
  dams: Dams,       // a dam line, such as 2,9:6,9, with more points for bends
  start: Position,  // a cell in the reservoir's water
  command: Command,
}

type Dams = List<dam.Line> where it.size > 0, "give at least one dam line"

type Command =
  | report(heights: cli.File, Report)  // print the storage by level
  | joins(heights: cli.File)           // print the level above which each cell is flooded

data Report {
  level: Int,                   // the proposed water level
  present: Int?,                // the water level today, if there's a reservoir already
  cell_area: CellArea = 1,      // the area of one cell, such as 6.25
  step: water_report.Step = 1,  // list the storage at levels that are multiples of N
}

Report is cli.Cli { cell_area as "--cell-area AREA" }

Options is cli.Cli {
  dams as "--dam LINE", start as "--start CELL", command as "COMMAND"
}

const exit_escapes: u8 = 1
const exit_refused: u8 = 2
const exit_output_lost: u8 = 3

fn read_grid(file: cli.File) -> Grid {
  contents = io.read(file.path()) catch e { fail Refusal { message: "{e.unquoted()}" } }
  grid_file.parse(contents) catch problem { fail Refusal { message: "{file.text()}: {problem}" } }
}

fn read_flood(heights: cli.File, options: Options) -> Flood {
  Flood(inputs.site(read_grid(heights), options.dams, options.start))
}

fn run(options: Options, add: fn([u8]) fails io.Error) -> u8 {
  match options.command {
    :report(heights, report) => run_report(read_flood(heights, options), report, add)
    :joins(heights) => {
      maps.write_join_levels(read_flood(heights, options), add)
      0
    }
  }
}

fn run_report(flood: Flood, report: Report, add: fn([u8]) fails io.Error) -> u8 {
  raising = inputs.raising(flood, report.present, report.level, [])
  water_report.write_summary(flood, raising, report.cell_area, add)
  water_report.write_storage(flood, raising, report.step, report.cell_area, add)
  water_report.write_hollows(flood, raising.proposed, report.cell_area, add)
  if flood.outlet() is some(outlet) and outlet.level < raising.proposed { exit_escapes } else { 0 }
}

fn report_error(exit_code: u8, message: Str) -> u8 {
  io.report(exit_code, "floodledger: {system.unquoted_line(message)}")
}

fn main() -> u8 {
  options = cli.read<Options>("floodledger") catch e { return cli.report(e) }
  var exit_code: u8 = 0
  io.with_stdout(add => { exit_code = run(options, add) }) catch failure {
    return match failure {
      Refusal(refusal) => report_error(exit_refused, refusal.message)
      io.Error(e) => report_error(exit_output_lost, "the output is incomplete: {e.text()}")
    }
  }

  exit_code
}
