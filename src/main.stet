// The command line. Only this module reads files or prints.
import cli
import io
import system
import ./dam
import ./flood { Flood }
import ./grid { Position }
import ./grid_file { Grid }
import ./inputs { Refusal }
import ./maps

// Finds what a reservoir stores and floods. Rows and columns count from 1 at the top left.
data Options {
  dams: Dams,       // a dam line, such as 2,9:6,9, with more points for bends
  start: Position,  // a cell in the reservoir's water
  command: Command,
}

type Dams = List<dam.Line> where it.size > 0, "give at least one dam line"

type Command =
  | joins(heights: cli.File)  // print the level above which each cell is flooded

Options is cli.Cli {
  dams as "--dam LINE", start as "--start CELL", command as "COMMAND"
}

const exit_refused: u8 = 2
const exit_output_lost: u8 = 3

fn read_grid(file: cli.File) -> Grid {
  contents = io.read(file.path()) catch e { fail Refusal { message: "{e.unquoted()}" } }
  grid_file.parse(contents) catch problem { fail Refusal { message: "{file.text()}: {problem}" } }
}

fn run(options: Options, add: fn([u8]) fails io.Error) -> u8 {
  match options.command {
    :joins(heights) => {
      site = inputs.site(read_grid(heights), options.dams, options.start)
      maps.write_join_levels(Flood(site), add)
      0
    }
  }
}

fn report_error(exit_code: u8, message: Str) -> u8 {
  io.report(exit_code, "floodledger: {system.unquoted_line(message)}")
}

fn main() -> u8 {
  options = cli.read<Options>("floodledger") catch e { return cli.report(e) }
  var exit_code: u8 = 0
  io.with_stdout(add => { exit_code = run(options, add) }) catch failure {
    return match failure {
      Refusal(refusal) => report_error(exit_refused, refusal.message)
      io.Error(e) => report_error(exit_output_lost, "the output is incomplete: {e.text()}")
    }
  }

  exit_code
}
