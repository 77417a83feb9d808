// The two sites that most tests run on: a small valley, and README.md's example.
import server/scenarios { CommandResult, run_command, write_file }
import ../main { with_tool }

// A river runs east along row 4, past a hill at 3,3. There's a hollow at 6,2, behind a pass at 5,2.
pub const valley_heights = """
  19 19 19 19 19 19
  19 11 13 11 19 19
  19 11 17 11 19 19
  19 11 10 10  9  8
  19 14 19 19 19 19
  18 12 12 19 19 19
  19 19 19 19 19 19
  """

const valley_plots = """
  30 30 30 4 4 4
  30 30 30 4 4 4
  30 30 30 4 4 4
  30 30 30 4 4 4
  12 12 12 12 5 5
  12 12 12 12 5 5
  12 12 12 12 5 5
  """

pub const valley = "--dam 3,5:5,5 --start 4,4"

pub fn with_valley(scene: fn()) {
  with_tool([("heights", valley_heights), ("plots", valley_plots)], scene)
}

const example_heights: [u8] = embed "../../example/heights.txt"
pub const example_plots: [u8] = embed "../../example/plots.txt"
const example_register: [u8] = embed "../../example/register.csv"

const register_heading = "plot,owner,parts,rate\n"

// The example's register without its heading, for tests that add lines to it.
pub const example_lines: Text = example_register.utf8_lossy().trim_prefix(register_heading)

pub const example = "--dam 3,9:7,9 --start 5,8"
pub const example_terms = "--present 103 --cell-area 100 --cut-off-percent 50"

pub fn with_example(scene: fn()) {
  with_tool(
    [("heights", example_heights), ("plots", example_plots), ("register", example_register)],
    scene,
  )
}

pub fn write_register(lines: Str) { write_file("register", "{register_heading}{lines}") }

pub fn schedule_with(options: Str) -> CommandResult {
  run_command("schedule heights plots register {example} {options}")
}
