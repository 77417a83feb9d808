// These tests run the real main on a simulated machine.
import server/scenarios { CommandResult, run_command, start_command, write_file }

// A river runs east along row 4, past a hill at 3,3. There's a hollow at 6,2, behind a pass at 5,2.
const heights = """
  19 19 19 19 19 19
  19 11 13 11 19 19
  19 11 17 11 19 19
  19 11 10 10  9  8
  19 14 19 19 19 19
  18 12 12 19 19 19
  19 19 19 19 19 19
  """

const valley = "--dam 3,5:5,5 --start 4,4"

fn with_tool(scene: fn()) {
  scenarios.run(main, autostart: false, files: [("heights", heights)], scene)
}

fn refused(message: Str) -> CommandResult {
  CommandResult { exit_code: 2, stderr: "floodledger: {message}\n" }
}

test "joins prints each cell's level" with scenarios {
  stdout = """
    19 19 19 19 19 19
    19 11 13 11 19 19
    19 11 17 11  # 19
    19 11 10 10  # 19
    19 14 19 19  # 19
    18 14 14 19 19 19
    19 19 19 19 19 19

    """
  with_tool(() => {
    expect run_command("joins heights {valley}") == CommandResult { stdout }
  })
}

test "joins marks land that the dam shuts off" with scenarios {
  with_tool(() => {
    write_file("strip", "-5 3 0 0")
    expect run_command("joins strip --dam 1,3 --start 1,1")
      == CommandResult { stdout: "-5  3  #  -\n" }
  })
}

test "a bad site is refused" with scenarios {
  with_tool(() => {
    write_file("uneven", "1 2\n3")
    outside = "is outside the grid, which runs from 1,1 to 7,6"
    expect run_command("joins lost {valley}") == refused("lost: no such file or folder")
    expect run_command("joins uneven {valley}")
      == refused("uneven: row 2 has 1 cell, but row 1 has 2")
    expect run_command("joins heights --dam 3,5:8,5 --start 4,4") == refused("--dam 8,5 {outside}")
    expect run_command("joins heights --dam 4,5 --start 0,4") == refused("--start 0,4 {outside}")
    expect run_command("joins heights --dam 3,5:5,5 --start 4,5")
      == refused("--start 4,5 is on the dam")
    expect run_command("joins heights --start 4,4")
      == refused("--dam: give at least one dam line (see --help)")
  })
}

// One of the report's parts, without its title.
fn section(run: CommandResult, title: Str) -> Text {
  (_, some(rest)) = run.stdout.cut_text("\n{title}\n") else panic("the report has that part")
  rest.cut_text("\n\n").0.trim_end()
}

test "storage jumps when a hollow joins" with scenarios {
  with_tool(() => {
    run = run_command("report heights {valley} --present 12 --level 15 --cell-area 2.5")
    expect run.exit_code == 0
    expect section(run, "Storage by level") == """
      level  area  volume
         11   5.0     5.0
         12  17.5    22.5  present
         13  17.5    40.0
         14  20.0    60.0
         15  27.5    97.5  proposed
      """
    expect section(run, "Hollows, in the order they join") == """
      above level  pass  bottom  area  volume
               14   5,2     6,2   5.0    10.0
      """
  })
}

test "levels that escape are flagged, and have no volume" with scenarios {
  with_tool(() => {
    run = run_command("report heights {valley} --present 17 --level 21 --step 2")
    expect run.exit_code == 1
    expect run.stdout.contains("Above level 18, water escapes the surveyed grid at 6,1.")
    expect section(run, "Storage by level") == """
      level  area  volume
         12     7       9
         14     8      24
         16    11      50
         17    11      61  present
         18    12      73
         20     -       -  ESCAPES
         21     -       -  ESCAPES, proposed
      """
  })
}

test "levels may span all 64 bits" with scenarios {
  with_tool(() => {
    write_file("heights", heights.replace("10 10", "10 {Int.min_value()}"))
    top = Int.max_value()
    run = run_command("report heights --dam 3,4:4,5:5,4:4,3 --start 4,4 --level {top} --step {top}")
    expect run.stdout.contains("The dam encloses the water")
    expect section(run, "Storage by level") == """
                     level  area                volume
      -9223372036854775807     1                     1
                         0     1   9223372036854775808
       9223372036854775807     1  18446744073709551615  proposed
      """
  })
}

test "levels that make no raising are refused" with scenarios {
  with_tool(() => {
    report = "report heights {valley}"
    too_low = "doesn't cover the starting cell, whose height is 10"
    expect run_command("{report} --level 10") == refused("--level 10 {too_low}")
    expect run_command("{report} --level 12 --present -3") == refused("--present -3 {too_low}")
    expect run_command("{report} --level 12 --present 13")
      == refused("--present 13 is above --level 12")
    for option in ["--step 0", "--cell-area 0", "--cell-area -1", "--cell-area 1.0000000001"] {
      expect run_command("{report} --level 12 {option}").exit_code == 2
    }
  })
}

test "a reader that goes away ends the tool with 141" with scenarios {
  with_tool(() => {
    process = start_command("joins heights {valley}")
    process.close_output()
    expect process.wait_for_exit(1m) == 141
  })
}
