// These tests run the real main on a simulated machine.
import server/scenarios { CommandResult, run_command, start_command, write_file }

// A river runs east along row 4, past a hill at 3,3. There's a hollow at 6,2, behind a pass at 5,2.
const heights = """
  19 19 19 19 19 19
  19 11 13 11 19 19
  19 11 17 11 19 19
  19 11 10 10  9  8
  19 14 19 19 19 19
  18 12 12 19 19 19
  19 19 19 19 19 19
  """

const valley = "--dam 3,5:5,5 --start 4,4"

fn with_tool(scene: fn()) {
  scenarios.run(main, autostart: false, files: [("heights", heights)], scene)
}

fn refused(message: Str) -> CommandResult {
  CommandResult { exit_code: 2, stderr: "floodledger: {message}\n" }
}

test "joins prints each cell's level" with scenarios {
  stdout = """
    19 19 19 19 19 19
    19 11 13 11 19 19
    19 11 17 11  # 19
    19 11 10 10  # 19
    19 14 19 19  # 19
    18 14 14 19 19 19
    19 19 19 19 19 19

    """
  with_tool(() => {
    expect run_command("joins heights {valley}") == CommandResult { stdout }
  })
}

test "joins marks land that the dam shuts off" with scenarios {
  with_tool(() => {
    write_file("strip", "-5 3 0 0")
    expect run_command("joins strip --dam 1,3 --start 1,1")
      == CommandResult { stdout: "-5  3  #  -\n" }
  })
}

test "a bad site is refused" with scenarios {
  with_tool(() => {
    write_file("uneven", "1 2\n3")
    outside = "is outside the grid, which runs from 1,1 to 7,6"
    expect run_command("joins lost {valley}") == refused("lost: no such file or folder")
    expect run_command("joins uneven {valley}")
      == refused("uneven: row 2 has 1 cell, but row 1 has 2")
    expect run_command("joins heights --dam 3,5:8,5 --start 4,4") == refused("--dam 8,5 {outside}")
    expect run_command("joins heights --dam 4,5 --start 0,4") == refused("--start 0,4 {outside}")
    expect run_command("joins heights --dam 3,5:5,5 --start 4,5")
      == refused("--start 4,5 is on the dam")
    expect run_command("joins heights --start 4,4")
      == refused("--dam: give at least one dam line (see --help)")
  })
}

test "a reader that goes away ends the tool with 141" with scenarios {
  with_tool(() => {
    process = start_command("joins heights {valley}")
    process.close_output()
    expect process.wait_for_exit(1m) == 141
  })
}
