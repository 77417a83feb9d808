// What all the commands have in common. These tests, and those in end_to_end/, run the real main on
// a simulated machine.
import server/scenarios { run_command, start_command, write_file }
import ./end_to_end/fixtures { valley, with_valley }
import ./end_to_end/output { refused }

pub fn with_tool(files: [(Str, [u8])], scene: fn()) {
  scenarios.run(main, autostart: false, files: files, scene)
}

test "a bad site is refused" with scenarios {
  with_valley(() => {
    write_file("uneven", "1 2\n3")
    write_file("fraction", "1 2 3.5\n4 5 6")
    write_file("blank", "\n")
    outside = "is outside the grid, which runs from 1,1 to 7,6"
    expect run_command("joins lost {valley}") == refused("lost: no such file or folder")
    expect run_command("joins uneven {valley}")
      == refused("uneven: row 2 has 1 cell, but row 1 has 2")
    expect run_command("joins fraction {valley}")
      == refused("fraction: row 1, column 3 isn't a whole number that fits in 64 bits")
    expect run_command("joins blank {valley}") == refused("blank: there's no grid in it")
    expect run_command("joins heights --dam 3,5:8,5 --start 4,4") == refused("--dam 8,5 {outside}")
    expect run_command("joins heights {valley} --dam 1,0:1,1") == refused("--dam 1,0 {outside}")
    expect run_command("joins heights --dam 4,5 --start 0,4") == refused("--start 0,4 {outside}")
    expect run_command("joins heights --dam 3,5:5,5 --start 4,5")
      == refused("--start 4,5 is on the dam")
    expect run_command("joins heights --start 4,4")
      == refused("--dam: give at least one dam line (see --help)")
  })
}

test "a repeated option is refused, even with equal values" with scenarios {
  report = "report heights plots {valley} --present 12 --level 15 --cell-area 2 --step 3"
  map = "map heights {valley} --present 12 --level 15"
  with_valley(() => {
    for (command, option) in [
      ("{report} --level 16", "--level"),
      ("{report} --level=15", "--level"),
      ("{report} --present 12", "--present"),
      ("{report} --cell-area 2", "--cell-area"),
      ("{report} --step 3", "--step"),
      ("{report} --start 4,4", "--start"),
      ("{map} --level 15", "--level"),
      ("{map} --present 13", "--present"),
      ("{map} --no-data -1 --no-data -1", "--no-data"),
      ("schedule heights plots register {valley} --levels 14 --levels 15", "--levels"),
      ("schedule heights plots register {valley} --levels 14 --fencing 5 --fencing 5", "--fencing"),
      ("--start 4,3 joins heights {valley}", "--start"),
    ] {
      expect run_command(command) == refused("{option} was given twice (see --help)")
    }
  })
}

test "a reader that goes away ends the tool with 141" with scenarios {
  with_valley(() => {
    process = start_command("joins heights {valley}")
    process.close_output()
    expect process.wait_for_exit(1m) == 141
  })
}
