// The `report` command: its tables, and then what it refuses.
import server/scenarios { run_command, write_file }
import ./fixtures { valley, valley_heights, with_valley }
import ./output { refused, section }

test "storage jumps when a hollow joins" with scenarios {
  with_valley(() => {
    run = run_command("report heights plots {valley} --present 12 --level 15 --cell-area 2.5")
    expect run.exit_code == 0
    expect section(run, "Storage by level") == """
      level  area  volume
         11   5.0     5.0
         12  17.5    22.5  present
         13  17.5    40.0
         14  20.0    60.0
         15  27.5    97.5  proposed
      """
    expect section(run, "Hollows, in the order they join") == """
      above level  pass  bottom  area  volume
               14   5,2     6,2   5.0    10.0
      """
  })
}

test "levels that escape are flagged, and have no volume" with scenarios {
  with_valley(() => {
    run = run_command("report heights plots {valley} --present 17 --level 21 --step 2")
    expect run.exit_code == 1
    expect run.stdout.contains("Above level 18, water escapes the surveyed grid at 6,1.")
    expect run.stdout.ends_with("\nNo plot areas are given, since water escapes at level 21.\n")
    expect section(run, "Storage by level") == """
      level  area  volume
         12     7       9
         14     8      24
         16    11      50
         17    11      61  present
         18    12      73
         20     -       -  ESCAPES
         21     -       -  ESCAPES, proposed
      """
  })
}

test "levels may span all 64 bits" with scenarios {
  with_valley(() => {
    write_file("heights", valley_heights.replace("10 10", "10 {Int.min_value()}"))
    top = Int.max_value()
    run = run_command(
      "report heights plots --dam 3,4:4,5:5,4:4,3 --start 4,4 --level {top} --step {top}"
    )
    expect run.stdout.contains("The dam encloses the water")
    expect section(run, "Storage by level") == """
                     level  area                volume
      -9223372036854775807     1                     1
                         0     1   9223372036854775808
       9223372036854775807     1  18446744073709551615  proposed
      """
  })
}

test "each plot has an account, and the hill is cut off" with scenarios {
  with_valley(() => {
    run = run_command("report heights plots {valley} --present 12 --level 15 --cell-area 100")
    expect section(run, "Area of each plot") == """
      plot  total  flooded   dry  newly flooded  newly cut off  already cut off
         4   1200      300   900              0              0                0
         5    600        0   600              0              0                0
        12   1200      300   900            300              0                0
        30   1200      500   700            100            100                0
       all   4200     1100  3100            400            100                0
      """
    expect section(run, "Dry land newly cut off from access") == """
      piece at  area  made up of
           3,3   100  100 of plot 30
      """
  })
}

test "levels that make no raising are refused" with scenarios {
  with_valley(() => {
    report = "report heights plots {valley}"
    too_low = "doesn't cover the starting cell, whose height is 10"
    expect run_command("{report} --level 10") == refused("--level 10 {too_low}")
    expect run_command("{report} --level 12 --present -3") == refused("--present -3 {too_low}")
    expect run_command("{report} --level 12 --present 13")
      == refused("--present 13 is above --level 12")
    for option in ["--step 0", "--cell-area 0", "--cell-area -1", "--cell-area 1.0000000001"] {
      expect run_command("{report} --level 12 {option}").exit_code == 2
    }
  })
}

test "a present level at the start's height is refused, with advice about the lake's surface"
    with scenarios {
  with_valley(() => {
    command = "{each("report heights plots", "map heights")} {valley}"
    reason = "doesn't cover the starting cell, whose height is 10. "
      + "If the heights show the lake's surface, --present should be one higher"
    expect run_command("{command} --present 10 --level 12") == refused("--present 10 {reason}")
    expect run_command("{command} --present 10 --level 10") == refused("--level 10 {reason}")
    expect run_command("{command} --present 11 --level 12").exit_code == 0
  })
}

test "plots and roads have to fit the site" with scenarios {
  with_valley(() => {
    report = "report heights plots {valley} --present 12 --level 15"
    expect run_command("{report} --access 2,2") == refused("--access 2,2 is already under water")
    expect run_command("{report} --access 1,1 --access 2,2")
      == refused("--access 2,2 is already under water")
    expect run_command("{report} --access 1,7")
      == refused("--access 1,7 is outside the grid, which runs from 1,1 to 7,6")
    write_file("plots", "1 1 1 1 1 1 1\n".repeat(6))
    expect run_command(report)
      == refused("the plots are 6 rows of 7, but the heights are 7 rows of 6")
    write_file("plots", "1 1 1 1 1 1 1\n".repeat(7))
    expect run_command(report)
      == refused("the plots are 7 rows of 7, but the heights are 7 rows of 6")
  })
}
