// The `report` command: its tables, and then what it refuses.
import server/scenarios { CommandResult, run_command, write_file }
import ../main { with_tool }
import ./fixtures { example, valley, valley_heights, with_example, with_valley }
import ./output { refused, road_warning, section }

test "storage jumps when a hollow joins" with scenarios {
  with_valley(() => {
    run = run_command("report heights plots {valley} --present 12 --level 15 --cell-area 2.5")
    expect run.exit_code == 0
    expect section(run, "Storage by level") == """
      level  area  volume
         11   5.0     5.0
         12  17.5    22.5  present
         13  17.5    40.0
         14  20.0    60.0
         15  27.5    97.5  proposed
      """
    expect section(run, "Hollows, in the order they join") == """
      above level  pass  bottom  area  volume
               14   5,2     6,2   5.0    10.0
      """
  })
}

test "levels that escape are flagged, and have no volume" with scenarios {
  with_valley(() => {
    run = run_command("report heights plots {valley} --present 17 --level 21 --step 2")
    expect run.exit_code == 1
    expect run.stdout.contains("Above level 18, water escapes the surveyed grid at 6,1.")
    expect run.stdout.ends_with("\nNo plot areas are given, since water escapes at level 21.\n")
    expect section(run, "Storage by level") == """
      level  area  volume
         12     7       9
         14     8      24
         16    11      50
         17    11      61  present
         18    12      73
         20     -       -  ESCAPES
         21     -       -  ESCAPES, proposed
      """
  })
}

test "levels may span all 64 bits" with scenarios {
  with_valley(() => {
    write_file("heights", valley_heights.replace("10 10", "10 {Int.min_value()}"))
    top = Int.max_value()
    run = run_command(
      "report heights plots --dam 3,4:4,5:5,4:4,3 --start 4,4 --level {top} --step {top}"
    )
    expect run.stdout.contains("The dam encloses the water")
    expect section(run, "Storage by level") == """
                     level  area                volume
      -9223372036854775807     1                     1
                         0     1   9223372036854775808
       9223372036854775807     1  18446744073709551615  proposed
      """
  })
}

test "each plot has an account, and the hill is cut off" with scenarios {
  with_valley(() => {
    run = run_command("report heights plots {valley} --present 12 --level 15 --cell-area 100")
    expect section(run, "Area of each plot") == """
      plot  total  flooded   dry  newly flooded  newly cut off  already cut off
         4   1200      300   900              0              0                0
         5    600        0   600              0              0                0
        12   1200      300   900            300              0                0
        30   1200      500   700            100            100                0
       all   4200     1100  3100            400            100                0
      """
    expect section(run, "Dry land newly cut off from access") == """
      piece at  area  made up of
           3,3   100  100 of plot 30
      """
  })
}

test "a whole report has its parts in order, with as many decimal places as the cell's area"
    with scenarios {
  stdout = """
    Present level: 103
    Proposed level: 107
    Area of one cell: 6.25
    Above level 109, water escapes the surveyed grid at 4,1.

    Storage by level
    level    area  volume
      102   31.25   43.75
      103   75.00  118.75  present
      104  106.25  231.25
      106  168.75  568.75
      107  175.00  743.75  proposed

    Hollows, in the order they join
    above level  pass  bottom   area  volume
            103   3,4     3,5   6.25    6.25
            105   6,3     7,4  12.50   31.25

    Area of each plot
    plot   total  flooded     dry  newly flooded  newly cut off  already cut off
       1  125.00    68.75   56.25          43.75          56.25             0.00
       2  131.25    50.00   81.25          25.00          81.25             0.00
       3   93.75    18.75   75.00          18.75          75.00             0.00
       4  100.00    37.50   62.50          12.50          62.50             0.00
       5  150.00     0.00  150.00           0.00         150.00             0.00
     all  600.00   175.00  425.00         100.00         425.00             0.00

    Dry land newly cut off from access
    piece at    area  made up of
         1,1  412.50  50.00 of plot 1, 75.00 of plot 2, 75.00 of plot 3, 62.50 of plot 4, 150.00 of plot 5
         4,4   12.50  6.25 of plot 1, 6.25 of plot 2

    """
  options = "--present 103 --level 107 --step 2 --cell-area 6.25 --access 2,3"
  with_example(() => {
    expect run_command("report heights plots {example} {options}")
      == CommandResult { stdout, stderr: road_warning(107) }
  })
}

test "columns are wide enough for the last figures before an escape" with scenarios {
  stdout = """
    Present level: none
    Proposed level: 7
    Area of one cell: 250000
    Above level 5, water escapes the surveyed grid at 2,8.

    Storage by level
    level    area   volume
        1  250000   250000
        2  250000   500000
        3  250000   750000
        4  750000  2000000
        5  750000  2750000
        6       -        -  ESCAPES
        7       -        -  ESCAPES, proposed

    Hollows, in the order they join
    above level  pass  bottom    area  volume
              3   2,3     2,4  250000  500000
              5   2,5     2,6       -       -  ESCAPES

    No plot areas are given, since water escapes at level 7.

    """
  heights = "9 9 9 9 9 9 9 9\n9 0 3 1 5 2 2 4\n9 9 9 9 9 9 9 9\n"
  plots = "1 1 1 1 2 2 2 2\n".repeat(3)
  with_tool([("heights", heights), ("plots", plots)], () => {
    expect run_command(
      "report heights plots --dam 1,1:3,1 --start 2,2 --level 7 --cell-area 250000"
    ) == CommandResult { exit_code: 1, stdout }
  })
}

test "heights, levels and plot numbers may be below zero" with scenarios {
  stdout = """
    Present level: -8
    Proposed level: 1
    Area of one cell: 1
    The dam encloses the water, so it escapes at no level.

    Storage by level
    level  area  volume
      -10     1       2
       -8     2       5  present
       -5     3      13
        0     4      32
        1     4      36  proposed

    Hollows, in the order they join
    none

    Area of each plot
    plot  total  flooded  dry  newly flooded  newly cut off  already cut off
      -2     10        1    9              1              0                0
      10     15        3   12              1              0                0
     all     25        4   21              2              0                0

    Dry land newly cut off from access
    none

    """
  rim = "-20 -20 -20 -20 -20\n"
  heights = "{rim}-20 -20 -7 -20 -20\n-20 -9 -12 -4 -20\n-20 -20 3 -20 -20\n{rim}"
  plots = "10 10 10 -2 -2\n".repeat(5)
  options = "--dam 1,3:3,5:5,3:3,1:1,3 --start 3,3 --present -8 --level 1 --step 5"
  with_tool([("heights", heights), ("plots", plots)], () => {
    expect run_command("report heights plots {options}") == CommandResult { stdout }
  })
}

test "levels that make no raising are refused" with scenarios {
  with_valley(() => {
    report = "report heights plots {valley}"
    too_low = "doesn't cover the starting cell, whose height is 10"
    expect run_command("{report} --level 10") == refused("--level 10 {too_low}")
    expect run_command("{report} --level 12 --present -3") == refused("--present -3 {too_low}")
    expect run_command("{report} --level 12 --present 13")
      == refused("--present 13 is above --level 12")
    for option in ["--step 0", "--cell-area 0", "--cell-area -1", "--cell-area 1.0000000001"] {
      expect run_command("{report} --level 12 {option}").exit_code == 2
    }
  })
}

test "a present level at the start's height is refused, with advice about the lake's surface"
    with scenarios {
  with_valley(() => {
    command = "{each("report heights plots", "map heights")} {valley}"
    reason = "doesn't cover the starting cell, whose height is 10. "
      + "If the heights show the lake's surface, --present should be one higher"
    expect run_command("{command} --present 10 --level 12") == refused("--present 10 {reason}")
    expect run_command("{command} --present 10 --level 10") == refused("--level 10 {reason}")
    expect run_command("{command} --present 11 --level 12").exit_code == 0
  })
}

test "plots and roads have to fit the site" with scenarios {
  with_valley(() => {
    report = "report heights plots {valley} --present 12 --level 15"
    expect run_command("{report} --access 2,2") == refused("--access 2,2 is already under water")
    expect run_command("{report} --access 1,1 --access 2,2")
      == refused("--access 2,2 is already under water")
    expect run_command("{report} --access 1,7")
      == refused("--access 1,7 is outside the grid, which runs from 1,1 to 7,6")
    write_file("plots", "1 1 1 1 1 1 1\n".repeat(6))
    expect run_command(report)
      == refused("the plots are 6 rows of 7, but the heights are 7 rows of 6")
    write_file("plots", "1 1 1 1 1 1 1\n".repeat(7))
    expect run_command(report)
      == refused("the plots are 7 rows of 7, but the heights are 7 rows of 6")
  })
}
