// Which dry land is cut off: first with roads, and then with dams as paths.
import server/scenarios { run_command, write_file }
import ./fixtures { valley, with_valley }
import ./output { refused, section, table_rows }

// A flat basin has a hill on rows 5 and 6, columns 5 and 6.
fn write_basin_with_hill() {
  rim = "9 9 9 9 9 9 9 9 9\n"
  floor = "9 0 0 0 0 0 0 0 9\n"
  write_file("heights", rim + floor.repeat(3) + "9 0 0 0 8 8 0 0 9\n".repeat(2) + floor + rim)
  write_file("plots", "1 1 1 1 2 2 2 2 2\n".repeat(8))
}

test "drowning the only road cuts off all the land" with scenarios {
  with_valley(() => {
    run = run_command("report heights plots {valley} --level 15 --access 5,2")
    expect run.stdout.starts_with("Present level: none\nProposed level: 15\nArea of one cell: 1\n")
    expect section(run, "Dry land newly cut off from access") == """
      piece at  area  made up of
           1,1    30  9 of plot 4, 6 of plot 5, 9 of plot 12, 6 of plot 30
           3,3     1  1 of plot 30
      """
  })
}

test "land that a second road serves isn't cut off" with scenarios {
  with_valley(() => {
    roads = each("--access 5,2 --access 1,1", "--access 1,1 --access 5,2")
    run = run_command("report heights plots {valley} --level 15 {roads}")
    expect section(run, "Dry land newly cut off from access") == """
      piece at  area  made up of
           3,3     1  1 of plot 30
      """
  })
}

test "the map takes its access from the roads" with scenarios {
  with_valley(() => {
    map = "map heights {valley} --present 12 --level 15"
    expect run_command("{map} --access 5,2").stdout.lines()[2] == "X ~ X ~ # X"
    expect run_command("{map} --access 5,2 --access 3,3").stdout.lines()[2] == "X ~ . ~ # X"
    expect run_command("{map} --access 2,2") == refused("--access 2,2 is already under water")
  })
}

test "an old island is in no piece of newly cut off land" with scenarios {
  with_valley(() => {
    run = run_command("report heights plots {valley} --present 15 --level 16")
    expect table_rows(run, "Area of each plot").last() == "all 42 11 31 0 0 1"
    expect section(run, "Dry land newly cut off from access") == "none"
  })
}

test "a hill keeps its access along a dam, straight or slanting" with scenarios {
  with_valley(() => {
    write_basin_with_hill()
    for dams in ["1,5:5,5", "1,1:5,5", "1,9:5,5", "1,1:2,2 --dam 3,3:5,5"] {
      run = run_command("report heights plots --dam {dams} --start 7,2 --level 5")
      expect section(run, "Dry land newly cut off from access") == "none"
    }

    map = run_command("map heights --dam 1,1:5,5 --start 7,2 --level 5")
    expect map.exit_code == 0
    expect map.stdout.cut_text("\n\n").0 == """
      # . . . . . . . .
      . # + + + + + + .
      . + # + + + + + .
      . + + # + + + + .
      . + + + # . + + .
      . + + + . . + + .
      . + + + + + + + .
      . . . . . . . . .
      """
  })
}

test "a slanting dam and the hill that it leads to are one piece of cut off land" with scenarios {
  with_valley(() => {
    write_basin_with_hill()
    run = run_command("report heights plots --dam 3,3:5,5 --start 7,2 --level 2")
    expect table_rows(run, "Area of each plot")
      == ["1 32 16 16 16 2 0", "2 40 20 20 20 4 0", "all 72 36 36 36 6 0"]
    expect table_rows(run, "Dry land newly cut off from access")
      == ["3,3 6 2 of plot 1, 4 of plot 2"]
  })
}

test "a hill that only touches a dam at a corner is cut off" with scenarios {
  with_valley(() => {
    write_basin_with_hill()
    run = run_command("report heights plots --dam 1,1:4,4 --start 7,2 --level 5")
    expect table_rows(run, "Dry land newly cut off from access") == ["5,5 4 4 of plot 2"]
  })
}
