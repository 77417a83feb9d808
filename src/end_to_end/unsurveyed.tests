// Gaps in the survey, and the mark that stands for them.
import server/scenarios { CommandResult, run_command, write_file }
import ./fixtures { with_valley }
import ./output { escape_warning, refused, section, table_rows }

// A gorge runs east along row 3, to a dam in column 6.
fn write_gorge(middle_row: Str, top_left: Int = 9) {
  write_file(
    "heights",
    "{top_left} 9 9 9 9 9 9\n9 7 6 4 3 2 1\n{middle_row}\n9 8 6 4 2 2 1\n9 9 9 9 9 9 9\n",
  )
  write_file("plots", "1 1 1 1 2 2 2\n".repeat(5))
}

const gorge = "--dam 2,6:4,6 --start 3,5"

test "a level whose water is beside an unsurveyed cell is flagged" with scenarios {
  stdout = """
    Present level: none
    Proposed level: 5
    Area of one cell: 1
    Above level 3, water escapes the surveyed grid at 3,4.

    Storage by level
    level  area  volume
        2     1       1
        3     2       3
        4     -       -  ESCAPES
        5     -       -  ESCAPES, proposed

    Hollows, in the order they join
    none

    No plot areas are given, since water escapes at level 5.

    """
  with_valley(() => {
    write_gorge("9 7 -9999 3 1 1 0")
    expect run_command("report heights plots {gorge} --level 5")
      == CommandResult { exit_code: 1, stdout }
  })
}

test "an unsurveyed cell counts as dry land, and on the dam it causes no escape" with scenarios {
  with_valley(() => {
    write_gorge("9 -9999 5 3 1 -9999 0", top_left: -9999)
    run = run_command("report heights plots {gorge} --present 3 --level 5")
    expect run.exit_code == 0
    expect run.stdout.contains("Above level 5, water escapes the surveyed grid at 3,3.")
    expect table_rows(run, "Storage by level")
      == ["2 1 1", "3 2 3 present", "4 4 7", "5 6 13 proposed"]
    expect section(run, "Hollows, in the order they join") == "none"
    expect table_rows(run, "Area of each plot")
      == ["1 20 3 17 3 0 0", "2 15 3 12 1 0 0", "all 35 6 29 4 0 0"]
    expect section(run, "Dry land newly cut off from access") == "none"
  })
}

test "the map shows an escape beside an unsurveyed cell" with scenarios {
  with_valley(() => {
    (mark, option) = each((-9999, ""), (32767, " --no-data 32767"))
    write_gorge("9 7 {mark} 3 1 1 0")
    run = run_command("map heights {gorge} --present 3 --level 5{option}")
    expect run.exit_code == 1
    expect run.stdout.lines()[1..4] == [". . . + + # .", ". . . ! ~ # .", ". . . + ~ # ."]
  })
}

test "joins marks an unsurveyed cell, unless it's on the dam" with scenarios {
  stdout = """
    9 9 9 9 9 9 9
    9 7 6 4 3 # 9
    9 7 ? 3 1 # 9
    9 8 6 4 2 # 9
    9 9 9 9 9 9 9

    """
  with_valley(() => {
    write_gorge("9 7 -9999 3 1 -9999 0")
    expect run_command("joins heights {gorge}")
      == CommandResult { stdout, stderr: escape_warning(3, "3,4") }
  })
}

test "a start on an unsurveyed cell is refused" with scenarios {
  with_valley(() => {
    write_gorge("9 7 5 3 -9999 -9999 0")
    command = each("report heights plots --level 5", "map heights --level 5", "joins heights")
    expect run_command("{command} {gorge}")
      == refused("--start 3,5 is unsurveyed: -9999 marks a cell with no height")
    expect run_command("{command} --dam 2,6:4,6 --start 3,6")
      == refused("--start 3,6 is on the dam")
  })
}

test "with another mark for gaps, -9999 is an ordinary height" with scenarios {
  with_valley(() => {
    write_gorge("9 7 -9999 3 1 1 0")
    run = run_command("report heights plots {gorge} --level 4 --no-data 32767")
    expect run.exit_code == 0
    expect table_rows(run, "Storage by level").last() == "4 5 10010 proposed"
  })
}

test "the mark for gaps is an ordinary plot number" with scenarios {
  with_valley(() => {
    write_gorge("9 7 5 3 1 1 0")
    write_file("plots", "-9999 -9999 -9999 -9999 77 77 77\n".repeat(5))
    run = run_command("report heights plots {gorge} --level 5{each("", " --no-data 77")}")
    expect table_rows(run, "Area of each plot")
      == ["-9999 20 3 17 3 0 0", "77 15 3 12 3 0 0", "all 35 6 29 6 0 0"]
  })
}
