// The `map` command.
import server/scenarios { CommandResult, run_command, write_file }
import ./fixtures { example, valley, with_example, with_valley }
import ./output { table_rows }

test "the map shows each cell's fate" with scenarios {
  stdout = """
    . . . . . .
    . ~ + ~ . .
    . ~ X ~ # .
    . ~ ~ ~ # .
    . + . . # .
    . + + . . .
    . . . . . .

    ~ already flooded   + newly flooded   ! water escapes   # dam
    o already cut off   X newly cut off   . other dry land

    """
  with_valley(() => {
    expect run_command("map heights {valley} --present 12 --level 15") == CommandResult { stdout }
    expect run_command("map heights {valley} --present 15 --level 16").stdout.lines()[2]
      == ". ~ o ~ # ."
  })
}

test "the map shows an old island as already cut off" with scenarios {
  stdout = """
    . . . . . . . . . . . .
    . . + + + . . . . . . .
    . + ~ ~ ~ ~ + . # . . .
    . ~ ~ o o ~ ~ ~ # . . .
    . + ~ ~ ~ ~ ~ ~ # . . .
    . . + . . + ~ ~ # . . .
    . . + + . . . . # . . .
    . . . . . . . . . . . .

    ~ already flooded   + newly flooded   ! water escapes   # dam
    o already cut off   X newly cut off   . other dry land

    """
  with_example(() => {
    expect run_command("map heights {example} --present 104 --level 106")
      == CommandResult { stdout }
  })
}

test "the map shows where water escapes" with scenarios {
  with_valley(() => {
    run = run_command("map heights {valley} --present 15 --level 19")
    expect run.exit_code == 1
    lines = run.stdout.lines()
    expect lines[2] == ". ~ + ~ # ." and lines[5] == "! ~ ~ . . ."
    expect lines.last() == "Water escapes at level 19, so more land may flood than is shown."
  })
}

test "a dam is drawn as dam even where it's cut off" with scenarios {
  with_valley(() => {
    write_file("heights", "9 9 9 9 9\n" + "9 0 0 0 9\n".repeat(3) + "9 9 9 9 9\n")
    write_file("plots", "1 1 1 1 1\n".repeat(5))
    options = "--dam 3,3 --start 4,2 --level 5"
    run = run_command("report heights plots {options}")
    expect table_rows(run, "Dry land newly cut off from access") == ["3,3 1 1 of plot 1"]
    expect run_command("map heights {options}").stdout.lines()[2] == ". + # + ."
  })
}
