// The `joins` command.
import server/scenarios { CommandResult, run_command, write_file }
import ../main { with_tool }
import ./fixtures { valley, valley_heights, with_valley }
import ./output { escape_warning }

test "joins prints each cell's level" with scenarios {
  stdout = """
    19 19 19 19 19 19
    19 11 13 11 19 19
    19 11 17 11  # 19
    19 11 10 10  # 19
    19 14 19 19  # 19
    18 14 14 19 19 19
    19 19 19 19 19 19

    """
  with_valley(() => {
    expect run_command("joins heights {valley}")
      == CommandResult { stdout, stderr: escape_warning(18, "6,1") }
  })
}

test "joins marks land that the dam shuts off" with scenarios {
  with_valley(() => {
    write_file("strip", "-5 3 0 0")
    expect run_command("joins strip --dam 1,3 --start 1,1")
      == CommandResult { stdout: "-5  3  #  -\n", stderr: escape_warning(-5, "1,1") }
  })
}

test "joins flags water that goes round a short dam" with scenarios {
  with_valley(() => {
    write_file("heights", valley_heights.replace("17 11 19 19", "17 11 12 12"))
    run = run_command("joins heights --dam 4,5:5,5 --start 4,4")
    expect run.stderr.contains("Above level 12, water escapes the surveyed grid at 4,6.")
  })
}

test "joins gives no warning if the dam encloses the water" with scenarios {
  with_valley(() => {
    write_file("pond", "0 0 0\n".repeat(3))
    expect run_command("joins pond --dam 1,2:2,3:3,2:2,1 --start 2,2")
      == CommandResult { stdout: "- # -\n# 0 #\n- # -\n" }
  })
}

test "tabs may indent or pad a cell in a row that has commas" with scenarios {
  stdout = """
    12 12 12 12  #  -
    12 -3  7  7  #  -
    12 12 12  #  -  -

    """
  heights = "\t12,12,12,12,12,12\r\n12,\t-3\t,7,2,5,1\r12,12,12,12,12,12\n"
  with_tool([("heights", heights)], () => {
    expect run_command("joins heights --dam 1,5:2,5 --dam 3,4 --start 2,2")
      == CommandResult { stdout, stderr: escape_warning(12, "1,1") }
  })
}
