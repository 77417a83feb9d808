// Costly cases that are accepted in silence, as README.md says under "Before you pay anyone".
import server/scenarios { CommandResult, run_command, write_file }
import ../main { with_tool }
import ./fixtures {
  example_lines, example_plots, example_terms, schedule_with, with_example, write_register,
}
import ./output { plot_heading }

// Plot 5 has three cells below the old dam that this one floods, and two are under level 103.
test "a new dam stands at the present level too" with scenarios {
  site = "--dam 2,11:7,11 --start 5,8 --present 103"
  with_example(() => {
    write_register("{example_lines}5,Dale,1,2\n")
    run = run_command("schedule heights plots register {site} --levels 106 --cell-area 100")
    expect run.exit_code == 0 and run.stderr == ""
    expect run.stdout.lines().last() == "106,5,100,0,2100,no,200.00"
    expect run_command("map heights {site} --level 106").stdout.lines()[3..6]
      == [". + ~ X X ~ ~ ~ + ~ # .", ". + ~ ~ ~ ~ ~ ~ ~ ~ # .", ". . + . . + ~ + + + # ."]
  })
}

test "names are written as they are, and land under the dam is kept and not paid for"
    with scenarios {
  stdout = """
    level,owner,amount,made up of
    106,=1+1,2000.00,2000.00 for plot 2
    106,Ames,1250.00,875.00 for plot 1; 375.00 for plot 3
    106,Ames\u{a0},875.00,875.00 for plot 1
    106,Cole,600.00,600.00 for plot 4

    """
  with_example(() => {
    // Plot 6 is two cells of the dam.
    var rows = example_plots.split('\n').map(row => copy row)
    for at in [2, 3] { rows[at] = copy "1 1 1 1 2 2 2 2 6 5 5 5".bytes }
    write_file("plots", rows.join("\n"))
    write_register(
      "1,Ames,1,2.50\n1,Ames\u{a0},1,2.50\n2,=1+1,1,4\n4,Cole,1,3\n6,Frey,1,5\n3,Ames,1,1.25"
    )
    expect schedule_with(
      "--levels 106 --present 103 --cell-area 100 --min-remainder 900 --by owner"
    ) == CommandResult { stdout }
  })
}

test "land under the dam can prevent a buyout" with scenarios {
  with_example(() => {
    // Of plot 4's remainder of 1000, 300 is dam.
    run = schedule_with("--levels 106 {example_terms} --min-remainder 1000")
    expect run.stdout.lines().last() == "106,4,200,0,1000,no,600.00" and run.stderr == ""
  })
}

test "a register that's cut short within its last rate is accepted" with scenarios {
  with_example(() => {
    write_register("4,Cole,1,1.")
    expect schedule_with("--levels 101 --cell-area 100")
      == CommandResult { stdout: "{plot_heading}\n101,4,200,0,1400,no,200.00\n" }
  })
}

test "another mark for a gap is a height, unless --no-data gives it" with scenarios {
  with_tool([("heights", "9 9 9 9\n9 0 -32768 9\n9 9 9 9\n")], () => {
    map = "map heights --dam 1,1 --start 2,2 --level 1"
    expect run_command(map).stdout.lines()[1] == ". + + ."
    expect run_command("{map} --no-data -32768").stdout.lines()[1] == ". ! . ."
  })
}

test "a heading row of numbers is land, and a space between thousands splits a cell"
    with scenarios {
  with_tool([("heights", "0\t1\t2\n5\t1 112\n")], () => {
    expect run_command("joins heights --dam 1,3 --start 1,1").stdout == "  0   1   #\n  5   1 112\n"
  })
}
