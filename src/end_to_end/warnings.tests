// The warnings about the register's stray lines and about flooded roads.
import server/scenarios { CommandResult, run_command }
import ./fixtures { example, example_lines, schedule_with, with_example, write_register }
import ./output { refused, refused_as_too_large, road_warning, stray_warning }

test "lines for plots that aren't in the grid are accepted, with one warning" with scenarios {
  stdout = """
    level,owner,amount,made up of
    106,Ames,2125.00,1750.00 for plot 1; 375.00 for plot 3
    106,Brook Farm,2000.00,2000.00 for plot 2
    106,Cole,600.00,600.00 for plot 4

    """
  options = "--levels 106 --present 103 --cell-area 100 --by owner"
  with_example(() => {
    write_register("{example_lines}11,Cole,1,2.50\n")
    expect schedule_with(options)
      == CommandResult { stdout, stderr: stray_warning("1 line", 6, 11) }
    write_register("{example_lines}11,Cole,1,2.50\n12,Dale,1,2\n")
    expect schedule_with(options)
      == CommandResult { stdout, stderr: stray_warning("2 lines", 6, 11) }
  })
}

test "the warning counts each owner of such a plot, and numbers lines as a refusal does"
    with scenarios {
  above = "\n5,\"Dale\r\nand Son\",1,2\r,,,\n"
  below = "{example_lines}-3,Eyre,1,1\n70,Frey,1,1\n"
  with_example(() => {
    write_register("{above}70,\"Cole\nand Son\",1,1\n{below}")
    expect schedule_with("--levels {each(106, 110)}").stderr == stray_warning("3 lines", 6, 70)
    write_register("{above}70,\"Cole\nand Son\",1\n{below}")
    expect schedule_with("--levels 106") == refused("register: line 6: it has 3 fields, not 4")
  })
}

test "a refused schedule gives no warning about the register" with scenarios {
  with_example(() => {
    write_register("11,Ames,1,2.50\n2,Brook Farm,1,4\n3,Ames,1,1.25\n4,Cole,1,3\n")
    expect schedule_with("--levels 106")
      == refused("affected plots are missing from the register: 1")
    expect schedule_with("--levels 101,101") == refused("--levels has 101 twice")
  })
}

test "a schedule warns of the lowest level that floods every road" with scenarios {
  stdout = """
    level,added storage,plots,bought out,newly flooded,newly cut off,amount
    104,1800,3,0,500,200,2250.00
    106,7200,5,0,1500,6900,21075.00

    """
  options = "--present 103 --cell-area 100 --by level"
  with_example(() => {
    write_register("{example_lines}5,Dale,1,2\n")
    expect schedule_with("--levels 104,106 --access 2,3 {options}")
      == CommandResult { stdout, stderr: road_warning(106) }
    expect schedule_with("--levels 110,107,104,105 --access 2,3 {options}").stderr
      == road_warning(105)
    on_the_rim = schedule_with("--levels 106 --access 1,3 {options}")
    expect on_the_rim.stdout.ends_with(",4725.00\n") and on_the_rim.stderr == ""
  })
}

test "a report and a map warn of a level that floods every road" with scenarios {
  stdout = """
    X X X X X X X X X X X X
    X X + + + X X X X X X X
    X + ~ + + + + X # X X X
    X + ~ X X ~ ~ ~ # X X X
    X + ~ ~ ~ ~ ~ ~ # X X X
    X X + X X + ~ + # X X X
    X X + + X X X X # X X X
    X X X X X X X X X X X X

    ~ already flooded   + newly flooded   ! water escapes   # dam
    o already cut off   X newly cut off   . other dry land

    """
  options = "{example} --present 103 --level 106 --access 2,3 --access 2,4"
  with_example(() => {
    expect run_command("map heights {options}")
      == CommandResult { stdout, stderr: road_warning(106) }
    report = run_command("report heights plots {options}")
    expect report.exit_code == 0 and report.stderr == road_warning(106)
  })
}

test "there's no warning while a road stays dry, or for a level that escapes" with scenarios {
  command = each(
    "report heights plots --level",
    "map heights --level",
    "schedule heights plots register --levels",
  )
  with_example(() => {
    for (options, exit_code) in [
      ("104 --access 2,3", 0),
      ("106 --access 2,3 --access 1,3", 0),
      ("110 --access 2,3", 1),
      ("200", 1),
    ] {
      run = run_command("{command} {options} {example} --present 103")
      expect run.exit_code == exit_code and run.stderr == ""
    }
  })
}

test "a schedule can give both warnings, but neither if it's refused" with scenarios {
  options = "--levels 106 --present 103 --access 2,3 --by {each("plot", "owner", "level")}"
  with_example(() => {
    write_register("{example_lines}5,Dale,1,2\n11,Cole,1,2.50\n")
    expect schedule_with(options).stderr == stray_warning("1 line", 7, 11) + road_warning(106)
    expect schedule_with("{options} --fencing 40000000000000000") == refused_as_too_large(106)
    write_register("{example_lines}11,Cole,1,2.50\n")
    expect schedule_with(options) == refused("affected plots are missing from the register: 5")
  })
}
