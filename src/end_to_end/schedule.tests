// The `schedule` command: its three tables, and then what it refuses.
import server/scenarios { CommandResult, write_file }
import ./fixtures { example_plots, schedule_with, with_example, write_register }
import ./output { plot_heading, refused, refused_as_too_large, stray_warning }

test "a schedule lists its levels rising, each measured from the present level" with scenarios {
  with_example(() => {
    expect schedule_with("--levels 106,104 --present 103 --cell-area 100 --cut-off-percent 50")
      == CommandResult {
        stdout: """
          {plot_heading}
          104,1,200,100,1300,no,625.00
          104,2,200,100,1400,no,1000.00
          104,4,100,0,1100,no,300.00
          106,1,600,100,900,no,1625.00
          106,2,400,100,1200,no,1800.00
          106,3,300,0,1200,no,375.00
          106,4,200,0,1000,no,600.00

          """,
      }
  })
}

test "amounts are rounded to the cent, and an unaffected plot needn't be registered"
    with scenarios {
  with_example(() => {
    write_register("1,Ames,1,0.001\n2,Brook Farm,1,0.004\n4,Cole,1,0.0004\n")
    expect schedule_with("--levels 101,103 --cell-area 6.25") == CommandResult {
      stdout: """
        {plot_heading}
        101,4,12.50,0.00,87.50,no,0.01
        103,1,25.00,0.00,100.00,no,0.03
        103,2,25.00,0.00,106.25,no,0.10
        103,4,25.00,0.00,75.00,no,0.01

        """,
    }
  })
}

test "each owner's shares are added up, in byte order of name" with scenarios {
  with_example(() => {
    lines = [
      "\u{feff}plot,owner,parts,rate",
      "4,Cole,1,0.5",
      `4,"Hill, A.",1,0.50`,
      "4,Ames,1,0.5",
      "1, Ames ,1,0.0001",
      "1,de Wit,2,0.0001",
      `2,"The ""Mill"" Trust",1,4`,
      "3,Ames,1,0",
      "",
      "99,Zeller,1,7",
    ]
    write_file("register", lines.join("\r\n") + "\r\n")
    stdout = """
      level,owner,amount,made up of
      106,Ames,33.35,0.02 for plot 1; 0.00 for plot 3; 33.33 for plot 4
      106,Cole,33.34,33.34 for plot 4
      106,"Hill, A.",33.33,33.33 for plot 4
      106,"The ""Mill"" Trust",2000.00,2000.00 for plot 2
      106,de Wit,0.05,0.05 for plot 1
      110,ESCAPES,,

      """
    expect schedule_with("--levels 106,110 --present 103 --cell-area 100 --by owner")
      == CommandResult { exit_code: 1, stdout, stderr: stray_warning("1 line", 10, 99) }
  })
}

test "each level has a row of totals, even if nothing is affected" with scenarios {
  stdout = """
    level,added storage,plots,bought out,newly flooded,newly cut off,amount
    103,0,0,0,0,0,0.00
    106,7200,4,1,1500,200,6775.00
    109,17500,4,3,2800,0,12275.00
    110,ESCAPES,,,,,

    """
  with_example(() => {
    terms = "--cell-area 100 --cut-off-percent 50 --min-remainder 1000"
    expect schedule_with("--levels 110,103,106,109 --present 103 {terms} --by level")
      == CommandResult { exit_code: 1, stdout }
  })
}

test "a level that escapes affects no plot, even if the present level escapes too" with scenarios {
  with_example(() => {
    write_register("")
    expect schedule_with("--levels 110,111 --present {each(103, 110)}") == CommandResult {
      exit_code: 1,
      stdout: "{plot_heading}\n110,ESCAPES,,,,,\n111,ESCAPES,,,,,\n",
    }
  })
}

test "every affected plot that the register lacks is named" with scenarios {
  with_example(() => {
    options = "--levels 104,106 --present 103 --cell-area 100"
    missing = "affected plots are missing from the register"
    write_file("plots", example_plots.replace("3", "317"))
    write_register("1,Ames,1,2.50\n2,Brook Farm,1,4\n4,Cole,1,3\n")
    expect schedule_with(options) == refused("{missing}: 317")
    write_register("2,Brook Farm,1,4\n")
    expect schedule_with(options) == refused("{missing}: 1, 4, 317")
  })
}

test "a bad line of the register is named" with scenarios {
  with_example(() => {
    write_register("1,Ames,1,2.50\n2,Brook Farm,1,4\n1,Cole,1,2.55\n3,Ames,1,1.25\n4,Cole,1,3\n")
    expect schedule_with("--levels 106 --present 103 --cell-area 100")
      == refused("register: line 4: plot 1 already has a different rate, 2.5000")
  })
}

test "a schedule's levels and terms are checked" with scenarios {
  with_example(() => {
    expect schedule_with("--levels 104,106,+104") == refused("--levels has 104 twice")
    expect schedule_with("--levels 104,106,104 --present 103") == refused("--levels has 104 twice")
    expect schedule_with("--levels 104,100 --present 100") == refused(
      "--levels 100 doesn't cover the starting cell, whose height is 100. "
        + "If the heights show the lake's surface, --present should be one higher"
    )
    expect schedule_with("--levels 104,100")
      == refused("--levels 100 doesn't cover the starting cell, whose height is 100")
    expect schedule_with("--levels 106,102 --present 103")
      == refused("--present 103 is above --levels 102")
    expect schedule_with("--levels 110 --present 103 --access 5,7")
      == refused("--access 5,7 is already under water")
    for levels in ["104,", "104.5", "104:106"] {
      expect schedule_with("--levels {levels}")
        == refused("--levels must be whole numbers with commas between them (see --help)")
    }

    for option in [
      "--cut-off-percent 101",
      "--cut-off-percent -1",
      "--cut-off-percent 2.5",
      "--by parish",
      "--min-remainder -1",
      "--min-remainder 1.0000000001",
    ] {
      run = schedule_with("--levels 104 {option}")
      expect run.exit_code == 2 and run.stdout == "" and run.stderr.contains(option.cut(' ').0)
    }
  })
}

test "a plot's amount or a level's total that's too large is refused" with scenarios {
  with_example(() => {
    // At 101 only plot 4 is affected, and at 102 plot 2 is as well.
    write_register("2,Ames,1,1\n4,Cole,1,922337203685477.5807\n")
    expect schedule_with("--levels 101 --cell-area 50").stdout.ends_with(",92233720368547758.07\n")
    expect schedule_with("--levels 101 --cell-area 51") == refused_as_too_large(101)
    expect schedule_with("--levels 101,102 --cell-area 50") == refused_as_too_large(102)
  })
}
