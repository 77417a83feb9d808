// The fencing allowance. How it tops up a buyout is in buyouts.tests.
import server/scenarios { CommandResult, run_command, write_file }
import ./fixtures {
  example_plots, example_terms, schedule_with, valley, with_example, with_valley, write_register,
}
import ./output { plot_heading, refused, refused_as_too_large }

test "each affected plot gets the fencing allowance, unless its buyout is more" with scenarios {
  (minimum, first_plot) = each(("", "no,1775.00"), (" --min-remainder 1000", "yes,4000.00"))
  with_example(() => {
    expect schedule_with("--levels 104,106 {example_terms} --fencing 150{minimum}")
      == CommandResult {
        stdout: """
          {plot_heading}
          104,1,200,100,1300,no,775.00
          104,2,200,100,1400,no,1150.00
          104,4,100,0,1100,no,450.00
          106,1,600,100,900,{first_plot}
          106,2,400,100,1200,no,1950.00
          106,3,300,0,1200,no,525.00
          106,4,200,0,1000,no,750.00

          """,
      }
  })
}

test "a plot gets the allowance even if its land earns nothing, or is only cut off" with scenarios {
  with_example(() => {
    var rows = example_plots.split('\n').map(row => copy row)
    rows[3] = copy "1 1 1 6 2 2 2 2 2 5 5 5".bytes
    write_file("plots", rows.join("\n"))
    write_register("1,Ames,1,2.50\n2,Brook Farm,1,4\n3,Ames,1,1.25\n4,Cole,1,0\n6,Frey,1,5\n")
    terms = "--present 103 --cell-area 100 --cut-off-percent 0 --fencing 75.25"
    expect schedule_with("--levels 104 {terms}") == CommandResult {
      stdout: """
        {plot_heading}
        104,1,200,0,1300,no,575.25
        104,2,200,100,1400,no,875.25
        104,4,100,0,1100,no,75.25
        104,6,0,100,0,no,75.25

        """,
    }
  })
}

test "joint owners share the land's price and one allowance as one sum" with scenarios {
  with_example(() => {
    write_register(
      "1,Dunn,1,2.50\n1,Cole,1,2.50\n1,Ames,1,2.50\n"
        + "2,Brook Farm,1,4\n3,Ames,1,1.25\n4,Cole,1,3\n5,Eyre,1,2\n"
    )
    expect schedule_with("--levels 104 {example_terms} --fencing 100 --by owner") == CommandResult {
      stdout: """
        level,owner,amount,made up of
        104,Ames,241.66,241.66 for plot 1
        104,Brook Farm,1100.00,1100.00 for plot 2
        104,Cole,641.67,241.67 for plot 1; 400.00 for plot 4
        104,Dunn,241.67,241.67 for plot 1

        """,
    }
  })
}

test "a level's total counts the allowances" with scenarios {
  stdout = """
    level,added storage,plots,bought out,newly flooded,newly cut off,amount
    103,0,0,0,0,0,0.00
    104,1800,3,0,500,200,2548.50
    106,7200,4,0,1500,200,5123.00
    110,ESCAPES,,,,,

    """
  with_example(() => {
    terms = "--present 103 --cell-area 100 --fencing 99.5"
    expect schedule_with("--levels 103,104,106,110 {terms} --by level")
      == CommandResult { exit_code: 1, stdout }
  })
}

test "an allowance of 0 is the same as none" with scenarios {
  fencing = each("", " --fencing 0", " --fencing 0.00")
  with_example(() => {
    expect schedule_with("--levels 104 --present 103 --cell-area 100{fencing}") == CommandResult {
      stdout: """
        {plot_heading}
        104,1,200,100,1300,no,750.00
        104,2,200,100,1400,no,1200.00
        104,4,100,0,1100,no,300.00

        """,
    }
  })
}

test "an allowance that isn't a plain sum of money is refused" with scenarios {
  form = "0 or more, with at most two decimal places, and no larger than 92233720368547758.07"
  with_example(() => {
    for amount in [
      "150.005", "150.000", "-0.01", "1e2", "1E2", "1,500", "$5", "", "92233720368547758.08",
    ] {
      expect schedule_with("--levels 104 --fencing={amount}")
        == refused("--fencing must be {form} (see --help)")
    }
  })
}

test "allowances that make a level's total too large are refused" with scenarios {
  with_example(() => {
    expect schedule_with("--levels 104 --present 103 --cell-area 100 --fencing 40000000000000000")
      == refused_as_too_large(104)
  })
}

test "only a schedule takes an allowance" with scenarios {
  with_valley(() => {
    for command in ["report heights plots --level 15", "map heights --level 15", "joins heights"] {
      run = run_command("{command} {valley} --fencing 150")
      expect run.exit_code == 2 and run.stdout == "" and run.stderr.contains("--fencing")
    }
  })
}
