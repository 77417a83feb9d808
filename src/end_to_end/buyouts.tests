// Which plots a schedule buys out, what land that pays for, and when it's topped up.
import server/scenarios { CommandResult }
import ./fixtures { example_terms, schedule_with, with_example, write_register }
import ./output { plot_heading }

test "a plot with too small a remainder is bought out" with scenarios {
  with_example(() => {
    terms = "--cell-area 100 --cut-off-percent 50 --min-remainder 1100"
    expect schedule_with("--levels 106 --present 103 {terms}") == CommandResult {
      stdout: """
        {plot_heading}
        106,1,600,100,900,yes,4000.00
        106,2,400,100,1200,no,1800.00
        106,3,300,0,1200,no,375.00
        106,4,200,0,1000,yes,3600.00

        """,
    }
  })
}

test "land that's already cut off earns nothing until it floods or is bought" with scenarios {
  with_example(() => {
    terms = "--cut-off-percent 40 --min-remainder 11"
    expect schedule_with("--levels 106,108 --present 105 {terms} --access 1,7") == CommandResult {
      stdout: """
        {plot_heading}
        106,2,2,0,12,no,8.00
        106,3,3,0,12,no,3.75
        108,1,1,0,8,yes,25.00
        108,2,5,0,10,yes,60.00
        108,3,6,0,9,yes,18.75
        108,4,1,0,9,yes,30.00

        """,
    }
  })
}

test "a buyout pays for a plot's land on an old island" with scenarios {
  with_example(() => {
    expect schedule_with("--levels 106 --present 104 --cell-area 100 --min-remainder 1000")
      == CommandResult {
        stdout: """
          {plot_heading}
          106,1,400,0,900,yes,3500.00
          106,2,200,0,1200,no,800.00
          106,3,300,0,1200,no,375.00
          106,4,100,0,1000,no,300.00

          """,
      }
  })
}

test "land that no road reaches isn't remainder, and is only paid for in a buyout" with scenarios {
  terms = "--cell-area 100 --min-remainder 1 --fencing 150"
  with_example(() => {
    expect schedule_with("--levels 106 --present 104 --access 4,4 {terms}") == CommandResult {
      stdout: """
        {plot_heading}
        106,1,400,0,100,no,1150.00
        106,2,200,0,100,no,950.00
        106,3,300,0,0,yes,1875.00
        106,4,100,0,0,yes,3300.00

        """,
    }
  })
}

test "a buyout pays what the plot would get without one, if that's more" with scenarios {
  terms = "--present 103 --cell-area 100 --min-remainder 1000 --fencing 3500"
  with_example(() => {
    expect schedule_with("--levels 104 {terms}").stdout.lines()[1]
      == "104,1,200,100,1300,no,4250.00"
    expect schedule_with("--levels 105 {terms}") == CommandResult {
      stdout: """
        {plot_heading}
        105,1,600,100,900,yes,5250.00
        105,2,200,100,1400,no,4700.00
        105,4,200,0,1000,no,4100.00

        """,
    }
  })
}

test "a buyout is topped up as soon as it's a cent short" with scenarios {
  options = "--levels 110,106,103,104 {example_terms} --min-remainder 1000"
  with_example(() => {
    for (fencing, below, above) in [
      ("2375", "3000.00", "4000.00"),
      ("2375.01", "3000.01", "4000.01"),
      ("3375.01", "4000.01", "5000.01"),
    ] {
      run = schedule_with("{options} --fencing {fencing}")
      expect run.stdout.contains("\n104,1,200,100,1300,no,{below}\n")
      expect run.stdout.contains("\n106,1,600,100,900,yes,{above}\n")
    }
  })
}

test "a schedule can go from a large allowance to a buyout" with scenarios {
  terms = "{example_terms} --min-remainder 1000 --fencing 3500"
  with_example(() => {
    expect schedule_with("--levels 104,105,106 {terms}") == CommandResult {
      stdout: """
        {plot_heading}
        104,1,200,100,1300,no,4125.00
        104,2,200,100,1400,no,4500.00
        104,4,100,0,1100,no,3800.00
        105,1,600,100,900,yes,5125.00
        105,2,200,100,1400,no,4500.00
        105,4,200,0,1000,no,4100.00
        106,1,600,100,900,yes,5125.00
        106,2,400,100,1200,no,5300.00
        106,3,300,0,1200,no,3875.00
        106,4,200,0,1000,no,4100.00

        """,
    }
  })
}

test "the owners of land that earns nothing keep the allowance in a buyout" with scenarios {
  terms = "--present 103 --cell-area 100 --min-remainder 1000 --fencing 100"
  with_example(() => {
    write_register("1,Ames,1,0\n1,Cole,2,0\n2,Brook Farm,1,4\n3,Ames,1,1.25\n4,Cole,1,3\n")
    expect schedule_with("--levels 104,105 {terms} --by owner") == CommandResult {
      stdout: """
        level,owner,amount,made up of
        104,Ames,33.33,33.33 for plot 1
        104,Brook Farm,1300.00,1300.00 for plot 2
        104,Cole,466.67,66.67 for plot 1; 400.00 for plot 4
        105,Ames,33.33,33.33 for plot 1
        105,Brook Farm,1300.00,1300.00 for plot 2
        105,Cole,766.67,66.67 for plot 1; 700.00 for plot 4

        """,
    }
  })
}
