# floodledger
floodledger is a command for an accounts office that has to compensate landowners when a reservoir is raised. You give it a grid of surveyed heights, a grid of plot numbers and the line of the dam. It works out how much water each level stores, how much of each plot floods, and which dry land is cut off from access. With a register of owners, it also prices that land, so that you can compare levels and make offers.

**A new dam line leaves some land unpaid.** The input can't say where today's dam is, so every dam that you give stands at today's water level too. With a new dam line, ground behind it that today's level could reach counts as already flooded, even if it's dry today, and ground under it isn't counted as lost. No warning is given, so settle for that land separately. [Before you pay anyone](#before-you-pay-anyone) lists the other things to check.

## Running it
Run the commands on this page from the top of the project. First build the program:

```
$ stet build -o tmp/floodledger
```

The folder example/ holds a small valley of 8 rows and 12 columns, with five plots. A cell is named as `ROW,COLUMN`, from `1,1` at the top left. The dam runs from 3,9 to 7,9, cell 5,8 is in the lake, and each cell has an area of 100.

### Finding the affected land
`report` does the main job. Here it raises the lake from level 103 to level 106:

```
$ tmp/floodledger report example/heights.txt example/plots.txt \
    --dam 3,9:7,9 --start 5,8 --present 103 --level 106 --cell-area 100
Present level: 103
Proposed level: 106
Area of one cell: 100
Above level 109, water escapes the surveyed grid at 4,1.

Storage by level
level  area  volume
  101   200     200
  102   500     700
  103  1200    1900  present
  104  1700    3700
  105  2200    5900
  106  2700    9100  proposed

Hollows, in the order they join
above level  pass  bottom  area  volume
        103   3,4     3,5   100     100
        105   6,3     7,4   200     500

Area of each plot
plot  total  flooded   dry  newly flooded  newly cut off  already cut off
   1   2000     1000  1000            600            100                0
   2   2100      800  1300            400            100                0
   3   1500      300  1200            300              0                0
   4   1600      600  1000            200              0                0
   5   2400        0  2400              0              0                0
 all   9600     2700  6900           1500            200                0

Dry land newly cut off from access
piece at  area  made up of
     4,4   200  100 of plot 1, 100 of plot 2
```

A plot's `flooded` and `dry` add up to its `total`. `newly flooded` is part of `flooded`, and both kinds of cut off land are parts of `dry`. A hollow is low ground that stays dry until water tops the pass that leads to it, and then takes its listed volume all at once. Water escapes when it reaches the edge of what was surveyed, so that its volume can't be known.

### Pricing it
`schedule` prices several candidate levels, each measured from the present level, and prints CSV. Here cut off land is paid at half of its rate:

```
$ tmp/floodledger schedule example/heights.txt example/plots.txt example/register.csv \
    --dam 3,9:7,9 --start 5,8 --present 103 --levels 104,106,110 --cell-area 100 --cut-off-percent 50
level,plot,newly flooded,newly cut off,remainder,bought out,amount
104,1,200,100,1300,no,625.00
104,2,200,100,1400,no,1000.00
104,4,100,0,1100,no,300.00
106,1,600,100,900,no,1625.00
106,2,400,100,1200,no,1800.00
106,3,300,0,1200,no,375.00
106,4,200,0,1000,no,600.00
110,ESCAPES,,,,,
```

### Checking the site
`map` draws a raising, which is the way to check that the dam is where you meant it:

```
$ tmp/floodledger map example/heights.txt --dam 3,9:7,9 --start 5,8 --present 103 --level 106
. . . . . . . . . . . .
. . + + + . . . . . . .
. + ~ + + + + . # . . .
. + ~ X X ~ ~ ~ # . . .
. + ~ ~ ~ ~ ~ ~ # . . .
. . + . . + ~ + # . . .
. . + + . . . . # . . .
. . . . . . . . . . . .

~ already flooded   + newly flooded   ! water escapes   # dam
o already cut off   X newly cut off   . other dry land
```

`joins` prints the level above which each cell floods. `#` is the dam, `?` is an unsurveyed cell, and `-` is land that they shut off. The last two lines go to standard error, and are left out if the dam encloses the water.

```
$ tmp/floodledger joins example/heights.txt --dam 3,9:7,9 --start 5,8
112 112 111 111 110 110 111 112 112 111 110 110
111 106 104 104 105 107 109 110 110 110 110 110
110 104 102 103 103 103 105 107   # 110 110 110
109 103 102 108 107 102 101 102   # 110 110 110
109 104 102 102 101 101 100 100   # 110 110 110
110 107 105 107 107 104 102 103   # 110 110 110
111 108 105 105 108 108 107 108   # 110 110 110
112 111 110 110 110 111 111 112 111 110 110 110
Above level 109, water escapes the surveyed grid at 4,1.
Higher levels only count paths inside the grid.
```

## Before you pay anyone
The program finishes normally in each of these cases, and gives no warning unless one is mentioned.

**Check the dam and the roads.**
- **A new dam line leaves land unpaid,** as the top of this page says. In the example, moving the dam to `--dam 2,11:7,11` takes 300 of plot 5's dry land at level 106, and only 100 counts as newly flooded.
- **Land under a dam can prevent a buyout.** A plot can be bought out when its remainder, the dry land that keeps access, is too small. Land under a dam counts as remainder if it keeps access. In the example, 300 of plot 4's remainder of 1000 at level 106 is dam.
- **A flooded road can multiply the bill.** If a level floods every `--access` cell, all dry land counts as cut off, and you get a warning. Name a cell that's above every level, such as where the road meets the rim of the grid.

**Check the grids.**
- **A gap's mark other than -9999 is taken for a height,** unless `--no-data` gives it.
- **A heading row of numbers is taken for land.** Remove any row of column numbers.
- **A space between thousands can split a cell,** so that `1 112` is read as two cells.
- **Heights that show the lake's surface need a `--present` that's one higher than that surface.** Joined shore at the surface's height then counts as already flooded, and volumes leave out the water beneath the surface.

**Check the register.**
- **A mistyped plot number drops an owner.** You get a warning if that plot is nowhere in the grid, but a slip onto a plot that is in the grid isn't caught.
- **A register that's cut short within its last rate can be accepted.** A last rate of `1.25` that has lost its 5 is read as 1.20.
- **An invisible character, such as a no-break space, makes a second owner.** Two names can then look alike, and each gets a share.
- **An owner's name is written as it is, even if a spreadsheet would run it as a formula.** Look for names such as `=1+1` before you open the table by owner.

NOTES.md has the finer rules, such as how ties are settled.

## Grids and options
The heights and the plot numbers are two text files of the same shape. Each line is a row of whole numbers, separated by spaces, tabs or commas, with no headings and no empty cells.

Every command takes the first three options below. `report` takes them all, and `map` takes all but the last two.

| Option | Meaning |
|-|-|
| `--dam 3,9:7,9` | The dam runs between these cells. Add points for bends, and repeat the option for another dam. Water can go round a dam but never over it, and people can walk along it. |
| `--start 5,8` | The flood starts from this cell of the reservoir. Choose its lowest, since the storage table begins above this cell's height. |
| `--no-data 32767` | This whole number marks an unsurveyed cell in place of -9999, which is then an ordinary height. |
| `--level 106` | This is the proposed water level. Only ground below it can flood. |
| `--present 103` | This is the water level today, from which "newly" is measured. Without it, the valley is dry today. |
| `--access 1,7` | A road comes in at this cell. Repeat the option for more roads. Without it, the whole rim of the grid gives access. |
| `--cell-area 100` | This is the area of one cell, which is 1 by default. With square metres here and heights in metres, volumes are in cubic metres. |
| `--step 5` | The storage is listed only at multiples of this, and at the present and proposed levels. |

Only `--dam` and `--access` can be repeated. Any other option is refused if it's given twice, even with the same value.

Land has access if it can be reached from a point of access over dry cells, through their edges or between dam cells that touch at a corner.

The heights are taken to show the lake's bed, so a `--present` at the starting cell's height is refused.

A height of -9999 marks an unsurveyed cell, unless the cell is on the dam. It never floods, no water passes through it, and it can't be the start. Otherwise it's ordinary dry land: it counts for its plot, and can be walked on or cut off. It doesn't make the cells beside it points of access. No plot number has a special meaning.

Water escapes when it covers a cell on the rim of the grid, or one that shares an edge with an unsurveyed cell. Such a level is marked `ESCAPES`, and gets no volume and no plot areas.

## Compensation
`schedule` takes `--dam`, `--start`, `--no-data`, `--present`, `--access` and `--cell-area` as `report` does. It also takes these options:

| Option | Meaning |
|-|-|
| `--levels 104,106` | These are the candidate levels. Give them in any order, and none twice. They're listed rising. |
| `--cut-off-percent 50` | This much of the rate is paid for newly cut off land. It's a whole number from 0 to 100, and is 100 by default. |
| `--min-remainder 1000` | An affected plot is bought out if its remainder is less than this area. It's 0 by default, so none is. |
| `--fencing 99.50` | This is the fencing allowance, a sum of 0 or more with at most two decimal places. By default there's none. |
| `--by owner` | This chooses the table. `plot`, the default, has a row for each affected plot. `owner` has one for each of their owners, with what it's made up of. `level` has the totals, and the storage that's added to the present level's. |

The register is CSV in UTF-8, headed `plot,owner,parts,rate`, with a line for each owner of each plot. Names are compared exactly, once spaces around them are dropped. Owners with `parts` of 1 and 2 hold a third and two thirds. `rate` is the price of one unit of area, with at most four decimal places, and is the same on each of a plot's lines. A bad line, or an owner who's listed twice for a plot, is refused by its line's number.

A plot is affected if it has newly flooded or newly cut off land, and then has to be in the register. Newly flooded land is paid at the rate, and newly cut off land at the percentage of it. The remainder is the plot's dry land that keeps access. A buyout pays the full rate for all of the plot's land that's dry at the present level, even if it's already cut off. Other land earns nothing.

The fencing allowance is added once to each affected plot that isn't bought out, even if its land earns 0.00. Nothing scales it, and it's part of the plot's amount in all three tables.

A bought out plot gets the greater of its buyout and what it would get at that level if it weren't bought out, allowance included. It's marked `yes` either way.

So a buyout can exceed the three areas in its row times the rate, in two ways:
- **It pays for dry land that's already cut off,** which isn't remainder and has no column. `report` lists it. In the example, with `--present 104 --levels 106 --cell-area 100 --min-remainder 1000`, plot 1's row shows 1300 at a rate of 2.50. It gets 3500.00, with 250.00 for its 100 on an old island.
- **It's topped up to what the plot would get without it.** With `--present 103 --levels 105 --cell-area 100 --min-remainder 1000 --fencing 3500`, plot 1's buyout is 4000.00. It gets 5250.00, which is the allowance plus 1750.00 for its newly flooded and newly cut off land.

A plot's amount is rounded once, to the cent, with halves going up. Its owners share the land's price and the allowance as one sum. Each owner's share is rounded down, and the leftover cents go one each to those who lost the largest fractions, with ties going to the earlier line. A level that escapes has one row, marked `ESCAPES`, and affects no plot.

## Warnings and exit codes
Two kinds of input could be meant, but may be costly slips. Their figures stand, and each gets one warning on standard error.
- A register may cover more than the survey. If any of its lines name a plot that's nowhere in the grid, `schedule` says how many do, with the first one's line and plot.
- If a level floods every `--access` cell, `report`, `map` and `schedule` name the lowest such level, of `--level` or `--levels`, that doesn't escape.

A warning changes neither the output nor the exit code. One that can't be written is dropped, and so is the notice of an escape from `joins`.

| Exit code | Meaning |
|-|-|
| 0 | The command finished. |
| 1 | Water escapes at `--level`, or at one of `--levels`. |
| 2 | The input was refused. The run gives only its refusal, with no output and no warning. |
| 3 | The command's results couldn't all be written to standard output. |
| 101 | The text of `--help` couldn't be written, as on a full disk, or a bug stopped the program. |
| 141 | The reader closed the pipe, as `head` does. |

## Limits and speed
Figures beyond these limits are refused:

| Figure | At most |
|-|-|
| `--fencing`, or a plot's amount or a level's total, with their allowances | 92,233,720,368,547,758.07 |
| A rate | 922,337,203,685,477.5807 |
| An owner's parts in a plot | 9,223,372,036,854,775,807 |
| `--cell-area` and `--min-remainder` | 9,223,372,036.854775807, with 9 decimal places |

A report on 25 million cells took 13 to 23 seconds, depending on the terrain, and about 1.5 GB. A schedule of five levels, on 25 million cells and a million plots, took 20 seconds and about 2 GB.

## What's proved, and what's only tested
The program is written in Stet, whose compiler proves claims about the code for every input, where a test only tries some. In short, it's proved which cells flood or are cut off, how much water is stored, and what each plot is owed. Reading your files and printing the tables are only tested. `stet prove --thorough` runs the proofs, and `stet test --thorough --scripts` runs the tests.

The proofs begin once the files and options have been read, and end before anything is printed. They count land and water in cells, and hold for every grid and level. They're about the answers that a command gives. That it gives one for good input is only tested.

**The inputs**
- The dam stands on the cells nearest to the lines that you gave, and on no others. It has no gap at any angle: where a line runs between two cells that share an edge, one of them is on the dam.
- Each command floods your heights, with your dam, starting cell and mark for unsurveyed cells. `report` and `map` use your levels and every `--access` cell, or the whole rim if you give none. `report` also uses your plots and cell area.
- A dam, start, level, road or grid of plots fails its check exactly when it doesn't fit the site, by the rules under "Grids and options" here and in NOTES.md.

**The water**
- A cell floods exactly when a path leads to it from the start, through cell edges, over surveyed ground below the level and off the dam.
- A level escapes exactly when it floods a cell that's on the rim or shares an edge with an unsurveyed cell. Otherwise its area is the number of flooded cells, and its volume is the sum of their depths.
- The number that marks unsurveyed cells never enters a volume: at a level that has a volume, no unsurveyed cell is under the water or beside it.
- The cell that's named for an escape is on the rim or beside an unsurveyed cell, and no such cell floods before it. Of those that flood with it, none is lower.
- A `report` or `map` that finishes gives exit code 1 exactly when the proposed level escapes, and the tables of land are then left out.
- Raising the water never dries a cell or lowers the volume.
- Every hollow that joins below the proposed level, and no later than water starts to escape, is listed once, in order of level, and nothing else is. All of it is dry at its listed level and flooded just above. Its bottom is its lowest cell, and its area and volume are exact, or withheld if water escapes as it joins. Its pass is a cell beside it, at that height, which floods with it.

**The land**
- A cell is newly cut off exactly when it stays dry, had a dry path from a point of access, and no longer has one. Raising the water never gives land access.
- A path goes through cell edges, and through a corner only between two dam cells. Land with a dry path from a point of access is never called cut off, and a dam cell has access if it touches another dam cell that does.
- Every plot has an account, which counts just its own cells, and its flooded and dry cells add up to its total. The `all` row counts the whole grid in the same way.
- Each piece is one whole stretch of newly cut off land, joined as a path is, named by its first cell in reading order, with each plot's exact share. The pieces add up to each plot's `newly cut off`.

**The schedule**
- It has each of your levels, lowest first, worked out from your present level, roads, plots, register and terms. One that finishes gives exit code 1 exactly when a level escapes, and a level is left unpriced exactly when it escapes.
- At any other level, each affected plot is listed once, by number, and no other is. Its newly flooded and newly cut off cells are those of its account in `report`, and its remainder is its dry cells that keep access, including any under the dam. The added storage is the level's volume less the present level's.
- An affected plot is bought out exactly when its remainder is below the minimum. Its amount is the exact price of its newly flooded and newly cut off land, rounded once with halves going up, plus the fencing allowance. If it's bought out, it gets the greater of that and the full price of all its cells that are dry at the present level, so never less than if nothing were bought out.
- The allowance changes no plot's areas, nor which plots are affected or bought out. Between them, a plot's owners get exactly one allowance more than without it, or from nothing to one allowance more if it's bought out.
- A plot's amount is divided so that each owner's share is less than a cent from their exact share. The table by owner adds up to each plot's amount, and to the level's. That it gives each owner their own share is only tested.
- A plot that's paid at one level of a schedule is paid at least as much at each higher one that doesn't escape. That holds with any allowance, and also between runs that differ only in `--levels`. But a joint owner's share of a plot can fall by a cent.

**The warnings**
- A `schedule` that finishes has warned once about the register exactly when it has a plot that's nowhere in the grid. The count is of those plots' owners, and the plot that's found has the earliest line.
- A `report`, `map` or `schedule` that finishes has warned once about roads exactly when you gave `--access`, and one of your levels floods every such cell without escaping. The level that's found is the lowest of those.
- A run that's refused gives neither warning.

**Only tested**
- No proof says who gets a schedule's leftover cents, what order its owners are in, or what the counts and areas in a level's row are.
- No proof says that a schedule is only refused for the reasons that this page and NOTES.md give.
- Reading the files and options is only tested. So are the refusal of a repeated option, the wording of refusals, the rule that a refusal gives no output, and exit codes other than 0 and 1.
- These ties are only tested: which of a hollow's equal passes is named, including that it's on the side that the water comes from, the order of hollows that join at one level, and which of equally low cells is named for an escape.
- All printing is only tested. That includes whether each table is printed with the right figures in its rows, which levels `--step` lists, multiplying areas and volumes by the cell's area, the words and figures of a warning, the register's line numbers, and the notice from `joins`.

On generated terrain, with several roads and with gaps in the survey, every row that the four commands print, and each warning about the register or roads, is compared with a slow model. The built program is compared with formulas on three grids of four million cells, one of them with a quarter of a million hollows and as many islands, and one with 160,000 plots.

Indexes, overflow and the sizes of lists are **checked at run time,** so a bug there would stop the program. The proofs are about runs that don't stop that way. The flood and the search for joined cells are proved to end.
