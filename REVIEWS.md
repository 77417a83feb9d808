# Reviews

The owner has since settled cases 1, 2, 6, 7 and 8, and README.md has the rules. It now gives case 3, land under a dam, as a limit.

## 2027-01-08, at fc1dc1c
**No bug found.**

### What was tried
- 23,730 runs of the built program, on 3,955 generated sites, against a model that was written for this review. All four commands and all three schedule tables matched. The sites had bent dams, gaps, roads, ties, heights at both ends of 64 bits, buyouts, allowances and 32 refused falls. The registers had joint owners, mixed line ends, and names holding commas, quotes or what looks like another entry.
- Odd, repeated and largest values of the options, and a buyout that equals a lower level's amount or is a cent less.
- Files that were cut short, doubled, swapped, in UTF-16, behind a link or in a slow pipe. Also `joins` piped into itself, and full or closed output.
- 25 million cells and a million plots: `report` took 18 s, and five fenced levels by owner 25 s and 1.9 GB. These each took under 5 s: 500,000 owners of one plot, one owner of a million plots, a million plots missing from the register, and 100 levels on a million cells.

### For the owner to decide
These all follow the written rules, but could cost someone money. "The example" is `schedule` on the files in example/, with `--dam 3,9:7,9 --start 5,8 --present 103 --cell-area 100`.

1. **A buyout can pay less than a lower level does.** This is the open question in NOTES.md. In the example, with `--cut-off-percent 50 --min-remainder 1000 --fencing 3500`, plot 1 gets 4125.00 from `--levels 104` and 4000.00 from `--levels 106`, with no warning. Asking for both levels is refused. With plot 1's rate at 0, even `--fencing 150` has the whole schedule refused, so one such plot stops all the others from being compared.
2. **A plot on an old island is "bought out" without being bought.** Take a plot of three cells at a rate of 10, all already cut off, of which one floods, with `--fencing 150`. It gets 160.00. Add `--min-remainder 1`, and it's marked `yes` and gets 10.00: the owner loses the allowance, and is paid nothing for the two dry cells. Should a buyout pay for them, or such a plot not be bought out?
3. **Land under the dam counts as land that its owner keeps.** A plot that's wholly under a new dam, and keeps access, isn't in the schedule at all. The dam can also prevent a buyout: in the example, with `--levels 106 --min-remainder 1000`, plot 4 gets 600.00 and isn't bought out, though 300 of its remainder of 1000 is dam. Is the dam's land paid for elsewhere?
4. **An owner's name can be a formula.** `=1+1` is written as it is in the table by owner, so a spreadsheet may run it. That matters if names come from outside the office.
5. **A register that's cut short in its last rate is accepted.** With a last line of `3,Ames,1,1.` for `3,Ames,1,1.25`, the example gives plot 3 300.00 at level 106, and not 375.00. Should the last line need a line end?

One harmless mismatch: NOTES.md says that tabs can't indent or pad a grid's row, but they can in a row that has commas. Its numbers are read correctly.

## 2027-01-08, at 0daf13b
**No bug found.** This second review looked where the one above didn't.

### What was tried
- 30,000 registers and 30,000 grids with stray quotes, line ends, control bytes and odd spaces, and with joint parts near 2^63. None panicked, and no accepted grid had a number moved. The registers' shares and refused lines matched a separate reader, except that a byte order mark at the start of any line is ignored, which is harmless.
- 400 sites of up to 60 by 60, each also transposed, moved below zero and up to 2^63, and with its dams and roads reversed and doubled. No schedule changed.
- Options on both sides of the command, `--dam` split across it, negative lists of levels, odd file names, and a level's total at its limit and a cent over.
- A file replaced during each of 200 runs, a grid file of 4.5 GB, and full or closed standard error.
- Shapes that might be slow: a million plot numbers chosen to upset a hash or a sort, mazes and checkerboards of 4 million cells, grids 3 cells wide or high, and 20,000 dams and roads. Each took under 4 s. Memory grows with levels times affected plots: 30 levels of a million took 20 s and 6 GB.

### For the owner to decide
These follow the written rules too, and each gives exit code 0 with no warning. "The example" is as above, with `--levels 106`, and with `5,Dale,1,2` added to the register. It comes to 4725.00.

6. **A new dam is taken to hold today's lake too, so land behind it can go unpaid.** Move the example's dam downstream, with `--dam 2,11:7,11` in place of the old one. Cells 4,10 and 5,10 are dry today, below the old dam, but count as already flooded. Plot 5 loses three cells and is paid for one: 200.00, and not 600.00. With both dams given, the old one is never topped, and plot 5 gets nothing. Is a raising always on today's dam line? If so, README.md should say it.
7. **A road that's named just inside the new shore cuts off the whole valley.** With `--access 1,3`, on the rim, the example is unchanged. With `--access 2,3`, the next cell in, which floods, all 6900 of dry land is newly cut off, and the total is 21075.00. A road that's named on an old island does the reverse: with `--present 104 --access 4,4 --min-remainder 1`, plots 3 and 4 are marked bought out, and get nothing for the 1200 and 1000 that they keep. Should a level that floods every road be flagged?
8. **A mistyped plot number drops a joint owner.** Add `11,Cole,1,2.50`, meant for plot 1. There's no plot 11, so Ames gets all of plot 1's 1750.00, and Cole none of it. Should a line for a plot that isn't in the grid get a warning?
9. **An invisible character makes a second owner.** If Ames is listed twice for plot 1, once with a no-break space after the name, and Cole once, each with 1 part, the repeat isn't refused. Cole gets 583.33 for the plot, and not 875.00, and the table by owner has two rows that both read as Ames.
10. **Another mark for a gap is taken for a pit.** Put -32768 at 4,7, and leave out `--no-data` and `--present`. `--by level` gives an added storage of 3296000, where the true height gives 9100. Should a height that's so far from the rest get a warning?
11. **Some exported grids are misread.** A heading row of column numbers, `0 1 2 …`, in both grids is taken for land, and adds a cell to each of those plots' remainders. In a tab-separated grid, `1 112` is read as two cells: `joins` prints a grid that's twice as wide, though `report` refuses it for not matching the plots.

Two small gaps in "3 if output was lost": `joins` exits with 0 when its warning of an escape can't be written to standard error, and `--help` exits with 101 on a full disk.
