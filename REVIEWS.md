# Reviews

## 2027-01-08, at fc1dc1c
**No bug found.**

### What was tried
- 23,730 runs of the built program, on 3,955 generated sites, against a model that was written for this review. All four commands and all three schedule tables matched. The sites had bent dams, gaps, roads, ties, heights at both ends of 64 bits, buyouts, allowances and 32 refused falls. The registers had joint owners, mixed line ends, and names holding commas, quotes or what looks like another entry.
- Odd, repeated and largest values of the options, and a buyout that equals a lower level's amount or is a cent less.
- Files that were cut short, doubled, swapped, in UTF-16, behind a link or in a slow pipe. Also `joins` piped into itself, and full or closed output.
- 25 million cells and a million plots: `report` took 18 s, and five fenced levels by owner 25 s and 1.9 GB. These each took under 5 s: 500,000 owners of one plot, one owner of a million plots, a million plots missing from the register, and 100 levels on a million cells.

### For the owner to decide
These all follow the written rules, but could cost someone money. "The example" is `schedule` on the files in example/, with `--dam 3,9:7,9 --start 5,8 --present 103 --cell-area 100`.

1. **A buyout can pay less than a lower level does.** This is the open question in NOTES.md. In the example, with `--cut-off-percent 50 --min-remainder 1000 --fencing 3500`, plot 1 gets 4125.00 from `--levels 104` and 4000.00 from `--levels 106`, with no warning. Asking for both levels is refused. With plot 1's rate at 0, even `--fencing 150` has the whole schedule refused, so one such plot stops all the others from being compared.
2. **A plot on an old island is "bought out" without being bought.** Take a plot of three cells at a rate of 10, all already cut off, of which one floods, with `--fencing 150`. It gets 160.00. Add `--min-remainder 1`, and it's marked `yes` and gets 10.00: the owner loses the allowance, and is paid nothing for the two dry cells. Should a buyout pay for them, or such a plot not be bought out?
3. **Land under the dam counts as land that its owner keeps.** A plot that's wholly under a new dam, and keeps access, isn't in the schedule at all. The dam can also prevent a buyout: in the example, with `--levels 106 --min-remainder 1000`, plot 4 gets 600.00 and isn't bought out, though 300 of its remainder of 1000 is dam. Is the dam's land paid for elsewhere?
4. **An owner's name can be a formula.** `=1+1` is written as it is in the table by owner, so a spreadsheet may run it. That matters if names come from outside the office.
5. **A register that's cut short in its last rate is accepted.** With a last line of `3,Ames,1,1.` for `3,Ames,1,1.25`, the example gives plot 3 300.00 at level 106, and not 375.00. Should the last line need a line end?

One harmless mismatch: NOTES.md says that tabs can't indent or pad a grid's row, but they can in a row that has commas. Its numbers are read correctly.
