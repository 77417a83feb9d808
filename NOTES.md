# Notes

## Open questions
None.

## Rules that must always hold
1. Ground floods when, and only when, water has a path to it from the starting cell, through cell edges, over surveyed ground below the level, and not through the dam.
2. The storage at a level is exactly the water that stands over the flooded cells. Nothing is rounded.
3. A level is flagged, and given no volume, exactly when its water covers a cell on the rim or beside an unsurveyed cell.
4. Each plot's flooded and dry cells add up to its total, and no cell is counted for another plot.
5. Land is newly cut off when, and only when, it stays dry, had access before the raising, and has none after it.
6. Raising the water never dries a cell, lowers the storage or gives land access.
7. The dam stands on just the cells of the lines given, and water can't cross those lines.
8. Each hollow is listed once, at the level above which it joins.
9. The pieces of cut off land add up to each plot's newly cut off area, and the map agrees with the report on every cell that's off the dam.
10. Land with a dry walk to a point of access, along a dam at any angle or not, is never called cut off.
11. The number that marks unsurveyed cells never enters a volume.
12. At each level of a schedule, the owners' amounts add up to each plot's amount, and to the level's, to the cent.
13. Each level's areas in a schedule are those that `report` gives, and a level that escapes is never priced.
14. A higher level never lowers a plot's amount, with any allowance, in one run or between runs that differ only in `--levels`.
15. A plot gets the fencing allowance at most once at a level, however many owners it has, and a plot that isn't affected gets nothing.
16. The allowance never changes an area, or which plots are affected or bought out.
17. Without `--fencing`, or with 0, a plot's amount is just its land's price.
18. A bought out plot is paid for all its land that's dry today, and never less than if it weren't bought out.
19. Each warning is given exactly when its condition holds, and changes neither standard output nor the exit code. A refused run gives only its refusal.

## Other rules
- Access is a walk over dry cells, through cell edges, to the rim of the grid. If `--access` names the cells where roads come in, only those count.
- Every dam is a path, and its cells count as dry land of their plots. A walk may also step between any two dam cells that touch at a corner, even cells of different dams. Pieces of cut off land are joined in the same way. No other corner joins land, and none lets water through.
- Every dam that's given stands at the present level too, and "dry today" is worked out with it there.
- The dam is as tall as any level needs. Water can go round its ends, but never over it.
- Ground exactly at the water level is dry and can be walked on, and a pass at that height holds the water back.
- Water has escaped as soon as it covers a cell on the rim, even where a river comes in, or one that shares an edge with an unsurveyed cell. Such a level gets no plot areas either.
- "Newly" means since the level given by `--present`, or without it, since the valley was dry.
- If the starting cell isn't the lake's lowest, storage is listed only above its height, and the deeper part of the lake is listed as a hollow.
- The storage table has no limit on its rows, even for levels that escape. Only `--step` shortens it.
- Heights, levels and plot numbers have to fit in 64 bits. A cell's area has at most 9 decimal places, and figures are printed with as many places as it has.
- Each line of a grid file may end with LF, CR LF or CR. A blank line is refused, unless it's at the end of the file.
- Each comma or tab ends a cell, and an empty cell is refused, so tabs can't be used to indent or pad a row. Tabs and spaces at the end of a row are ignored.
- `--level`, each of `--levels` and `--present` have to be above the starting cell, and `--present` can't be above any of the others. It may equal one.
- The start, the dam's points and the `--access` cells have to be inside the grid. The start can't be on the dam or unsurveyed, and an `--access` cell can't be under water at the present level. One that the raising floods gives no more access.
- For the warning about flooded roads, the only level of a `report` or a `map` is its `--level`, and not the others in the storage table.
- A slanting dam takes the nearest cell in each row or column. A tie goes to the higher number, whichever end is given first.
- Dry land that had no access before the raising is shown as already cut off, and never as newly cut off.
- A hollow is ground, joined through edges, that's lower than the level at which it joins. That includes ground beside the starting cell and below it. Of equal passes, the one that the flood reaches first is named, and of equal bottoms, the first in reading order.
- Among cells that join at the same level, the flood always goes on to the first in reading order that's beside it. Hollows that join at the same level are listed as it reaches their passes, and those behind one pass go above, left, right, below.
- Hollows are listed up to the proposed level. Those that join just as water escapes are flagged and get no figures, and later ones aren't listed.
- Of the cells on the rim or beside an unsurveyed cell that flood first, the lowest is named as the place where water escapes, and of equal ones, the first in reading order.
- A piece of cut off land is named by its first cell in reading order.
- `map` draws the dam's cells as dam, even those that the report counts as cut off.
- `map` draws a level that escapes, so that the leak can be found, and warns that more land may flood.
- The register has to be UTF-8, with just the four columns, in order. A line whose fields are all empty, such as `,,,`, is an empty line.
- Spaces are dropped around a field of the register, inside its quotes too. A tab is part of the field, unless it's outside its quotes. A quote in a field that isn't quoted is refused.
- The register's lines are numbered as in a text editor, counting empty lines and line ends inside quotes. An entry that spans lines is named by its first, and only the first bad entry is named.
- A rate can't have an exponent, or a fifth decimal place even if that's 0. Rates are compared by value, so 0.5 and 0.50 are the same.
- Every line of the register is checked, even for a plot that's unaffected or outside the grid.
- The warning about plots that aren't in the grid counts an entry that spans lines once. It's given even if every level escapes.
- Land that was already cut off is paid for in full once it floods. While it's dry, it isn't part of the remainder, and only a buyout pays for it.
- An affected plot with no remainder counts as bought out whenever `--min-remainder` is above 0, and never when it's 0.
- The fencing allowance counts even for an affected plot that has no remainder to fence.
- `--fencing` can't have an exponent, or a third decimal place even if that's 0. One that's above the limit on amounts is refused even if no plot would get it.
- Warnings come before the output, and the register's before the one about roads. One that can't be written is dropped.
- A joint owner's share can fall by a cent when the plot's amount rises, because of the rule for leftover cents. That's accepted.
- A schedule is accepted or refused alike whichever table `--by` chooses.
- Owners' names are written as they are, even one that a spreadsheet would take for a formula. A schedule's lines end with LF.
