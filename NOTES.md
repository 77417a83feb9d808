# Notes

## Open questions
None.

## Rules that must always hold
1. Ground floods when, and only when, water has a path to it from the starting cell, through cell edges, over surveyed ground below the level, and not through the dam.
2. The storage at a level is exactly the water that stands over the flooded cells. Nothing is rounded, and the number that marks unsurveyed cells never enters it.
3. A level escapes exactly when its water covers a cell on the rim, even where a river comes in, or one that shares an edge with an unsurveyed cell. Such a level is flagged, and gets no volume, plot areas or price.
4. Each plot's flooded and dry cells add up to its total, and no cell is counted for another plot.
5. Dry land is cut off when, and only when, it has no dry walk to a point of access, even along a dam at any angle. It's newly cut off if it had one before the raising, and otherwise already cut off.
6. Raising the water never dries a cell, lowers the storage or gives land access.
7. The dam stands on just the cells of the lines given, and water can't cross those lines.
8. Each hollow is listed once, at the level above which it joins.
9. The pieces of cut off land add up to each plot's newly cut off area.
10. A map agrees with the report on every cell that's off the dam, and a schedule agrees with it on each level's areas.
11. At each level of a schedule, the owners' amounts add up to each plot's amount, and to the level's, to the cent.
12. A higher level never lowers a plot's amount, with any allowance, in one run or between runs that differ only in `--levels`.
13. A plot that isn't affected gets nothing. One that is gets the fencing allowance at most once at a level, however many owners it has. The allowance never changes an area, or which plots are affected or bought out.
14. A bought out plot is paid for all its land that's dry today, and never less than if it weren't bought out.
15. Each warning is given exactly when its condition holds, and changes neither standard output nor the exit code. A refused run gives only its refusal.

## Other rules
**Grids and options**
- Heights, levels and plot numbers have to fit in 64 bits.
- Each line of a grid file may end with LF, CR LF or CR. A blank line is refused, unless it's at the end of the file.
- In a grid's row that has commas, only a comma ends a cell, and spaces or tabs may indent or pad one. In any other row, spaces separate cells and each tab ends one, so a tab that indents or pads is refused as an empty cell. Tabs and spaces at the end of a row are ignored.
- `--level`, each of `--levels` and `--present` have to be above the starting cell, and `--present` can't be above any of the others. It may equal one.
- The start, the dam's points and the `--access` cells have to be inside the grid. The start can't be on the dam or unsurveyed, and an `--access` cell can't be under water at the present level. One that the raising floods gives no more access.
- A slanting dam takes the nearest cell in each row or column. A tie goes to the higher number, whichever end is given first.

**Water and land**
- Ground exactly at the water level is dry and can be walked on, and a pass at that height holds the water back.
- A dam's cells count as dry land of their plots. A walk may step between any two of them that touch at a corner, even cells of different dams.
- Areas and volumes are printed with as many decimal places as the cell's area has.
- The storage table has no limit on its rows, even for levels that escape. Only `--step` shortens it.
- A hollow is ground, joined through edges, that's lower than the level at which it joins. So if the starting cell isn't the lake's lowest, the deeper part of the lake is listed as a hollow, even where it's beside the start.
- Of a hollow's equal passes, the one that the flood reaches first is named, and of equal bottoms, the first in reading order.
- Among cells that join at the same level, the flood always goes on to the first in reading order that's beside it. Hollows that join at the same level are listed as it reaches their passes, and those behind one pass go above, left, right, below.
- Of equally low cells where water first escapes, the first in reading order is named.
- `map` draws the dam's cells as dam, even those that the report counts as cut off.
- `map` draws a level that escapes, so that the leak can be found, and warns that more land may flood.

**The register**
- A line whose fields are all empty, such as `,,,`, is skipped as an empty line.
- Spaces are dropped around a field, inside its quotes too. A tab is part of the field, unless it's outside its quotes. A quote in a field that isn't quoted is refused.
- Lines are numbered as in a text editor, counting empty lines and line ends inside quotes. An entry that spans lines is named by its first, and only the first bad entry is named.
- Every line is checked, even for a plot that's unaffected or outside the grid.
- A rate can't have an exponent, or a fifth decimal place even if that's 0. Rates are compared by value, so 0.5 and 0.50 are the same.

**The schedule**
- Land that was already cut off is paid for in full once it floods.
- An affected plot with no remainder counts as bought out whenever `--min-remainder` is above 0, and never when it's 0.
- The fencing allowance counts even for an affected plot that has no remainder to fence.
- `--fencing` can't have an exponent, or a third decimal place even if that's 0. One that's above the limit on amounts is refused even if no plot would get it.
- A schedule is accepted or refused alike whichever table `--by` chooses.
- A schedule's lines end with LF.

**Warnings**
- The warning about plots that aren't in the grid counts an entry that spans lines once. It's given even if every level escapes.
- For the warning about flooded roads, the only level of a `report` is its `--level`, and not the others in the storage table.
- Both come before the output, with the register's first.
