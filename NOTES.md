# Notes

## Open questions
SPEC.md is silent on these, and each can change who is paid. Each is followed by what the program does today.

- **What is access?** A walk over dry cells, through cell edges, to the rim of the grid. If `--access` names the cells where roads come in, only those count.
- **Can the dam be walked on?** Yes. Its cells count as dry land of their plots, so land that stays joined to the dam can keep its access that way.
- **How tall is the dam?** As tall as any level needs. Water can go round its ends, but never over it.
- **Is ground exactly at the water level flooded?** No. It's dry and can be walked on, and a pass at that height holds the water back.
- **When has water escaped?** As soon as it covers a cell on the rim of the grid, even where a river comes in, since the ground beyond wasn't surveyed. Such a level gets no plot areas either.
- **"Newly" since when?** Since the level given by `--present`, or without it, since the valley was dry.

## Rules that must always hold
1. Ground floods when, and only when, water has a path to it from the starting cell, through cell edges, over ground below the level, and not through the dam.
2. The storage at a level is exactly the water that stands over the flooded cells. Nothing is rounded.
3. A level at which water would escape the surveyed grid is flagged, and given no volume.
4. Each plot's flooded and dry cells add up to its total, and no cell is counted for another plot.
5. Land is newly cut off when, and only when, it stays dry, had access before the raising, and has none after it.
6. Raising the water never dries a cell or lowers the storage.

## Other rules
