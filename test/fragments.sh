#!/bin/sh
# Runs four million cells with a quarter of a million hollows, and as many islands, through the built
# program. It would take hours if each of them cost a pass over the grid.
set -eu

# A plain at height 1 has a wall round it. Each square of 4 by 4 cells has one pit and one knoll.
awk 'BEGIN {
  for (row = 0; row <= 2001; row++) {
    for (column = 0; column <= 2001; column++) {
      height = 1
      if (row % 4 == 1 && column % 4 == 1) height = -2
      if (row % 4 == 3 && column % 4 == 3) height = 5
      if (row % 2001 == 0 || column % 2001 == 0) height = 9
      printf("%d ", height) > "heights"
      printf("%d ", (column <= 1000 ? 1 : 2)) > "plots"
    }
    print "" > "heights"
    print "" > "plots"
  }
}'

"$PROGRAM" report heights plots --dam 1,1:1,2002 --start 3,3 --level 2 > report
tr -s ' ' < report | sed 's/^ //' > out

expect_lines() {
  found=$(grep -cxE -- "$2" out) || true
  test "$found" = "$1" || { echo "expected $1 lines like '$2', but found $found"; exit 1; }
}

expect_lines 1 '2 3750000 4500000 proposed'
expect_lines 250000 '1 [0-9]+,[0-9]+ [0-9]+,[0-9]+ 1 3'
expect_lines 125000 '[0-9]+,[0-9]+ 1 1 of plot 1'
expect_lines 125000 '[0-9]+,[0-9]+ 1 1 of plot 2'
expect_lines 1 'all 4008004 3750000 258004 3750000 250000 0'

# The knolls on the diagonal keep their access along a slanting dam.
"$PROGRAM" report heights plots --dam 1,1:2000,2000 --start 3,4 --level 2 > report
tr -s ' ' < report | sed 's/^ //' > out
expect_lines 1 'all 4008004 3748501 259503 3748501 249500 0'

# With every pit unsurveyed, water escapes at each cell beside one, apart from the wall's.
code=0
"$PROGRAM" map heights --dam 1,1:1,2002 --start 3,3 --level 2 --no-data -2 > out || code=$?
test "$code" = 1
test "$(head -n 2002 out | tr -cd '!' | wc -c)" -eq 999000
