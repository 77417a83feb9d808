#!/bin/sh
# Runs four million cells through the built program. The ground is a square funnel that rises by 1
# with each ring, so level L floods (2L - 1)^2 cells, and stores L(2L - 1)(2L + 1) / 3.
set -eu

awk 'BEGIN {
  for (row = -1000; row <= 1000; row++) {
    down = row < 0 ? -row : row
    for (column = -1000; column <= 1000; column++) {
      across = column < 0 ? -column : column
      printf("%d ", (down > across ? down : across)) > "heights"
      printf("%d ", (column < 0 ? 1 : 2)) > "plots"
    }
    print "" > "heights"
    print "" > "plots"
  }
}'

run() { "$PROGRAM" "$@" --dam 1,1:1,2001 --start 1001,1001 > out; }

expect_line() {
  tr -s ' ' < out | sed 's/^ //' | grep -qxF -- "$1" || { echo "no line reads '$1'"; exit 1; }
}

run report heights plots --present 500 --level 1000
expect_line '500 998001 166666500 present'
expect_line '1000 3996001 1333333000 proposed'
expect_line '1 2001000 1997001 3999 1498500 0 0'
expect_line 'all 4004001 3996001 8000 2998000 0 0'

code=0
run report heights plots --level 1001 || code=$?
test "$code" = 1
expect_line '1001 - - ESCAPES, proposed'

# In a funnel, each cell joins at its own height. The first row is the dam.
run joins heights
test "$(sed 1d out | tr -d ' ' | cksum)" = "$(sed 1d heights | tr -d ' ' | cksum)"

run map heights --present 500 --level 1000
test "$(head -n 2001 out | tr -cd + | wc -c)" -eq 2998000
