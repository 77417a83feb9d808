#!/bin/sh
# Prices 160,000 plots on four million cells with the built program. The ground is a square funnel
# that rises by 1 with each ring, so level L floods (2L - 1)^2 cells, and stores
# L(2L - 1)(2L + 1) / 3. Each plot is 5 cells by 5, and the Crown has two thirds of every one.
set -eu

awk 'BEGIN {
  print "plot,owner,parts,rate" > "register"
  for (row = -1002; row <= 1002; row++) {
    down = row < 0 ? -row : row
    for (column = -1002; column <= 1002; column++) {
      across = column < 0 ? -column : column
      plot = int((row + 1002) / 5) * 1000 + int((column + 1002) / 5)
      printf("%d ", (down > across ? down : across)) > "heights"
      printf("%d ", plot) > "plots"
      if (row % 5 == 0 && column % 5 == 0) {
        printf("%d,Tenant %d,1,3\n%d,Crown,2,3\n", plot, plot, plot) > "register"
      }
    }
    print "" > "heights"
    print "" > "plots"
  }
}'

expect_exit() {
  expected=$1
  shift
  code=0
  "$PROGRAM" schedule heights plots "$@" --dam 1,1:1,2005 --start 1003,1003 > out 2> err || code=$?
  test "$code" = "$expected" || { echo "$*: expected exit $expected, but got $code"; exit 1; }
}

# Level 998 floods 399 by 399 whole plots, and level 999 takes an edge or a corner of 1,600 more.
expect_exit 1 register --levels 998,999,1003 --min-remainder 21 --by level
cat > expected <<END
level,added storage,plots,bought out,newly flooded,newly cut off,amount
998,1325348990,159201,159201,3980025,0,11940075.00
999,1329336999,160801,160797,3988009,0,12059787.00
1003,ESCAPES,,,,,
END
diff expected out

expect_exit 0 register --levels 998 --by owner
grep -q '^998,Crown,7960050.00,50.00 for plot 1001; ' out
test "$(grep -c '^998,Tenant [0-9]*,25.00,25.00 for plot [0-9]*$' out)" = 159201

# Only the four corner plots at level 999 aren't bought out. A buyout is 75.00, so each of the others
# gets its flooded land and the allowance.
expect_exit 0 register --levels 998,999,1001 --min-remainder 21 --fencing 72 --by level
cat > expected <<END
level,added storage,plots,bought out,newly flooded,newly cut off,amount
998,1325348990,159201,159201,3980025,0,23402547.00
999,1329336999,160801,160797,3988009,0,23541699.00
1001,1337337001,160801,160801,4004001,0,23589675.00
END
diff expected out

expect_exit 0 register --levels 998,999,1001 --min-remainder 21 --fencing 72.01
grep -qx '999,0,1,0,24,no,75.01' out
grep -qx '1001,0,9,0,16,yes,99.01' out

# A register for a wider area gives one warning, and the same figures.
test ! -s err
mv out expected
{ cat register; sed '1d; s/^/-1/' register; } > wider
expect_exit 0 wider --levels 998,999,1001 --min-remainder 21 --fencing 72.01
diff expected out
test "$(wc -l < err)" -eq 1
grep -q 'has 321602 lines .* line 321604, for plot -10\.$' err

# However many plots are missing, the refusal names them all.
head -n 1 register > empty
expect_exit 2 empty --levels 998
test ! -s out
test "$(tr -cd , < err | wc -c)" -eq 159200
grep -q ', 399399$' err
