#!/bin/sh
# Tests the output and exit codes of the built program, $PROGRAM. It runs in an empty folder.
set -eu

# Runs a command, saves what it prints in the files out and err, and checks its exit code.
expect_exit() {
  expected_code=$1
  shift
  code=0
  "$@" > out 2> err || code=$?
  if [ "$code" != "$expected_code" ]; then
    echo "$*: expected exit code $expected_code, but got $code: $(cat err)"
    exit 1
  fi
}

expect_text() {
  grep -qF -- "$2" "$1" || { echo "expected '$2' in $1, but got: $(cat "$1")"; exit 1; }
}

printf '1 5 2 0\n' > in
printf '1 5 5 #\n' > expected
expect_exit 0 "$PROGRAM" joins in --dam 1,4 --start 1,1
diff expected out

expect_exit 2 "$PROGRAM" joins missing --dam 1,4 --start 1,1
expect_text err 'no such file or folder'

expect_exit 0 "$PROGRAM" --help
expect_text out usage

# A warning that can't be written changes neither the output nor the exit code.
printf '9 9 9 9\n9 0 1 9\n9 9 9 9\n' > pond
flooded_roads='"$PROGRAM" map pond --dam 1,1 --start 2,2 --level 2 --access 2,3'
expect_exit 0 sh -c "$flooded_roads"
expect_text err 'level 2 floods every --access cell'
mv out expected
if [ -w /dev/full ]; then
  expect_exit 0 sh -c "$flooded_roads 2> /dev/full"
  diff expected out
fi

# Output that can't be written must not pass for a finished run.
if [ -w /dev/full ]; then
  expect_exit 3 sh -c '"$PROGRAM" joins in --dam 1,4 --start 1,1 > /dev/full'
  expect_text err 'the output is incomplete'
fi
