#!/bin/sh
# Tests the output and exit codes of the built program, $PROGRAM. It runs in an empty folder.
set -eu

# Runs a command, saves what it prints in the files out and err, and checks its exit code.
expect_exit() {
  expected_code=$1
  shift
  code=0
  "$@" > out 2> err || code=$?
  if [ "$code" != "$expected_code" ]; then
    echo "$*: expected exit code $expected_code, but got $code: $(cat err)"
    exit 1
  fi
}

expect_text() {
  grep -qF -- "$2" "$1" || { echo "expected '$2' in $1, but got: $(cat "$1")"; exit 1; }
}

printf 'low,high\n' > grid.csv
expect_exit 0 "$PROGRAM" grid.csv -o out.png --order low,high
expect_text out 'most alike neighbor'

expect_exit 0 "$PROGRAM" - -o out.png < grid.csv
expect_text out high
expect_exit 2 "$PROGRAM" - -o grid.csv < grid.csv
expect_text err 'would overwrite the grid'
expect_text grid.csv low,high

expect_exit 2 "$PROGRAM" missing -o out.png
expect_text err 'no such file or folder'

expect_exit 0 "$PROGRAM" --help
expect_text out usage

# A picture this large is written as it's compressed, unless it goes to a pipe.
expect_exit 0 "$PROGRAM" grid.csv -o large.png --cell 8000
cat large.png out > expected
"$PROGRAM" grid.csv -o /dev/stdout --cell 8000 | cmp - expected
expect_exit 0 "$PROGRAM" grid.csv -o /dev/null --cell 8000
expect_exit 2 "$PROGRAM" grid.csv -o missing/large.png --cell 8000
expect_text err 'no such file or folder'

cp large.png earlier.png
expect_exit 102 "$PROGRAM" grid.csv -o large.png --zoom 1000000
cmp large.png earlier.png
