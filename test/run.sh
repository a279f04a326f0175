#!/bin/sh
# Tests the output and exit codes of the built program, $PROGRAM. It runs in an empty folder.
set -eu

# Runs a command, saves what it prints in the files out and err, and checks its exit code.
expect_exit() {
  expected_code=$1
  shift
  code=0
  "$@" > out 2> err || code=$?
  if [ "$code" != "$expected_code" ]; then
    echo "$*: expected exit code $expected_code, but got $code: $(cat err)"
    exit 1
  fi
}

expect_text() {
  grep -qF -- "$2" "$1" || { echo "expected '$2' in $1, but got: $(cat "$1")"; exit 1; }
}

cp "$(dirname "$0")/../examples/properties.csv" table.csv

expect_exit 0 "$PROGRAM" table.csv --fuel CH4
expect_text out '1.0   9.524  2223.4'

expect_exit 1 "$PROGRAM" table.csv --fuel H2 --air O2 --pressure 50
expect_text out 'out of range: above 3500 K'

# With no CO, H2 or soot, there's no exhaust, and so no note on soot.
grep -E '^(species|N2,|O2,|CO2,|H2O,|C3H8,)' table.csv > burnt.csv
expect_exit 1 "$PROGRAM" burnt.csv --fuel C3H8 --to 0.2 --exit-temp 450
expect_text out '0.2  4.762  no mixture'
expect_text out 'The exhaust leaves at 450.0 K.'

expect_exit 2 "$PROGRAM" missing --fuel CH4
expect_text err 'no such file or folder'

if [ -w /dev/full ]; then
  expect_exit 3 sh -c '"$PROGRAM" table.csv --fuel CH4 > /dev/full'
  expect_text err 'the output is incomplete'

  # With --csv, standard error is the only place that has soot's limit.
  expect_exit 3 sh -c '"$PROGRAM" table.csv --fuel CH4 --csv 2> /dev/full'
  expect_exit 3 sh -c '"$PROGRAM" burnt.csv --fuel C3H8 --to 0.2 --exit-temp 450 --csv 2> /dev/full'
fi

expect_exit 0 "$PROGRAM" --help
expect_text out usage
