#!/bin/sh
# Tests the output and exit codes of the built program, $PROGRAM. It runs in an empty folder.
set -eu

example=$(dirname "$0")/../example

# Runs a command, saves what it prints in the files out and err, and checks its exit code.
expect_exit() {
  expected_code=$1
  shift
  code=0
  "$@" > out 2> err || code=$?
  if [ "$code" != "$expected_code" ]; then
    echo "$*: expected exit code $expected_code, but got $code: $(cat err)"
    exit 1
  fi
}

expect_text() {
  grep -qF -- "$2" "$1" || { echo "expected '$2' in $1, but got: $(cat "$1")"; exit 1; }
}

cp "$example/site.json" "$example/holes.csv" "$example/loads.csv" .
expect_exit 0 "$PROGRAM" site.json holes.csv loads.csv
expect_text out 'All        30,300,000      0  23,723,885  276,115       20.2        6.0       45.3'

expect_exit 0 "$PROGRAM" site.json holes.csv "$example/network_loads.csv" --report groups
expect_text out '2030-11,core,-10219,22.000,22.000'
expect_text out '2030-11,middle,0,21.597,22.000'

expect_exit 0 "$PROGRAM" site.json holes.csv "$example/network_loads.csv" --report groups \
  --store-first core
expect_text out '2030-05,core,170000,45.424,55.000'
expect_text out '2030-06,edge,5147,10.082,65.000'
expect_text out '2030-11,core,-49887,22.000,22.000'

expect_exit 2 "$PROGRAM" site.json holes.csv loads.csv --store-first Core
expect_text err 'no hole is in a group named "Core"'

expect_exit 1 "$PROGRAM" site.json loads.csv holes.csv
expect_text err "loads.csv: \"month\" isn't one of the columns"

expect_exit 2 "$PROGRAM" site.json holes.csv missing
expect_text err 'no such file or folder'

expect_exit 3 sh -c '"$PROGRAM" site.json holes.csv loads.csv > /dev/full'
expect_text err 'the output is incomplete'

expect_exit 0 "$PROGRAM" --help
expect_text out usage
