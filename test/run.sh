#!/bin/sh
# Tests the output and exit codes of the built program, $PROGRAM. It runs in an empty folder.
set -eu

# Runs a command, saves what it prints in the files out and err, and checks its exit code.
expect_exit() {
  expected_code=$1
  shift
  code=0
  "$@" > out 2> err || code=$?
  if [ "$code" != "$expected_code" ]; then
    echo "$*: expected exit code $expected_code, but got $code: $(cat err)"
    exit 1
  fi
}

expect_text() {
  grep -qF -- "$2" "$1" || { echo "expected '$2' in $1, but got: $(cat "$1")"; exit 1; }
}

example=$(dirname "$0")/../example
cp -R "$example" season

expect_exit 0 "$PROGRAM" plan season
expect_text out '3 crosses from 10 pairs'

expect_exit 0 "$PROGRAM" explain season 'Ivory Bell' 'Late Gold'
expect_text out 'Collect pollen from Ivory Bell on 2027-04-22'

expect_exit 0 "$PROGRAM" pairs season
expect_text out '1,Night Velvet,Late Gold,47.00,10.44,64,116,possible'

if [ -w /dev/full ]; then
  expect_exit 2 sh -c '"$PROGRAM" pairs season > /dev/full'
  expect_text err 'the disk is full'
fi

echo 'Late Gold,Nobody' >> season/incompatible.csv
expect_exit 1 "$PROGRAM" pairs season
expect_text err 'incompatible.csv, line 3'

expect_exit 2 "$PROGRAM" pairs missing
expect_text err 'no such file or folder'

expect_exit 0 "$PROGRAM" --help
expect_text out usage
