#!/bin/sh
# Tests the output and exit codes of the built program, $PROGRAM. It runs in an empty folder.
set -eu

# Runs a command, saves what it prints in the files out and err, and checks its exit code.
expect_exit() {
  expected_code=$1
  shift
  code=0
  "$@" > out 2> err || code=$?
  if [ "$code" != "$expected_code" ]; then
    echo "$*: expected exit code $expected_code, but got $code: $(cat err)"
    exit 1
  fi
}

expect_text() {
  grep -qF -- "$2" "$1" || { echo "expected '$2' in $1, but got: $(cat "$1")"; exit 1; }
}

night="$(dirname "$0")/../examples/night.json"

# Runs the example's whole night with these options, and checks the hourly cost at its end.
expect_final_cost() {
  cost=$1
  shift
  expect_exit 0 "$PROGRAM" "$night" "$@"
  expect_text out "The cluster cost \$5.60 an hour, and now costs \$$cost."
  expect_text out 'postgres is pinned'
}

expect_final_cost 1.50
expect_final_cost 1.50 --seed 2
expect_final_cost 1.50 --loss 0 --duplicates 0

# Here the first plan comes so late that it allows for the backup job, and turns out better.
expect_final_cost 1.10 --loss 50 --duplicates 50 --delay 5s

echo '{"machines": 1}' > bad.json
expect_exit 1 "$PROGRAM" bad.json
expect_text err machines

expect_exit 2 "$PROGRAM" missing
expect_text err 'no such file or folder'

expect_exit 0 "$PROGRAM" --help
expect_text out usage
