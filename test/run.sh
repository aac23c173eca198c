#!/bin/sh
# Tests the output and exit codes of the built program, $PROGRAM. It runs in an empty folder.
set -eu

# Runs a command, saves what it prints in the files out and err, and checks its exit code.
expect_exit() {
  expected_code=$1
  shift
  code=0
  "$@" > out 2> err || code=$?
  if [ "$code" != "$expected_code" ]; then
    echo "$*: expected exit code $expected_code, but got $code: $(cat err)"
    exit 1
  fi
}

expect_text() {
  grep -qF -- "$2" "$1" || { echo "expected '$2' in $1, but got: $(cat "$1")"; exit 1; }
}

examples=$(dirname "$0")/../examples

expect_exit 0 "$PROGRAM" "$examples/tariff.json" "$examples/site.json"
diff "$examples/bill.txt" out

expect_exit 0 "$PROGRAM" "$examples/as-read/tariff.json" "$examples/as-read/site.json"
diff "$examples/as-read/bill.txt" out

expect_exit 0 "$PROGRAM" --json "$examples/tariff.json" "$examples/site.json"
expect_text out '"total": 39618.00'

expect_exit 1 "$PROGRAM" "$examples/site.json" "$examples/tariff.json"
expect_text err 'in the tariff'

expect_exit 2 "$PROGRAM" missing missing
expect_text err 'no such file or folder'

# Every write to /dev/full fails as it would on a full disk.
to_full_disk() { "$@" > /dev/full; }
expect_exit 3 to_full_disk "$PROGRAM" "$examples/tariff.json" "$examples/site.json"
expect_text err 'the output is incomplete'

expect_exit 0 "$PROGRAM" --help
expect_text out usage
