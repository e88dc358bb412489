#!/bin/sh
# Tests the output and exit codes of the built program, $PROGRAM. It runs in an empty folder.
set -eu

# Runs a command, saves what it prints in the files out and err, and checks its exit code.
expect_exit() {
  expected_code=$1
  shift
  code=0
  "$@" > out 2> err || code=$?
  if [ "$code" != "$expected_code" ]; then
    echo "$*: expected exit code $expected_code, but got $code: $(cat err)"
    exit 1
  fi
}

expect_text() {
  grep -qF -- "$2" "$1" || { echo "expected '$2' in $1, but got: $(cat "$1")"; exit 1; }
}

export TZ=UTC
example=$(dirname "$0")/../example
expect_exit 1 "$PROGRAM" "$example/register.csv" "$example/week.mbox" --ledger ledger.json --first-run
diff "$example/report.txt" out

# README.md shows that very report.
sed -n '/^It prints this report/,/^If you run it again/p' "$example/../README.md" \
  | sed '1,2d; $d' | sed '$d; s/^    //' | diff - out

expect_exit 1 "$PROGRAM" "$example/register.csv" "$example/week.mbox" --ledger ledger.json
expect_text out '0 new, 0 revised, 2 already reported, 1 refused'

expect_exit 2 "$PROGRAM" "$example/register.csv" missing --ledger ledger.json
expect_text err 'no such file or folder'

expect_exit 0 "$PROGRAM" --help
expect_text out usage
