#!/bin/sh
# Tests the output and exit codes of the built program, $PROGRAM. It runs in an empty folder.
set -eu

# Runs a command, saves what it prints in the files out and err, and checks its exit code.
expect_exit() {
  expected_code=$1
  shift
  code=0
  "$@" > out 2> err || code=$?
  if [ "$code" != "$expected_code" ]; then
    echo "$*: expected exit code $expected_code, but got $code: $(cat err)"
    exit 1
  fi
}

expect_text() {
  grep -qF -- "$2" "$1" || { echo "expected '$2' in $1, but got: $(cat "$1")"; exit 1; }
}

expect_exit 0 "$PROGRAM" make-up
expect_text out 'batch ash 2020-01-06'

mv out fleet
expect_exit 0 "$PROGRAM" replay fleet
expect_text out 'below target  0 of 3,724 days'

# Through a pipe, the report is the same.
"$PROGRAM" make-up | "$PROGRAM" replay | diff out -

# No day's traffic passes the allowance, and some days use all of it.
expect_exit 0 "$PROGRAM" replay fleet --daily --allowance 4PB
awk -F, 'NR > 1 && $2 + $3 > most { most = $2 + $3 } END { exit most != 4e15 }' out

echo 'failures 1' > bad
expect_exit 1 "$PROGRAM" replay bad
expect_text err 'line 1: a batch line has to come first'

expect_exit 2 "$PROGRAM" replay missing
expect_text err 'no such file or folder'

expect_exit 0 "$PROGRAM" --help
expect_text out usage
