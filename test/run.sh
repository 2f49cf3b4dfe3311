#!/bin/sh
# Tests the output and exit codes of the built program, $PROGRAM. It runs in an empty folder.
set -eu

# Runs a command, saves what it prints in the files out and err, and checks its exit code.
expect_exit() {
  expected_code=$1
  shift
  code=0
  "$@" > out 2> err || code=$?
  if [ "$code" != "$expected_code" ]; then
    echo "$*: expected exit code $expected_code, but got $code: $(cat err)"
    exit 1
  fi
}

expect_text() {
  grep -qF -- "$2" "$1" || { echo "expected '$2' in $1, but got: $(cat "$1")"; exit 1; }
}

printf 'line Main\nstation Ashby\nspeed 40\nsignal S1\nstation Moor\n' > chart
printf 'station Ashbey\nspeed 50\nstation Moor\n' > answer
expect_exit 0 "$PROGRAM" chart answer
expect_text out '1. Too fast: the limit is 40, not 50,'
expect_text out '2. Forgotten: signal S1'

expect_exit 1 "$PROGRAM" chart missing answer
expect_text err 'missing: no such file or folder'
expect_text out 'Score:   2 of 4'

expect_exit 2 "$PROGRAM" answer chart
expect_text err 'answer:1: a chart begins with a heading'

expect_exit 0 "$PROGRAM" --help
expect_text out usage
