#!/bin/sh
# Tests the output and exit codes of the built program, $PROGRAM. It runs in an empty folder.
set -eu

# Runs a command, saves what it prints in the files out and err, and checks its exit code.
expect_exit() {
  expected_code=$1
  shift
  code=0
  "$@" > out 2> err || code=$?
  if [ "$code" != "$expected_code" ]; then
    echo "$*: expected exit code $expected_code, but got $code: $(cat err)"
    exit 1
  fi
}

expect_text() {
  grep -qF -- "$2" "$1" || { echo "expected '$2' in $1, but got: $(cat "$1")"; exit 1; }
}

printf 'link a 10\nroute A B via a\n' > in
expect_exit 0 "$PROGRAM" in
expect_text out A,B,10,fitted

expect_exit 2 "$PROGRAM" missing
expect_text err 'no such file or folder'

expect_exit 0 "$PROGRAM" --help
expect_text out usage

# A conflict's report is the only output of its run, so losing it has to show in the exit code.
without_stderr() { "$@" 2> /dev/full; }
printf 'link a 10\n' > conflict
expect_exit 1 "$PROGRAM" conflict
expect_exit 4 without_stderr "$PROGRAM" conflict
