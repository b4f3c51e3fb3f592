#!/bin/sh
# Tests the output and exit codes of the built program, $PROGRAM. It runs in an empty folder.
set -eu

# Runs the program, saves what it prints in the files out and err, and checks its exit code.
expect_exit() {
  expected_code=$1
  shift
  code=0
  "$PROGRAM" "$@" > out 2> err || code=$?
  if [ "$code" != "$expected_code" ]; then
    echo "$*: expected exit code $expected_code, but got $code: $(cat err)"
    exit 1
  fi
}

expect_line() {
  grep -qE -- "$2" "$1" || { echo "expected '$2' in $1, but it ends: $(tail "$1")"; exit 1; }
}

# With no options, the old queue is caught breaking each of the three main rules.
expect_exit 0
expect_line out 'asked not to be called +[1-9][0-9]* +0$'
expect_line out 'with another volunteer +[1-9][0-9]* +0$'
expect_line out "callback that's due +[1-9][0-9]* +0$"
expect_line out "differed on $(grep -c 'asks for a number$' out) of"

# Another run prints the same, whatever order Python's sets are in.
mv out first
expect_exit 0
cmp first out

expect_exit 0 --lead new --seed -5 --households 1 --volunteers 9
expect_exit 2 --evenings 0
expect_exit 0 --help
expect_line out usage

code=0
"$PROGRAM" > /dev/full 2> err || code=$?
test "$code" = 3
expect_line err 'the output is incomplete'

# A reader that goes away ends it quietly.
"$PROGRAM" --households 1000 --volunteers 20 2> err | head -n 1 > out
test ! -s err
