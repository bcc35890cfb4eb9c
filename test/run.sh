#!/bin/sh
# Tests the output and exit codes of the built program, $PROGRAM. It runs in an empty folder.
set -eu

# Runs a command, saves what it prints in the files out and err, and checks its exit code.
expect_exit() {
  expected_code=$1
  shift
  code=0
  "$@" > out 2> err || code=$?
  if [ "$code" != "$expected_code" ]; then
    echo "$*: expected exit code $expected_code, but got $code: $(cat err)"
    exit 1
  fi
}

expect_text() {
  grep -qF -- "$2" "$1" || { echo "expected '$2' in $1, but got: $(cat "$1")"; exit 1; }
}

expect_exit 0 "$PROGRAM" --cups 6 --keys 2 --length 20 --difficulty 7 --answer
expect_text out '6 cups, 2 keys'
expect_text out 'The blue key B ends under cup'
test -s puzzle.svg
test -s xray.svg

# Far more cups, and a far longer round, than any party needs.
expect_exit 0 "$PROGRAM" --cups 300 --keys 30 --length 20 --difficulty 10 --seed 1 --out wide
expect_text wide/puzzle.svg '>300</text>'
expect_exit 0 "$PROGRAM" --length 3600 --difficulty 10 --seed 1 --out long
expect_text out 'in 3,600 seconds'
expect_text long/xray.svg '</svg>'

expect_exit 2 "$PROGRAM" --cups 3 --keys 4
expect_text err 'more keys than cups'

expect_exit 0 "$PROGRAM" --help
expect_text out usage
