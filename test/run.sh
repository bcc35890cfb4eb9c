#!/bin/sh
# Tests the output and exit codes of the built program, $PROGRAM. It runs in an empty folder.
set -eu

# Runs a command, saves what it prints in the files out and err, and checks its exit code.
expect_exit() {
  expected_code=$1
  shift
  code=0
  "$@" > out 2> err || code=$?
  if [ "$code" != "$expected_code" ]; then
    echo "$*: expected exit code $expected_code, but got $code: $(cat err)"
    exit 1
  fi
}

expect_text() {
  grep -qF -- "$2" "$1" || { echo "expected '$2' in $1, but got: $(cat "$1")"; exit 1; }
}

expect_exit 0 "$PROGRAM" --cups 6 --keys 2 --length 20 --difficulty 7 --answer
expect_text out '6 cups, 2 keys'
expect_text out 'The blue key B ends under cup'
test -s puzzle.svg
test -s xray.svg

# The largest round is made within 10 seconds.
expect_exit 0 timeout 10 "$PROGRAM" --cups 50 --keys 50 --length 600 --pause 600 --difficulty 10 --seed 1
expect_text out 'in 600 seconds'
expect_text puzzle.svg '>50</text>'
expect_text xray.svg '</svg>'

# So is one whose first six drafts miss. The easiest level's drafts are the quickest, which leaves a
# slow build most of the search's 8 seconds to spare.
unlucky='--cups 50 --keys 50 --length 600 --difficulty 1 --seed 145'
expect_exit 0 timeout 10 "$PROGRAM" $unlucky

# In a busy folder it's refused in time, since the search counts toward the wait.
expect_exit 3 flock . timeout 10 "$PROGRAM" $unlucky
expect_text err busy

# This one is refused only after every draft has been tried.
expect_exit 1 timeout 10 "$PROGRAM" --cups 50 --keys 50 --length 7 --difficulty 1 --seed 1
expect_text err 'try a greater --length'

# A peek adds no limit, and the longer search for a round that it doesn't give away ends in time.
expect_exit 0 timeout 10 "$PROGRAM" --peek --cups 50 --keys 50 --length 600 --pause 600 --difficulty 10 --seed 1
expect_text xray.svg 'Take a peek!'
expect_exit 0 timeout 10 "$PROGRAM" --peek --rounds 12 --cups 50 --keys 5 --length 60 --difficulty 10 --seed 1 --out game
expect_text game/round-12.svg 'Take a peek!'
expect_exit 1 timeout 10 "$PROGRAM" --peek --cups 50 --keys 50 --length 12 --difficulty 1 --seed 1

# The largest game is made within 10 seconds too, and a smaller one then takes its place.
expect_exit 0 timeout 10 "$PROGRAM" --rounds 12 --cups 50 --keys 5 --length 60 --difficulty 10 --seed 1 --out game
expect_text game/round-12-xray.svg 'Round 12 of 12'
expect_exit 0 "$PROGRAM" --rounds 1 --out game
test "$(LC_ALL=C ls -A game | tr '\n' ' ')" = 'card.svg round-1-xray.svg round-1.svg '

# The limits don't let a link lead out of the working folder, so the host is told what to do instead.
mkdir home usb
cd home
ln -s ../usb party
for folder in party party/game; do
  expect_exit 3 "$PROGRAM" --seed 1 --out "$folder"
  tail -n 1 err > last
  expect_text last "$folder"
  expect_text last 'is reached through a link, so give its real path'
done
expect_exit 0 "$PROGRAM" --seed 1 --out ../usb
cd ..

expect_exit 2 timeout 10 "$PROGRAM" --cups 4000000000 --out huge
expect_text err '--cups must be at most 50'
test ! -e huge

expect_exit 2 "$PROGRAM" --cups 3 --keys 4
expect_text err 'more keys than cups'

expect_exit 0 "$PROGRAM" --help
expect_text out usage
