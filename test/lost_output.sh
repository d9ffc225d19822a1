#!/bin/sh
# Checks that whatever the built program, $PROGRAM, prints, it ends in the same way if that's lost.
set -eu

expect_lost() {
  [ "$status" = 3 ] && [ "$(wc -l < errors)" -eq 1 ] &&
    grep -q '^superpages: the output is incomplete: ' errors ||
    { echo "$1 ended with $status: $(cat errors)"; exit 1; }
}

for options in '--moves 0' --help -h '--moves 0 --help'; do
  "$PROGRAM" $options > printed
  [ -s printed ]

  status=0
  "$PROGRAM" $options >&- 2> errors || status=$?
  expect_lost "$options with no output"

  [ -w /dev/full ] || continue
  status=0
  "$PROGRAM" $options > /dev/full 2> errors || status=$?
  expect_lost "$options to a full disk"
done
