#!/bin/sh
# Runs the built program, $PROGRAM, at its default size.
set -eu

"$PROGRAM" --help | grep -q usage

timeout 60 "$PROGRAM" > report
grep -q 'Each run made [0-9][0-9],[0-9]*,[0-9]* accesses, and read back what it wrote' report
