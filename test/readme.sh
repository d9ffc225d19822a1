#!/bin/sh
# Checks that README.md's sample is how the report of the built program, $PROGRAM, begins.
set -eu

# The sample is the indented block that starts with "Folded".
awk '/^    Folded /  { in_sample = 1 }
     /^[^ ]/         { in_sample = 0 }
     in_sample       { print substr($0, 5) }' "$(dirname "$0")/../README.md" > sample
grep -q '^Translation' sample

timeout 60 "$PROGRAM" > report
head -n "$(wc -l < sample)" report | diff sample -
