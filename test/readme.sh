#!/bin/sh
# Checks that README.md's samples are from the reports of the built program, $PROGRAM.
set -eu

# The first sample is the indented block that starts with "Folded".
awk '/^    Folded /  { in_sample = 1 }
     /^[^ ]/         { in_sample = 0 }
     in_sample       { print substr($0, 5) }' "$(dirname "$0")/../README.md" > sample
grep -q '^Translation' sample

timeout 60 "$PROGRAM" > report
head -n "$(wc -l < sample)" report | diff sample -

# The race's sample is the indented block in its own section, and has two of the tables.
sed -n '/^## Racing/,/^## The machine/s/^    //p' "$(dirname "$0")/../README.md" > sample
grep -q '^Cost' sample

timeout 60 "$PROGRAM" -m 64M -m 22M --policy reserve --policy eager --policy copy > report
sed -n '/^Translation/,/^$/p; /^Cost/,/^$/p' report | grep . | diff sample -

# The sample of early promotion starts at the report's third line.
sed -n '/^## Promoting/,/^## Racing/s/^    //p' "$(dirname "$0")/../README.md" > sample
grep -q '^Reserved' sample

timeout 60 "$PROGRAM" -m 64M -m 22M --promote-at 25 > report
sed -n '3,/^Fragmentation/p' report | sed '$d' | grep . | diff sample -
