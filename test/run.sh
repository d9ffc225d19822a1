#!/bin/sh
# Runs the built program, $PROGRAM, on tens of millions of accesses, and checks what it finds.
set -eu
. "$(dirname "$0")/tables.sh"

"$PROGRAM" --help | grep -q usage

timeout 60 "$PROGRAM" > report
grep -q 'Each run made [0-9][0-9],[0-9]*,[0-9]* accesses, and the checksum of its pages was right' report

# Takes a table's title, a size of memory, a column's heading and a condition on its figure.
check() { expect_rows 1 report "$1" "$3" "memory == \"$2\" && $4"; }

# The manager saves most misses with plenty of memory, some when it's tight, and then almost none.
check Translation 64M saved 'figure > 80'
check Translation 22M saved 'figure > 20 && figure < 70'
check Translation 12M saved 'figure < 5'

# Reservations are broken up first, and superpages are only demoted when that isn't enough.
check 'What the manager' 64M 'broken up' 'figure == 0'
check 'What the manager' 64M promoted 'figure > 0'
check 'What the manager' 64M demoted 'figure == 0'
check 'What the manager' 28M 'broken up' 'figure > 0'
check 'What the manager' 28M demoted 'figure == 0'
check 'What the manager' 22M demoted 'figure > 0'
check 'What the manager' 22M 'promoted again' 'figure > 0'

# Checking every word takes seconds too, and changes only the second line.
timeout 120 "$PROGRAM" --every-word > checked
sed '2s/the checksum of its pages/every word that it read/' report | diff - checked

# A race of every policy takes under a second. It has a few tries, since the host may be busy.
race='--policy reserve --policy eager --policy copy'
tries=1
until timeout 1 "$PROGRAM" $race > raced; do
  [ $? = 124 ] && [ $tries -lt 10 ] || { echo "the race failed, or took over a second"; exit 1; }
  tries=$((tries + 1))
  sleep 5
done

timeout 120 "$PROGRAM" $race --every-word > checked
sed '2s/the checksum of its pages/every word that it read/' raced | diff - checked
