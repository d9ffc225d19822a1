#!/bin/sh
# Runs the built program, $PROGRAM, on tens of millions of accesses, and checks what it finds.
set -eu

"$PROGRAM" --help | grep -q usage

timeout 60 "$PROGRAM" > report
grep -q 'Each run made [0-9][0-9],[0-9]*,[0-9]* accesses, and the checksum of its pages was right' report

# Succeeds if an awk condition holds of the row for a size of memory, in the section with a title.
check() {
  sed -n "/^$1/,/^\$/p" report | tr -d ',%' | awk "\$1 == \"$2\" && $3 { ok = 1 } END { exit !ok }" ||
    { echo "expected $3 for $2 under $1"; cat report; exit 1; }
}

# The manager saves most misses with plenty of memory, some when it's tight, and then almost none.
check Translation 64M '$4 > 80'
check Translation 22M '$4 > 20 && $4 < 70'
check Translation 12M '$4 < 5'

# Reservations are broken up first, and superpages are only demoted when that isn't enough.
check 'What the manager' 64M '$3 == 0 && $4 > 0 && $5 == 0'
check 'What the manager' 28M '$3 > 0 && $5 == 0'
check 'What the manager' 22M '$5 > 0 && $6 > 0'

# Checking every word takes seconds too, and changes only the second line.
timeout 120 "$PROGRAM" --every-word > checked
sed '2s/the checksum of its pages/every word that it read/' report | diff - checked

# A race of every policy takes under a second. It has a few tries, since the host may be busy.
race='--policy reserve --policy eager --policy copy'
tries=1
until timeout 1 "$PROGRAM" $race > raced; do
  [ $? = 124 ] && [ $tries -lt 10 ] || { echo "the race failed, or took over a second"; exit 1; }
  tries=$((tries + 1))
  sleep 5
done

timeout 120 "$PROGRAM" $race --every-word > checked
sed '2s/the checksum of its pages/every word that it read/' raced | diff - checked
