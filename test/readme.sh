#!/bin/sh
# Checks that README.md's samples and figures are from the reports of the built program, $PROGRAM.
set -eu

# The first sample is the indented block that starts with "Folded".
awk '/^    Folded /  { in_sample = 1 }
     /^[^ ]/         { in_sample = 0 }
     in_sample       { print substr($0, 5) }' "$(dirname "$0")/../README.md" > sample
grep -q '^Translation' sample

timeout 60 "$PROGRAM" > report
head -n "$(wc -l < sample)" report | diff sample -

# The race's sample is the indented block in its own section, and has two of the tables.
sed -n '/^## Racing/,/^## The machine/s/^    //p' "$(dirname "$0")/../README.md" > sample
grep -q '^Cost' sample

timeout 60 "$PROGRAM" -m 64M -m 22M --policy reserve --policy eager --policy copy > report
sed -n '/^Translation/,/^$/p; /^Cost/,/^$/p' report | grep . | diff sample -

# The sample of early promotion starts at the report's third line.
sed -n '/^## Promoting/,/^## Racing/s/^    //p' "$(dirname "$0")/../README.md" > sample
grep -q '^Reserved' sample

timeout 60 "$PROGRAM" -m 64M -m 22M --promote-at 25 > report
sed -n '3,/^Fragmentation/p' report | sed '$d' | grep . | diff sample -

# The other figures are in sentences, which may be wrapped anywhere.
tr -s '\n ' ' ' < "$(dirname "$0")/../README.md" > prose
says() { grep -qF -- "$1" prose || { echo "README.md doesn't say: $1"; exit 1; }; }

# Takes a table's title and any options, and prints that table's last row, which is the manager's.
# Each report is kept, since the longest takes seconds.
last_row() {
  title=$1
  shift
  [ -e "report $*" ] || timeout 120 "$PROGRAM" "$@" > "report $*"
  sed -n "/^$title/,/^\$/p" "report $*" | grep . | tail -n 1
}

misses_saved() { last_row Translation "$@" | awk '{ print $NF }'; }

range_over_seeds() {
  for seed in 1 2 3 4 5 6; do misses_saved "$@" --seed $seed; done | sort -n > shares
  echo "from $(head -n 1 shares) to $(tail -n 1 shares)"
}

says "-m 24704K\` saves $(misses_saved -m 24704K) of misses"
says "-m 24708K\`, with one more frame, saves $(misses_saved -m 24708K)."
says "-m 24M --seed N\` saves $(range_over_seeds -m 24M),"
says "-m 64M --seed N\` only goes $(range_over_seeds -m 64M)."

cost_saved() { last_row Cost -m 64M --policy reserve "$@" | awk '{ print $NF }'; }

says "-m 64M --policy reserve\` saves $(cost_saved) of the cost"
says "but $(cost_saved --neighbor 0) with \`--neighbor 0\`"
says "\`--neighbor 32K\` the saving is still only $(cost_saved --neighbor 32K)."

in_superpages() { last_row Fragmentation "$@" | awk '{ print $3 }'; }

says "-m 22M\` saves $(misses_saved -m 22M) of misses in its million moves"
says ", $(misses_saved -m 22M --moves 10000000) with \`--moves 10000000\`"
says "and $(misses_saved -m 22M --moves 100000000) with \`--moves 100000000\`"
says "they map $(in_superpages -m 22M) of memory"
says "and $(in_superpages -m 22M --moves 100000000) in the longest"

last_row Paging -m 22M > row
read -r _ _ evictions _ _ longest_scan < row
says "A \"longest scan\" of $longest_scan means"
says "of \`reserve\`'s $evictions evictions"
