#!/bin/sh
# Checks that README.md's samples and figures are from the reports of the built program, $PROGRAM.
set -eu
. "$(dirname "$0")/tables.sh"

readme=$(dirname "$0")/../README.md

# Runs the program with these options, and prints the name of a file that has its report. Each
# report is kept, since the longest takes seconds.
report_of() {
  [ -e "report $*" ] || timeout 120 "$PROGRAM" "$@" > "report $*" || return
  echo "report $*"
}

# A sample is an indented block that starts with its command, and has whole sections of the report.
# This takes the command's options, and then the first word of each of those sections.
check_sample() {
  awk -v command="    \$ tmp/main${1:+ $1}" '
    /^[^ ]/       { in_sample = 0 }
    in_sample     { print substr($0, 5) }
    $0 == command { in_sample = 1 }' "$readme" > sample
  report=$(report_of $1)
  shift
  for start in "$@"; do section "$report" "$start"; echo; done | diff -u sample -
}

check_sample '' Folded Translation
check_sample '-m 64M -m 22M --policy reserve --policy eager --policy copy' Translation Cost
check_sample '-m 64M -m 22M --promote-at 25' Folded Translation

# The other figures are in sentences, which may be wrapped anywhere.
tr -s '\n ' ' ' < "$readme" > prose
says() { grep -qF -- "$1" prose || { echo "README.md doesn't say: $1"; exit 1; }; }

# Takes a table's title, a column's heading and the options, and prints the figure of the last run,
# which is the manager's.
managed() {
  title=$1 heading=$2
  shift 2
  figures "$(report_of "$@")" "$title" "$heading" | awk '{ last = $3 } END { print (NR ? last : "?") }'
}

misses_saved() { managed Translation saved "$@"; }

range_over_seeds() {
  for seed in 1 2 3 4 5 6; do misses_saved "$@" --seed $seed; done | sort -n > shares
  echo "from $(head -n 1 shares) to $(tail -n 1 shares)"
}

says "-m 24704K\` saves $(misses_saved -m 24704K) of misses"
says "-m 24708K\`, with one more frame, saves $(misses_saved -m 24708K)."
says "-m 24M --seed N\` saves $(range_over_seeds -m 24M),"
says "-m 64M --seed N\` only goes $(range_over_seeds -m 64M)."

cost_saved() { managed Cost saved -m 64M --policy reserve "$@"; }

says "-m 64M --policy reserve\` saves $(cost_saved) of the cost"
says "but $(cost_saved --neighbor 0) with \`--neighbor 0\`"
says "\`--neighbor 32K\` the saving is still only $(cost_saved --neighbor 32K)."

in_superpages() { managed Fragmentation 'in superpages' "$@"; }

says "-m 22M\` saves $(misses_saved -m 22M) of misses in its million moves"
says ", $(misses_saved -m 22M --moves 10000000) with \`--moves 10000000\`"
says "and $(misses_saved -m 22M --moves 100000000) with \`--moves 100000000\`"
says "they map $(in_superpages -m 22M) of memory"
says "and $(in_superpages -m 22M --moves 100000000) in the longest"

says "A \"longest scan\" of $(managed Paging 'longest scan' -m 22M) means"
says "of \`reserve\`'s $(managed Paging evictions -m 22M) evictions"
