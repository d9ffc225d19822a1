#!/bin/sh
# Runs the built program, $PROGRAM, with its threads and vector code, and compares each whole report
# with a file in test/reports. A file's folder says where its numbers came from: those in plain/ are
# the plain simulator's (src/plain), and those in owner/ came with the owner's tickets.
set -eu

reports=$(dirname "$0")/reports

# Takes the name of the expected report, and then the options.
check() {
  name=$1
  shift
  timeout 120 "$PROGRAM" "$@" > report
  diff -u "$reports/$name.txt" report || { echo "wrong report for $*"; exit 1; }
}

# Workloads that are too large for the tests in src.
sweep='--chains 4096 --moves 2000000 --neighbor 32M -m 256M -m 112M -m 96M -m 88M -m 72M -m 48M'
check plain/sweep_small_cache $sweep --tlb 64
check plain/sweep_large_cache $sweep --tlb 1536
check plain/largest --chains 65536 --neighbor 1G

# A few chains fold for long enough to fill their traces, with a cache that barely holds a move.
check plain/full_traces --chains 3 --moves 400000 --neighbor 64K -m 64K -m 96K -m 1M --tlb 5

# Ways of writing the options.
check owner/options_with_equals \
  --chains=70 --moves=4000 --neighbor=128K --memory=1200K --tlb=1000000000000 \
  --seed=18446744073709551615 --policy=copy \
  --cost=transfer=5 --cost=copy=4 --cost=zero=3 --cost=fault=2 --cost=miss=1
check owner/exact_sizes \
  --chains 3 --moves 500 --neighbor 0 -m 1.5M -m 4.000K -m 0.00390625M -m 24MiB -m 8192
check owner/repeated_options \
  --chains 16 --moves 2000 --neighbor 64K -m 1M --memory 320K -m 1M --policy copy --policy reserve \
  --cost miss=100 --cost zero=0 --every-word --every-word

# The usual report, with and without --every-word.
check owner/defaults_and_singulars \
  --chains 1 --moves 1 --neighbor 0 --tlb 1
check owner/three_sizes \
  --chains 130 --moves 30000 --neighbor 256K -m 8M -m 2560K -m 1M
check owner/every_word \
  --chains 130 --moves 30000 --neighbor 256K -m 8M -m 2560K -m 1M --every-word
check owner/every_word_extremes \
  --every-word --chains 5 --moves 2000 --neighbor 36K -m 4K -m 64K -m 4G --tlb 1 --seed 7

# Races.
check owner/race_no_moves \
  --chains 4 --moves 0 --neighbor 0 -m 1M \
  --policy reserve --policy eager --policy copy
check owner/race_four_sizes \
  --chains 130 --moves 30000 --neighbor 256K -m 8M -m 3M -m 2560K -m 1M \
  --policy reserve --policy eager --policy copy
check owner/race_every_word \
  --chains 130 --moves 30000 --neighbor 2M -m 5M -m 3520K --tlb 8 --seed 3 --every-word \
  --policy copy --policy eager --cost transfer=100000000 --cost miss=200
check owner/race_promoted_again \
  --chains 256 --moves 20000 --neighbor 512K --seed 21 -m 4592K \
  --policy eager --policy copy --policy reserve
check owner/cost_alone \
  --chains 64 --moves 5000 --neighbor 64K -m 4M -m 4K \
  --cost fault=0 --cost miss=0 --cost zero=0
check owner/copy_alone \
  --chains 256 --moves 3000 --neighbor 0 --seed 2 --tlb 8 -m 4480K -m 3136K \
  --policy copy

# Promoting early.
check owner/early_beside_eager \
  --chains 4 --moves 0 --neighbor 0 -m 1M --policy reserve --policy eager --promote-at 25
check owner/early_rounding \
  --chains 64 --moves 0 --neighbor 0 -m 4M --policy reserve --promote-at 26
check owner/early_at_100 \
  --chains 64 --moves 5000 --neighbor 64K -m 4M -m 1536K --tlb 8 --promote-at 100
check owner/early_every_word \
  --chains 130 --moves 30000 --neighbor 256K -m 8M -m 3M -m 2560K -m 1M --tlb 8 \
  --policy reserve --policy eager --policy copy --promote-at 13 --every-word
check owner/early_at_1 \
  --chains 130 --moves 30000 --neighbor 2M -m 8M -m 3520K --seed 3 --cost miss=200 --promote-at 1
check owner/early_wrapped_traces \
  --chains 4 --moves 120000 --neighbor 0 -m 96K -m 1M --tlb 3 \
  --policy eager --policy reserve --promote-at 50 --every-word
check owner/early_default_workload \
  -m 64M -m 22M --promote-at 25

# An extent waits to be promoted, since it lacks a page that's in the backing store.
check owner/early_waits \
  --chains 12 --moves 30000 --neighbor 384K --seed 1787 -m 256K --promote-at 1 --every-word
