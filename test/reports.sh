#!/bin/sh
# Runs the built program, $PROGRAM, with its threads and vector code, on loads that are too large for
# the tests. The checksums are of the reports that the plain simulator (src/plain) gave.
set -eu

check() {
  expected=$1
  shift
  timeout 120 "$PROGRAM" "$@" > report
  [ "$(cksum < report)" = "$expected" ] || { echo "wrong report for $*"; cat report; exit 1; }
}

sweep='--chains 4096 --moves 2000000 --neighbor 32M -m 256M -m 112M -m 96M -m 88M -m 72M -m 48M'
check '4064931912 3292' $sweep --tlb 64
check '536968387 3295' $sweep --tlb 1536

# A few chains fold for long enough to fill their traces, with a cache that barely holds a move.
check '2335543253 2056' --chains 3 --moves 400000 --neighbor 64K -m 64K -m 96K -m 1M --tlb 5

# This is the largest workload.
check '2147422021 2617' --chains 65536 --neighbor 1G

# These reports came from the owner: exact sizes, and runs with and without --every-word.
check '2296510252 3008' \
  --chains 3 --moves 500 --neighbor 0 -m 1.5M -m 4.000K -m 0.00390625M -m 24MiB -m 8192
check '3379724493 2131' \
  --chains 130 --moves 30000 --neighbor 256K -m 8M -m 2560K -m 1M
check '4250176267 2129' \
  --chains 130 --moves 30000 --neighbor 256K -m 8M -m 2560K -m 1M --every-word
check '1816687981 2163' \
  --every-word --chains 5 --moves 2000 --neighbor 36K -m 4K -m 64K -m 4G --tlb 1 --seed 7

# So did these races.
check '836926385 2099' \
  --chains 4 --moves 0 --neighbor 0 -m 1M \
  --policy reserve --policy eager --policy copy
check '3571549627 6576' \
  --chains 130 --moves 30000 --neighbor 256K -m 8M -m 3M -m 2560K -m 1M \
  --policy reserve --policy eager --policy copy
check '1730505489 3185' \
  --chains 130 --moves 30000 --neighbor 2M -m 5M -m 3520K --tlb 8 --seed 3 --every-word \
  --policy copy --policy eager --cost transfer=100000000 --cost miss=200
check '1131091740 2457' \
  --chains 64 --moves 5000 --neighbor 64K -m 4M -m 4K \
  --cost fault=0 --cost miss=0 --cost zero=0
check '3680817736 2330' \
  --chains 256 --moves 3000 --neighbor 0 --seed 2 --tlb 8 -m 4480K -m 3136K \
  --policy copy

# So did these, which promote early.
check '4241068366 1795' \
  --chains 4 --moves 0 --neighbor 0 -m 1M --policy reserve --policy eager --promote-at 25
check '3308650401 1458' \
  --chains 64 --moves 0 --neighbor 0 -m 4M --policy reserve --promote-at 26
check '1426003864 1863' \
  --chains 64 --moves 5000 --neighbor 64K -m 4M -m 1536K --tlb 8 --promote-at 100
check '3643352389 6653' \
  --chains 130 --moves 30000 --neighbor 256K -m 8M -m 3M -m 2560K -m 1M --tlb 8 \
  --policy reserve --policy eager --policy copy --promote-at 13 --every-word
check '2574205160 2445' \
  --chains 130 --moves 30000 --neighbor 2M -m 8M -m 3520K --seed 3 --cost miss=200 --promote-at 1
check '2879958086 1710' \
  -m 64M -m 22M --promote-at 25

# So did this one, which repeats every option that can be repeated.
check '3850948053 4030' \
  --chains 16 --moves 2000 --neighbor 64K -m 1M --memory 320K -m 1M --policy copy --policy reserve \
  --cost miss=100 --cost zero=0 --every-word --every-word

# In this one, an extent waits to be promoted, since it lacks a page that's in the backing store.
check '4215787145 1439' \
  --chains 12 --moves 30000 --neighbor 384K --seed 1787 -m 256K --promote-at 1 --every-word
