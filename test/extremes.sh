#!/bin/sh
# Runs the built program, $PROGRAM, with very little memory and with a lot.
set -eu
. "$(dirname "$0")/tables.sh"

# With one frame, nearly half of all accesses fault.
timeout 120 "$PROGRAM" --memory 4K --moves 200000 > report
grep -q 'the checksum of its pages was right' report

# Tens of thousands of evictions from 65,536 frames, and none scans more than 64 entries.
timeout 120 "$PROGRAM" --memory 256M --chains 16384 --neighbor 64M > report
expect_rows 2 report Paging evictions 'figure > 10000'
expect_rows 2 report Paging 'longest scan' 'figure == 64'

# The largest workload under every policy, from all of the machine's memory to far too little.
timeout 300 "$PROGRAM" --chains 65536 --neighbor 1G -m 4G -m 1G -m 12M \
  --policy reserve --policy eager --policy copy --cost transfer=100000000 > report
grep -q 'the checksum of its pages was right' report

# In each of those, copy has moved pages and nothing else has.
expect_rows 12 report Paging copied '(figure > 0) == (manager == "copy")'

# The largest workload again, promoting at the first fault. With memory to spare, that saves faults.
timeout 300 "$PROGRAM" --chains 65536 --neighbor 1G -m 4G -m 1G -m 12M --promote-at 1 > report
without=$(figure report Paging faults 4096M off | tr -d ,)
expect_rows 1 report Paging faults "memory == \"4096M\" && manager == \"on\" && figure < $without"
