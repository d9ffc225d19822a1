# superpages

How much do large pages help, and what happens once memory gets tight? This command folds a toy
protein on an invented machine, with and without a superpage manager, and compares translation
misses, fragmentation and paging.

    stet build
    tmp/main                           # four sizes of memory, in a few seconds
    tmp/main -m 24M -m 20M --tlb 64    # your own sizes, and a larger cache
    tmp/main --neighbor 0 --seed 2     # the workload has the machine to itself
    tmp/main --help

The first report begins like this, and ends with a drawing of the best fold.

    Folded 1,024 chains in 1,000,000 moves, with seed 1.
    Each run made 46,090,887 accesses, and read back what it wrote.

    Translation, with a cache of 32 entries
    memory  misses without  with the manager  saved
       64M       2,089,747           305,378  85.4%
       28M       2,089,747           305,378  85.4%
       22M       2,089,746         1,177,095  43.7%
       12M       2,089,756         2,089,725   0.0%

## The machine
- **Pages** are 4 KiB, and superpages are 64 KiB or 1 MiB, with a level of the page tables for each.
  The translation cache is fully associative, and drops its least recently used entry.
- **Reserving.** The first touch of an empty, aligned extent reserves the largest run of frames that
  fits its region and that the buddy allocator has. Each part is **promoted** as it fills.
- **Breaking up.** When no block is free, the reservation that has gone longest without a fault is
  split, and its unused parts are freed. Nothing is evicted while a reservation is left.
- **Evicting** is by a clock, which passes at most 64 entries in one fault. It **demotes** a superpage
  that's cold. It also demotes those in use, to find their cold parts, but only at two pages' worth
  for each eviction. One whose pages are all used again is promoted again.
- **The workload** races 1,024 copies of an HP lattice protein, and drops the worse half at each of
  four stages. It has dense data, data that goes cold, and sparse data whose reservations never fill.
  A **neighbor** keeps allocating and freeing small buffers, which scatters the free frames.

## Reading the report
| Column | Meaning |
|-|-|
| misses | Accesses that weren't in the translation cache, including those that faulted |
| in use, reserved, free | These add up to all of memory. Idle reserved frames are internal fragmentation |
| in superpages | The part of "in use" that superpages map |
| free, scattered | The part of "free" that's outside any whole 1 MiB block: external fragmentation |
| read in, written out | Pages moved from and to the backing store. A first touch is just filled with zeros |
| longest scan | The most entries that the clock passed in one fault |

The exit code is 2 for a bad option, 3 if output was lost, and 1 if a run read back a wrong value.
The simulated memory is real memory: the largest workload, `--chains 65536 --neighbor 1G`, takes
about 8 GB and 20 seconds on four cores.

## What's proved
These hold whatever the manager asks of the page tables (src/mmu.stet).
- A cached translation always agrees with a fresh walk of the tables.
- No two pages are ever mapped to the same frame. This rests on a check at every fault, which stops
  the program if the allocator offers a frame that's already mapped.
- Every superpage is aligned. It's one entry for one run of frames, so it's contiguous.
- Promotion and demotion never move a page to another frame, or make a dirty page clean.

## What's checked on every run
The workload also runs on a plain array. A checksum of all that it loads has to be the same on each
machine, or there's no report.

## What's only tested
- Reading back through eviction and the backing store, against plain memory.
- That each frame is free, mapped or reserved, and only one of those, and that free blocks merge.
- When to reserve, promote, break up, demote and evict, and the limit on the clock's scan.
- The cache's replacement, the report's numbers and the folding model.
