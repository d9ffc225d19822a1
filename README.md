# superpages

How much do large pages help, and what happens once memory gets tight? This command folds a toy
protein on an invented machine, with and without a superpage manager, and compares translation
misses, fragmentation and paging.

    stet build
    tmp/main                           # four sizes of memory, in a tenth of a second
    tmp/main -m 24M -m 20M --tlb 64    # your own sizes, and a larger cache
    tmp/main --neighbor 0 --seed 2     # the workload has the machine to itself
    tmp/main --help

The first report begins like this, and ends with a drawing of the best fold.

    Folded 1,024 chains in 1,000,000 moves, with seed 1.
    Each run made 46,090,887 accesses, and read back what it wrote.

    Translation, with a cache of 32 entries
    memory  misses without  with the manager  saved
       64M       2,089,747           305,378  85.4%
       28M       2,089,747           305,378  85.4%
       22M       2,089,746         1,177,095  43.7%
       12M       2,089,756         2,089,725   0.0%

## The machine
- **Pages** are 4 KiB, and superpages are 64 KiB or 1 MiB. The page tables have a word for each
  page, and a superpage's entry is repeated in all of its pages' words.
  The translation cache is fully associative, and drops its least recently used entry.
- **Reserving.** The first touch of an empty, aligned extent reserves the largest run of frames that
  fits its region and that the buddy allocator has. Each part is **promoted** as it fills.
- **Breaking up.** When no block is free, the reservation that has gone longest without a fault is
  split, and its unused parts are freed. Nothing is evicted while a reservation is left.
- **Evicting** is by a clock, which passes at most 64 entries in one fault. It **demotes** a superpage
  that's cold. It also demotes those in use, to find their cold parts, but only at two pages' worth
  for each eviction. One whose pages are all used again is promoted again.
- **The workload** races 1,024 copies of an HP lattice protein, and drops the worse half at each of
  four stages. It has dense data, data that goes cold, and sparse data whose reservations never fill.
  A **neighbor** keeps allocating and freeing small buffers, which scatters the free frames.

## Reading the report
| Column | Meaning |
|-|-|
| misses | Accesses that weren't in the translation cache, including those that faulted |
| in use, reserved, free | These add up to all of memory. Idle reserved frames are internal fragmentation |
| in superpages | The part of "in use" that superpages map |
| free, scattered | The part of "free" that's outside any whole 1 MiB block: external fragmentation |
| read in, written out | Pages moved from and to the backing store. A first touch is just filled with zeros |
| longest scan | The most entries that the clock passed in one fault |

The exit code is 2 for a bad option, 3 if output was lost, and 1 if a run read back a wrong value.

## How it's simulated
The counts are exactly those of running the workload on each machine, an access at a time. That
plain simulator is kept for the tests, in src/plain. The real one does less:
- The workload runs once, and the machines replay it side by side (src/pipeline.stet).
- A move's accesses are replayed as one visit to each of its pages (src/visit.stet). They're only made
  one by one if the move faults, causes a promotion, or uses more pages than the cache holds.
- A frame holds one word, which stands for all of a page's contents (src/ram.stet). A visit that
  stores adds to that word, every visit reads it, and it goes to and from the backing store.

These times are on four cores.

| Options | Accesses in each run | Time | Memory |
|-|-|-|-|
| None | 46 million | 0.08 s | 8 MB |
| `--chains 4096 --moves 2000000 --neighbor 32M`, six sizes from 256M to 48M, `--tlb` 64 or 1536 | 115 million | 0.2 s | 20 MB |
| `--chains 65536 --neighbor 1G`, the largest workload | 395 million | 3 s | 115 MB |

## What's proved
These hold whatever the manager asks of the page tables (src/mmu.stet).
- Every translation, whether it hits or misses, gives the frame that a fresh walk of the tables does.
  The cache keeps no copies that could go stale, only a record of which entries it holds.
- No two pages are ever mapped to the same frame. This rests on a check at every fault, which stops
  the program if the allocator offers a frame that's already mapped.
- Every superpage is aligned and contiguous.
- Promotion and demotion never move a page to another frame, or make a dirty page clean.

## What's checked on every run
The workload's visits are also made to a plain array, with a word for each page. A checksum of all
that they read has to be the same on each machine, or there's no report.

## What's only tested
- That the results are those of the plain simulator, which has all 1,024 words of each page.
- Reading back through eviction and the backing store, against plain memory.
- That each frame is free, mapped or reserved, and only one of those, and that free blocks merge.
- When to reserve, promote, break up, demote and evict, and the limit on the clock's scan.
- Which accesses count as misses: the cache's replacement, and that it drops an entry that's unmapped,
  promoted, demoted or passed by the clock.
- The report's numbers and the folding model.
