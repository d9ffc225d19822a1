# superpages

How much do large pages help, and what happens once memory gets tight? This command folds a toy
protein on an invented machine, with and without a superpage manager, and compares translation
misses, fragmentation and paging. It can also race rival policies, and say what each one costs.

    stet build
    tmp/main                           # four sizes of memory, in a tenth of a second
    tmp/main -m 24M -m 20M --tlb 64    # your own sizes, and a larger cache
    tmp/main --neighbor 0 --seed 2     # the workload has the machine to itself
    tmp/main --every-word              # check every word that's read, in a few seconds
    tmp/main --policy eager            # another way of making superpages, and what it costs
    tmp/main --promote-at 25           # promote a reservation before it's full
    tmp/main --help

Each of `--tlb`, `--chains`, `--moves`, `--neighbor`, `--seed` and `--promote-at` may be given only once.
A repeat is refused with status 2, even if the values are equal, so comparing two caches takes two runs.
`-m`, `--policy`, `--cost` and `--every-word` can be repeated, but not to name a policy or a price twice.

The first report begins like this, and ends with a drawing of the winning chain's last fold.

    $ tmp/main
    Folded 1,024 chains in 1,000,000 moves, with seed 1.
    Each run made 46,090,887 accesses, and the checksum of its pages was right.

    Translation, with a cache of 32 entries
    memory  misses without  with the manager  saved
       64M       2,089,747           305,378  85.4%
       28M       2,089,747           305,378  85.4%
       22M       2,089,746         1,177,095  43.7%
       12M       2,089,756         2,089,725   0.0%

## Promoting early
`--promote-at PERCENT` takes a whole number from 1 to 100, and is 100 by default. After a fault in a
reservation, `reserve` looks at the 64 KiB around the page, and then at the whole reservation if that's
1 MiB. Each is promoted if at least that percentage of its pages are resident, so 25 takes 4 pages of
16, and 26 takes 5. The pages that it lacks are zeroed in their reserved frames. They count as zeroed
and in use, and not as faults. An extent has to wait while it lacks a page that's in the backing store,
since zeroing that would lose it, and nothing is read in to make a superpage.

The report's third line gives the percentage.

    $ tmp/main -m 64M -m 22M --promote-at 25
    Folded 1,024 chains in 1,000,000 moves, with seed 1.
    Each run made 46,090,887 accesses, and the checksum of its pages was right.
    Reserved extents were promoted once 25% full.

    Translation, with a cache of 32 entries
    memory  misses without  with the manager  saved
       64M       2,089,747           126,132  94.0%
       22M       2,089,746         1,173,747  43.8%

That's nearly as few misses as `eager` has. It works with `--policy`, `--cost` and `--every-word`, and
only changes the rows for `reserve`. It's refused if policies are chosen and that isn't one of them.

## Racing policies
`--policy NAME` can be repeated. Each size of memory has a run without the manager, which is called
`off`, and then one for each policy, in the order given.

| Policy | How it makes a superpage |
|-|-|
| `reserve` | The usual manager. It keeps a block for an extent from its first fault, and promotes it once it fills, or reaches `--promote-at` |
| `eager` | A fault zeroes and maps a whole extent: the largest that fits its region, has no page resident or in the backing store, and has a free block |
| `copy` | Each fault gets one frame. If that leaves an extent resident and referenced but out of order, it's copied into a free block: 64 KiB first, and then 1 MiB |

They all have the same clock and demotion, and promote pages that already lie in order. These are two
of a race's tables.

    $ tmp/main -m 64M -m 22M --policy reserve --policy eager --policy copy
    Translation, with a cache of 32 entries
    memory  manager     misses  saved
       64M      off  2,089,747      -
            reserve    305,378  85.4%
              eager    124,892  94.0%
               copy    305,378  85.4%
       22M      off  2,089,746      -
            reserve  1,177,095  43.7%
              eager  1,173,495  43.8%
               copy  1,334,810  36.1%

    Cost in cycles, at miss=30 fault=2000 zero=500 copy=1000 transfer=50000
    memory  manager      misses      faults     zeroing    copying    transfers        total  saved
       64M      off  62,692,410  76,848,000  19,212,000          0            0  158,752,410      -
            reserve   9,161,340  76,848,000  19,212,000          0            0  105,221,340  33.7%
              eager   3,746,760  66,552,000  20,748,000          0            0   91,046,760  42.6%
               copy   9,161,340  76,848,000  19,212,000  8,256,000            0  113,477,340  28.5%
       22M      off  62,692,380  78,262,000  19,212,000          0  102,650,000  262,816,380      -
            reserve  35,312,850  79,040,000  19,212,000          0  141,700,000  275,264,850  -4.7%
              eager  35,204,850  71,840,000  19,212,000          0  141,700,000  267,956,850  -2.0%
               copy  40,044,300  79,018,000  19,212,000  6,960,000  140,600,000  285,834,300  -8.8%

So at these prices every policy pays with plenty of memory, and none does at 22M.

**The costs include the neighbor's faults,** which superpages can't save, since its buffers are too
small for one. To see the folding program alone, add `--neighbor 0`. `tmp/main -m 64M --policy reserve`
saves 33.7% of the cost, but 72.4% with `--neighbor 0`. A smaller neighbor refills its buffers just as
often, so with `--neighbor 32K` the saving is still only 34.8%.

**The prices are invented,** and weren't measured on any real machine. `--cost NAME=CYCLES` sets one to
a whole number from 0 to 100000000, and can be repeated. By itself, it implies `--policy reserve`.

| Name | Default | Paid for each |
|-|-|-|
| miss | 30 | miss |
| fault | 2000 | fault |
| zero | 500 | page that becomes resident without being read in |
| copy | 1000 | page copied |
| transfer | 50000 | page read in or written out |

## The machine
- **Pages** are 4 KiB, and superpages are 64 KiB or 1 MiB. The page tables have a word for each
  page, and a superpage's entry is repeated in all of its pages' words.
  The translation cache is fully associative, and drops its least recently used entry.
- **Reserving** is only done by `reserve`. The first touch of an empty, aligned extent reserves the
  largest run of frames that fits its region and that the buddy allocator has. Each part is
  **promoted** as it fills, or sooner with `--promote-at`.
- **Breaking up.** When no block is free, the oldest reservation of the next size up is split (or of
  the size after that, if there's none), and its unused parts are freed. Age counts from its last
  fault, or from the split that made it. Nothing is evicted while a reservation is left.
- **Evicting** is by a clock, which passes at most 64 entries in one fault. It **demotes** a superpage
  that's cold. It also demotes those in use, to find their cold parts, but only at two pages' worth
  for each eviction, or all of them each time that a whole memory's worth has been evicted. One
  whose pages are all used again is promoted again.
- **The workload** races 1,024 copies of an HP lattice protein, and drops the worse half at each of
  four stages. It has dense data, data that goes cold, and sparse data whose reservations never fill.
  A **neighbor** keeps allocating and freeing small buffers, which scatters the free frames.

## Reading the report
| Column | Meaning |
|-|-|
| misses | Accesses that weren't in the translation cache, including those that faulted |
| saved | A share of the same memory's figure without the manager. It's negative for a loss |
| in use, reserved, free | These add up to all of memory. Idle reserved frames are internal fragmentation. All of a superpage counts as in use, even pages that were never touched |
| in superpages | The part of "in use" that superpages map |
| free, scattered | The part of "free" that's outside any whole 1 MiB block: external fragmentation |
| read in, written out | Pages moved from and to the backing store. A first touch is just filled with zeros |
| longest scan | The most entries that the clock passed in one fault. 64 means that it reached its limit (see below) |
| zeroed, copied | Pages that became resident without being read in, and pages copied into a block. A page may be copied twice |
| promoted | Superpages made in a fault, even if they'd been made before |
| promoted again | Those made without a fault, once their pages had all been used again |

The exit code is 2 for a bad option, 3 if the report or the help couldn't be written, and 1 if a check
found a bug in the simulator. A closed pipe ends it quietly, with 141.

## Before you draw a conclusion
**When memory is tight, chance can look like a trend.** `tmp/main -m 24704K` saves 49.5% of misses, and
`tmp/main -m 24708K`, with one more frame, saves 73.2%. With seeds 1 to 6, `tmp/main -m 24M --seed N`
saves from 40.2% to 77.0%, while `tmp/main -m 64M --seed N` only goes from 85.1% to 85.4%. So try
several seeds before you compare sizes or policies where memory is tight.

**The default table isn't a steady state.** `tmp/main -m 22M` saves 43.7% of misses in its million moves,
38.6% with `--moves 10000000`, and 13.3% with `--moves 100000000`. Superpages are made early, while
there are free blocks. But each chain keeps a trace of its moves, which grows, so memory fills and the
clock demotes superpages to find pages to evict. A full machine seldom has a free block to make another.
So a longer run spends more of its time with fewer superpages: they map 28.4% of memory on average in
the shortest of those runs, and 2.2% in the longest.

**The clock can evict a page that's in use.** Once it has passed 64 entries in one fault, it takes the
next page, even if that's referenced and a cold one is resident. Otherwise a fault could sweep all of
memory. A "longest scan" of 64 means that this limit was reached, as it is in `tmp/main -m 22M`. There,
90 of `reserve`'s 1,738 evictions took a referenced page while a cold one was resident. The report
doesn't count those, so the 90 is from a copy of the program that did.

## How it's simulated
The counts are exactly those of running the workload on each machine, an access at a time. That
plain simulator is kept for the tests, in src/plain. An ordinary run does less:
- The workload runs once, and the machines replay it side by side (src/pipeline.stet).
- A move's accesses are replayed as one visit to each of its pages (src/visit.stet). They're only made
  one by one if the move faults, causes a promotion, or uses more pages than the cache holds.
- A frame holds one word, which stands for all of a page's contents (src/ram.stet). A visit that
  stores adds to that word, every visit reads it, and it goes to and from the backing store.

With `--every-word`, each machine holds all 1,024 words of each page, in its frames and its backing
store. The plain workload (src/words) runs on it an access at a time, and folds with the values that
it gets back. The manager is the same code as in an ordinary run. The larger the workload, the fewer
machines run at once, so the largest uses one core.

These times are on four cores.

| Options | Accesses in each run | Time | Memory |
|-|-|-|-|
| None | 46 million | 0.08 s | 8 MB |
| All three policies | 46 million | 0.1 s | 13 MB |
| `--chains 4096 --moves 2000000 --neighbor 32M`, six sizes from 256M to 48M, `--tlb` 64 or 1536 | 115 million | 0.2 s | 20 MB |
| `--chains 65536 --neighbor 1G`, the largest workload | 395 million | 3 s | 115 MB |
| `--every-word` | 46 million | 3 s | 310 MB |
| `--every-word --chains 65536 --neighbor 1G` | 395 million | 2 minutes | 5.8 GB |

## What's proved
These rules hold for any workload, any size of memory or cache, and any `--promote-at`, under every
policy and without the manager. They hold with and without `--every-word`, except where one is named.
They share two gaps:
- No number in the report is proved. The counts of misses, faults and the rest are only tested.
- They say nothing of a run that crashes (a panic). That none does is only tested.

An *extent* is an aligned 4 KiB, 64 KiB or 1 MiB of virtual memory. A *visit* stands for one or more
accesses to a page, and an ordinary run translates most visits many at a time, in a *batch*.

**Reading back, with `--every-word`** (src/machine.stet, src/words/checked.stet, src/every_word.stet).
- A load gives the last value stored at its address, or zero if there's been none since the start or
  since its page was freed. That's through every fault, eviction, promotion, copy and demotion.
- The check on each load lets no word through that differs from the one in a plain array.
- A report only says that every word was right if each machine's counts, use of memory, folds and
  number of accesses were the ordinary run's. That comparison never fails when they are.

**Reading back, in an ordinary run** (src/machine.stet, src/ram.stet). Here one word stands for a page.
- A visit reads what it would have in a plain array, through every fault, eviction, promotion, copy,
  demotion and freeing of a page. Evicting a clean page without writing it out loses nothing.
- That a machine makes all of the workload's visits isn't proved, but each run checks it by a checksum.
- The checksum shows one missing visit, one wrong word, or two visits in a row that find each other's
  words. More errors than that could still cancel out by chance.

**Frames** (src/allocator.stet, src/buddy.stet, src/mmu.stet).
- Each frame is free, or holds one page, or is reserved for one page, and is only one of those. So
  none has two owners, and none is lost. The allocator and the page tables agree on who has which.
- No page is evicted while a frame is free or only reserved.
- The clock's hand stops at no more than 130 frames to choose a page to evict. That the rest of a
  fault is quick is only tested.

**Superpages** (src/mmu.stet).
- Every superpage is aligned and contiguous.
- Demotion, and the promotion of pages that lie in order, never move a page to another frame, or make a
  dirty page clean.
- A try at promoting an extent succeeds if its pages are all referenced and lie in order in aligned
  frames, unless it's part of a larger superpage. That the manager tries when it should is only tested.

**Each policy** (src/machine.stet, src/mmu.stet). As well as all of the above:
- None evicts a page, or reads one in, to make a superpage. A fault evicts at most one page, and only
  if every frame held one. No page but the one that faulted comes back from the backing store.
- `reserve` never moves a resident page. At `--promote-at 100`, a fault makes no other page resident.
- Early promotion only adds pages of the faulting page's reservation, and none that's in the backing
  store. It leaves an extent alone if that isn't full enough, or lacks a page that's in the backing
  store. Any other that it looks at is promoted, which rests on a check made each time (see below).
- `eager` never reserves, and never moves a resident page. The pages that it maps together are
  referenced and clean, and none of them was resident or in the backing store.
- `copy` never reserves, and a fault makes no other page resident. It only moves pages in a fault, to a
  block that held none, and a dirty page stays dirty.

Which extent `eager` takes, and which faults make `copy` copy, are only tested. So are which extents
early promotion looks at, and the count of their resident pages.

**The cache** (src/mmu.stet, src/tlb.stet).
- Every translation, whether it hits or misses, gives the frame that a fresh walk of the tables does.
  That's because the simulated cache only lists extents, and frames always come from the tables.
- No entry goes stale. The tables still map its extent at that size, with the referenced bit set, and
  no page changes frames while it's cached.
- Outside a batch, a translation hits just when its extent is cached. Its entry becomes the newest, and
  the others keep their order. A hit drops nothing, and a miss drops at most the oldest entry.
- A batch caches only the extents that it uses, and makes them newer than the rest, which are dropped
  oldest first. Which of its visits miss, the order of its own entries, and how many entries it drops
  are only tested.

## What's checked on every run
- The workload's visits are also made to a plain array, with a word for each page. A checksum of all
  that they read has to be the same on each machine, or there's no report.
- With `--every-word`, each load on each machine, the neighbor's too, is compared with a plain array
  that has had the same stores. Then the results are compared with an ordinary run's. The first
  difference ends it with no report, and one line that says whether a word or the results were wrong.
  That names the first machine that differed, unless it's the folds or the number of accesses that do.
- Each batch checks that its visits get separate places in the cache's order, and that it hasn't
  dropped more entries than there were. The cache's proofs rest on that, and a failure is a panic.
- Each early promotion checks that its pages are all referenced and lie in order, and panics if not.

## What's only tested
- That the results are those of the plain simulator, which has all 1,024 words of each page. This
  covers summing up a move's accesses as visits, and that the threads' timing doesn't matter.
- That the plain array gets every store and discard, and that a wrong word then stops the whole
  command. test/planted_bugs.sh builds the program with seven bugs in turn, and each has to be noticed.
- That `--every-word` passes, and changes only the report's second line. slow/largest.sh tries that on
  the largest workload, and is run by hand, with `PROGRAM=tmp/main`.
- That only exact sizes are accepted, that repeats are refused as above, and that lost output ends with 3.
- The count of misses, and that the cache holds as many entries as it should, against a plain list.
- When to reserve, promote, break up and demote, which page to evict, and that free blocks merge.
- That a run's counts don't depend on the prices or on the other policies, that the costs are right, and
  that a race of all three takes under a second.
- That `--promote-at` changes only `reserve`'s rows, and no count at 100.
- That a lasting shortage evicts the cold parts of every superpage.
- That a fault doesn't sweep memory, under any policy. test/fault_cost.stet fails if faults take 8 times
  as long on a machine with 512 times the frames. That leaves out the cache's own upkeep (see NOTES.md).
- The report's numbers, including the samples above, and the folding model.
