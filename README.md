# superpages

How much do large pages help, and what happens once memory gets tight? This command lets a student of
operating systems find out. It folds a toy protein on an invented machine, with and without a manager
that makes large pages, and compares translation misses, fragmentation and paging. It can also race
rival policies for the manager, and say what each one costs.

## A first run
Build it with `stet build`, which writes tmp/main. With no options, it tries four sizes of memory, in
about a tenth of a second. The report begins like this.

    $ tmp/main
    Folded 1,024 chains in 1,000,000 moves, with seed 1.
    Each run made 46,090,887 accesses, and the checksum of its pages was right.

    Translation, with a cache of 32 entries
    memory  misses without  with the manager  saved
       64M       2,089,747           305,378  85.4%
       28M       2,089,747           305,378  85.4%
       22M       2,089,746         1,177,095  43.7%
       12M       2,089,756         2,089,725   0.0%

So the manager saves most misses with plenty of memory, and none with far too little. The report goes
on with three more tables, and ends with a drawing of the winning chain's last fold. Here are some other
runs to try.

    tmp/main -m 24M -m 20M --tlb 64    # your own sizes, and a larger cache
    tmp/main --neighbor 0 --seed 2     # the workload has the machine to itself
    tmp/main --policy eager            # another way of making superpages, and what it costs
    tmp/main --promote-at 25           # make a superpage before all of its pages are in use
    tmp/main --every-word              # check every word that's read, in a few seconds
    tmp/main --help                    # list all of the options

Each of `--tlb`, `--chains`, `--moves`, `--neighbor`, `--seed` and `--promote-at` may be given only once.
A repeat is refused, even if the values are equal, so comparing two caches takes two runs.
`-m`, `--policy`, `--cost` and `--every-word` can be repeated, but not to name a policy or a price twice.

The exit code is 2 for a bad option, 3 if the report or the help couldn't be written, and 1 if a check
found a bug in the simulator. A closed pipe ends it quietly, with 141.

## The machine
- **Pages** of virtual memory are 4 KiB, and so are the **frames** of physical memory. A page is
  *resident* while it has a frame. Touching one that isn't is a **fault**, which fills a frame with
  zeros, or reads the page in from the **backing store** if it was written out there.
- **Superpages** are 64 KiB or 1 MiB. An **extent** is an aligned run of pages that one entry could map:
  4 KiB, 64 KiB or 1 MiB. It's **promoted** to a superpage once its pages lie in order in a **block**,
  which is an aligned run of frames from a buddy allocator. **Demoting** makes them small pages again.
- **The page tables** have a word for each page, and a superpage's entry is repeated in all of its
  pages' words. An entry is marked *referenced* when it's used, and *dirty* when it's stored to.
- **The translation cache** needs just one entry for a whole superpage, which is how those save misses.
  It's fully associative, and drops its least recently used entry.
- **The workload** races 1,024 copies, or *chains*, of an HP lattice protein, and drops the worse half at
  each of four stages. It has dense data, data that goes cold, and sparse data, each in a *region* of its
  own. A **neighbor** keeps allocating and freeing small buffers, which scatters the free frames.

## The manager
The usual manager follows a policy called `reserve`.
- **Reserving.** The first touch of an empty extent reserves the largest block that fits its region and
  that the buddy allocator has. Each part is promoted as it fills. The reservations for sparse data
  never do.
- **Breaking up.** When no block is free, the oldest reservation of the next size up is split (or of
  the size after that, if there's none), and its unused parts are freed. Age counts from its last
  fault, or from the split that made it.
- **Evicting** begins when every frame holds a page. A *clock* goes around the entries, clearing their
  referenced marks, and evicts the first page that it finds *cold*, which means unmarked. It demotes a
  superpage that's cold. It also demotes those in use, to find their cold parts, but only at two pages'
  worth for each eviction, or all of them each time that a whole memory's worth has been evicted. One
  whose pages are all used again is promoted again.

## Reading the report
Each size of memory has a run without the manager, which is called `off`, and one with it.

| Column | Meaning |
|-|-|
| misses | Accesses that weren't in the translation cache, including those that faulted |
| saved | A share of the same memory's figure without the manager. It's negative for a loss |
| in use, reserved, free | These add up to all of memory. Idle reserved frames are internal fragmentation. All of a superpage counts as in use, even pages that were never touched |
| in superpages | The part of "in use" that superpages map |
| free, scattered | The part of "free" that's outside any whole 1 MiB block: external fragmentation |
| read in, written out | Pages moved from and to the backing store |
| longest scan | The most entries that the clock passed in one fault |
| zeroed, copied | Pages that became resident without being read in, and pages copied into a block. A page may be copied twice. Only a race of policies shows these |
| reserved, broken up | Reservations that were made, and those that were split |
| promoted | Superpages made in a fault, even if they'd been made before |
| promoted again | Those made without a fault, once their pages had all been used again |

## Before you draw a conclusion
**When memory is tight, chance can look like a trend.** `tmp/main -m 24704K` saves 49.5% of misses, and
`tmp/main -m 24708K`, with one more frame, saves 73.2%. With seeds 1 to 6, `tmp/main -m 24M --seed N`
saves from 40.2% to 77.0%, while `tmp/main -m 64M --seed N` only goes from 85.1% to 85.4%. So try
several seeds before you compare sizes or policies where memory is tight.

**The default table isn't a steady state.** `tmp/main -m 22M` saves 43.7% of misses in its million moves,
38.6% with `--moves 10000000`, and 13.3% with `--moves 100000000`. Superpages are made early, while
there are free blocks. But each chain keeps a trace of its moves, which grows, so memory fills and the
clock demotes superpages to find pages to evict. A full machine seldom has a free block to make another.
So a longer run spends more of its time with fewer superpages: they map 28.4% of memory on average in
the shortest of those runs, and 2.2% in the longest.

**The clock can evict a page that's in use.** Once it has passed 64 entries in one fault, it takes the
next page, even if that's referenced and a cold one is resident. Otherwise a fault could sweep all of
memory. A "longest scan" of 64 means that this limit was reached, as it is in `tmp/main -m 22M`. There,
90 of `reserve`'s 1,738 evictions took a referenced page while a cold one was resident. The report
doesn't count those, so the 90 is from a copy of the program that did.

## Racing policies
`--policy NAME` chooses how the manager makes superpages. Each size of memory has a run for each policy
that you name, in the order given.

| Policy | How it makes a superpage |
|-|-|
| `reserve` | It keeps a block for an extent from its first fault, as described above |
| `eager` | A fault zeroes and maps a whole extent: the largest that fits its region, has no page resident or in the backing store, and has a free block |
| `copy` | Each fault gets one frame. If that leaves an extent resident and referenced but out of order, it's copied into a free block: 64 KiB first, and then 1 MiB |

They all have the same clock and demotion, and promote pages that already lie in order. These are two
of a race's tables.

    $ tmp/main -m 64M -m 22M --policy reserve --policy eager --policy copy
    Translation, with a cache of 32 entries
    memory  manager     misses  saved
       64M      off  2,089,747      -
            reserve    305,378  85.4%
              eager    124,892  94.0%
               copy    305,378  85.4%
       22M      off  2,089,746      -
            reserve  1,177,095  43.7%
              eager  1,173,495  43.8%
               copy  1,334,810  36.1%

    Cost in cycles, at miss=30 fault=2000 zero=500 copy=1000 transfer=50000
    memory  manager      misses      faults     zeroing    copying    transfers        total  saved
       64M      off  62,692,410  76,848,000  19,212,000          0            0  158,752,410      -
            reserve   9,161,340  76,848,000  19,212,000          0            0  105,221,340  33.7%
              eager   3,746,760  66,552,000  20,748,000          0            0   91,046,760  42.6%
               copy   9,161,340  76,848,000  19,212,000  8,256,000            0  113,477,340  28.5%
       22M      off  62,692,380  78,262,000  19,212,000          0  102,650,000  262,816,380      -
            reserve  35,312,850  79,040,000  19,212,000          0  141,700,000  275,264,850  -4.7%
              eager  35,204,850  71,840,000  19,212,000          0  141,700,000  267,956,850  -2.0%
               copy  40,044,300  79,018,000  19,212,000  6,960,000  140,600,000  285,834,300  -8.8%

So at these prices every policy pays with plenty of memory, and none does at 22M.

**The costs include the neighbor's faults,** which superpages can't save, since its buffers are too
small for one. To see the folding program alone, add `--neighbor 0`. `tmp/main -m 64M --policy reserve`
saves 33.7% of the cost, but 72.4% with `--neighbor 0`. A smaller neighbor refills its buffers just as
often, so with `--neighbor 32K` the saving is still only 34.8%.

**The prices are invented,** and weren't measured on any real machine. `--cost NAME=CYCLES` sets one to
a whole number from 0 to 100000000. By itself, it implies `--policy reserve`.

| Name | Default | Paid for each |
|-|-|-|
| miss | 30 | miss |
| fault | 2000 | fault |
| zero | 500 | page that becomes resident without being read in |
| copy | 1000 | page copied |
| transfer | 50000 | page read in or written out |

## Promoting early
With `--promote-at PERCENT`, `reserve` doesn't wait for a reservation to fill. PERCENT is a whole number
from 1 to 100, and is 100 by default. After a fault in a reservation, `reserve` looks at the 64 KiB
around the page, and then at the whole reservation if that's 1 MiB. Each is promoted if at least that
percentage of its pages are resident, so 25 takes 4 pages of 16, and 26 takes 5. The pages that it lacks
are zeroed in their reserved frames. They count as zeroed and in use, and not as faults. An extent has
to wait while it lacks a page that's in the backing store, since zeroing that would lose it. The
report's third line gives the percentage.

    $ tmp/main -m 64M -m 22M --promote-at 25
    Folded 1,024 chains in 1,000,000 moves, with seed 1.
    Each run made 46,090,887 accesses, and the checksum of its pages was right.
    Reserved extents were promoted once 25% full.

    Translation, with a cache of 32 entries
    memory  misses without  with the manager  saved
       64M       2,089,747           126,132  94.0%
       22M       2,089,746         1,173,747  43.8%

That's nearly as few misses as `eager` has. The option works with `--policy`, `--cost` and `--every-word`,
and only changes the rows for `reserve`. It's refused if policies are chosen and that isn't one of them.

## How it's simulated
The counts are exactly those of running the workload on each machine, an access at a time. The *plain
simulator* in src/plain does just that, and is kept for the tests. An ordinary run does less:
- The workload runs once, and the machines replay it side by side (src/pipeline.stet).
- A move's accesses are replayed as one *visit* to each of its pages (src/visit.stet), and most visits
  are translated many at a time, in a *batch*. The accesses are only made one by one if the move
  faults, causes a promotion, or uses more pages than the cache holds.
- A frame holds one word, which stands for all of a page's contents (src/ram.stet). A visit that
  stores adds to that word, every visit reads it, and it goes to and from the backing store.

With `--every-word`, each machine holds all 1,024 words of each page, in its frames and its backing
store. The *word workload* (src/words) runs on it an access at a time, and folds with the values that
it gets back. The larger the workload, the fewer machines run at once, so the largest uses one core.

Either way, the manager is the same code. A fault starts in src/machine.stet, and src/machine/ has a file
for each policy and one for the clock.

These times are on four cores.

| Options | Accesses in each run | Time | Memory |
|-|-|-|-|
| None | 46 million | 0.08 s | 8 MB |
| All three policies | 46 million | 0.1 s | 13 MB |
| `--chains 4096 --moves 2000000 --neighbor 32M`, six sizes from 256M to 48M, `--tlb` 64 or 1536 | 115 million | 0.2 s | 20 MB |
| `--chains 65536 --neighbor 1G`, the largest workload | 395 million | 3 s | 115 MB |
| `--every-word` | 46 million | 3 s | 310 MB |
| `--every-word --chains 65536 --neighbor 1G` | 395 million | 2 minutes | 5.8 GB |

## What's checked on every run
*Flat memory* is an array with no machine behind it, which says what a machine has to read.
- The workload's visits are also made to flat memory, with a word for each page. A checksum of all
  that they read has to be the same on each machine, or there's no report.
- With `--every-word`, each load on each machine, the neighbor's too, is compared with flat memory
  that has had the same stores. Then the results are compared with an ordinary run's. The first
  difference ends it with no report, and one line that says whether a word or the results were wrong.
  That names the first machine that differed, unless it's the folds or the number of accesses that do.
- Each batch checks that its visits get separate places in the cache's order, and that it hasn't
  dropped more entries than there were. The cache's proofs rest on that, and a failure is a crash.
- Each early promotion checks that its pages are all referenced and lie in order, and crashes if not.
  The proof that an extent is promoted early rests on that.

## What's proved
`stet prove` shows that these rules hold in any run that doesn't crash: for any workload, any size of
memory or cache, and any `--promote-at`, under every policy and without the manager. They hold with and
without `--every-word`, except where one is named. The next section has what they leave out.

**Reading back, with `--every-word`** (src/machine.stet, src/words/checked.stet, src/every_word.stet).
- A load gives the last value stored at its address, or zero if there's been none since the start or
  since its page was freed. That's through every fault, eviction, promotion, copy and demotion.
- The check on each load lets no word through that differs from the one in flat memory.
- A report only says that every word was right if each machine's counts, use of memory, folds and
  number of accesses were the ordinary run's. That comparison never fails when they are.

**Reading back, in an ordinary run** (src/machine.stet, src/machine/replay.stet, src/ram.stet).
- A visit reads what it would have in flat memory, through every fault, eviction, promotion, copy,
  demotion and freeing of a page. Evicting a clean page without writing it out loses nothing.
- The checksum shows one missing visit, one wrong word, or two visits in a row that find each other's
  words. More errors than that could still cancel out by chance.

**Frames** (src/allocator.stet, src/buddy.stet, src/mmu.stet, src/machine/clock.stet).
- Each frame is free, or holds one page, or is reserved for one page, and is only one of those. So
  none has two owners, and none is lost. The allocator and the page tables agree on who has which.
- No page is evicted while a frame is free or only reserved.
- The clock stops at no more than 130 frames to choose a page to evict.

**Superpages** (src/mmu.stet).
- Every superpage is aligned and contiguous.
- Demotion, and the promotion of pages that lie in order, never move a page to another frame, or make a
  dirty page clean.
- A try at promoting an extent succeeds if its pages are all referenced and lie in order in aligned
  frames, unless it's part of a larger superpage.

**Each policy** (src/machine.stet, src/machine/, src/mmu.stet).
- None evicts a page, or reads one in, to make a superpage. A fault evicts at most one page, and no page
  but the one that faulted comes back from the backing store.
- `reserve` never moves a resident page. At `--promote-at 100`, a fault makes no other page resident.
- Early promotion only adds pages of the faulting page's reservation, and none that's in the backing
  store. It leaves an extent alone if that isn't full enough, or lacks a page that's in the backing
  store. Any other that it looks at is promoted.
- `eager` never reserves, and never moves a resident page. The pages that it maps together are
  referenced and clean, and none of them was resident or in the backing store.
- `copy` never reserves, and a fault makes no other page resident. It only moves pages in a fault, to a
  block that held none, and a dirty page stays dirty.

**The cache** (src/mmu.stet, src/tlb.stet).
- Every translation, whether it hits or misses, gives the frame that a fresh walk of the tables does.
  That's because the simulated cache only lists extents, and frames always come from the tables.
- No entry goes stale. The tables still map its extent at that size, with the referenced mark set, and
  no page changes frames while it's cached.
- Outside a batch, a translation hits just when its extent is cached. Its entry becomes the newest, and
  the others keep their order. A hit drops nothing, and a miss drops at most the oldest entry.
- A batch caches only the extents that it uses, and makes them newer than the rest, which are dropped
  oldest first.

## What's only tested
`stet test --scripts` tries these on chosen and random inputs. None of them is proved.

**The report.**
- Its numbers are right, including the counts of misses and faults, the costs and the results of the
  folding model. test/reports.sh compares whole reports, and test/readme.sh checks the samples and
  figures above.
- The results are those of the plain simulator. This covers that each machine makes all of the
  workload's visits, that those stand for its accesses, and that the threads' timing doesn't matter.
- A run's counts don't depend on the prices or on the other policies. `--promote-at` changes only
  `reserve`'s rows, and no count at 100.

**The manager's choices.**
- It reserves, promotes, breaks up, demotes and evicts when it should, and free blocks merge.
- `eager` takes the right extent, and `copy` copies at the right faults. Early promotion looks at the
  right extents, and counts their resident pages correctly.
- A lasting shortage evicts the cold parts of every superpage.

**The cache.**
- It holds as many entries as it should, and has the misses of a simple list. That covers which of a
  batch's visits miss, the order of the batch's own entries, and how many entries it drops.

**The checks.**
- Flat memory gets every store and discard, and a wrong word then stops the whole command.
  test/planted_bugs.sh builds the program with seven bugs in turn, and each has to be noticed.
- `--every-word` passes, and changes only the report's second line. slow/largest.sh tries that on the
  largest workload, and is run by hand, with `PROGRAM=tmp/main`.

**The command and its speed.**
- No run crashes. Only exact sizes are accepted, repeats are refused, and lost output ends with 3.
- A race of all three policies takes under a second.
- A fault doesn't sweep memory, under any policy. test/fault_cost.stet fails if faults take 8 times as
  long on a machine with 512 times the frames. That leaves out the cache's own upkeep (see NOTES.md).
