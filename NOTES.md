# Notes

## Open questions
None.

## Rules that must always hold
These hold under every policy.
1. The workload reads back what it wrote, through every promotion, copy, demotion and eviction. A word
   is zero if nothing has been written there since the start, or since its page was freed. With
   `--every-word`, there's a report only if every load on every machine kept this rule.
2. No frame is ever given to two owners, and none is lost.
3. Every superpage is aligned and contiguous, in virtual and in physical memory.
4. A cached translation always agrees with a fresh walk of the tables.
5. Only `reserve` reserves, and a reservation that fills is promoted.
6. Only `copy` moves a page, and only in a fault.
7. No page is evicted while a frame is free or only reserved, and none is evicted or read in to make a
   superpage.
8. A fault does a bounded amount of work, however large the memory is.
9. The comparison is fair. Every run makes the same accesses and folds, and a seed always gives the same
   report. A run's counts never depend on the prices, the other policies chosen or `--every-word`, and
   only those of `reserve` depend on `--promote-at`.
10. No value on a command line that gives a report is ignored: each is checked, and used.

## Other rules that a user would notice
- The machine has 4 GiB each of physical and virtual addresses. So `--memory` is at most 4G,
  `--chains` at most 65,536 and `--neighbor` at most 1G.
- A size has to be exactly a multiple of 4K, however it's written, and K is 1,024. One whose
  significant digits, times its unit, come to more than about 38 digits is refused too.
- A command line that has both a repeat and `--help` may get either the help or the refusal.
- The default sizes of memory suit the default workload, and don't change with `--chains`.
- The neighbor's size is rounded up to 32K. Its accesses and misses are in the report's counts, but it
  never changes the folds.
- A 1 MiB reservation that fills counts as 17 promotions: its 16 parts, and then the whole. If it's
  promoted early, the parts that were still small aren't counted.
- The parts of a reservation that's broken up aren't promoted early until their next fault.
- If a 64 KiB reservation's early promotion leaves its 1 MiB extent full and in order, that's promoted too.
- A page that was only ever read, or has been freed, isn't in the backing store, so `eager` or
  `--promote-at` may zero it again as part of a superpage.
- If copying 64 KiB leaves its 1 MiB extent in order, that's promoted with no more copying.
- If `copy` finds no block, it only tries again at the next fault in that extent, and a full extent has
  none until it loses a page.
- Copying a 64 KiB superpage into a 1 MiB one doesn't count as a demotion.
- A 1 MiB superpage is demoted straight to small pages, and a part comes back only after the clock has
  passed it. So if the shortage ends first, the other parts stay small however much they're used.
- "No sweep of all memory on a fault" doesn't cover the simulated cache's own upkeep. Any translation
  may tidy the cache's log, in time that grows with `--tlb`, and about one in 2 billion clears a word
  for each page.
- A superpage has one dirty bit, so after a demotion all of its pages are written out if any changed.
- Freeing a page demotes its superpage, and gives up its reservation. Only a reservation that's split
  for lack of a free block counts as "broken up".
- A store to a clean page that's in the cache sets its dirty bit without counting as a miss.
- With `--every-word`, a wrong checksum in the ordinary run counts as a wrong word. An address in a
  bug's message is virtual, and counts words.
- A bug's message names the policy only with `--policy` or `--cost`, as the report does.
- Fragmentation is sampled every 65,536 accesses, and at the end.
