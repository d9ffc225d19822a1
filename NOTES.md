# Notes

## Open questions
- SPEC.md doesn't say whether a demoted superpage may come back. Here it does, once all of its pages
  have been used again. Otherwise one brief shortage would cost the superpages for the rest of a run.
- Should a 1 MiB superpage be demoted to sixteen of 64 KiB? Here it goes straight to small pages, and
  a part comes back only after the clock has passed it. So if the shortage ends first, the other
  parts stay small however much they're used. Demoting in steps would keep more superpages.
- Should the reservation that has gone longest without a fault always be broken up first? Here a new
  one of 64 KiB goes before an old one of 1 MiB, and the parts of a split count as new. Going by the
  last fault alone would change the reports for tight memory.
- SPEC.md says that the workload reads back what it wrote, but not how finely that's simulated. For
  speed, one word stands for each page's contents, so the check finds a page that's lost, stale or
  mixed up, and a machine doesn't hold the protein's own data. Only the tests' plain simulator does.
  The report's "read back what it wrote" is about that one word. Is that enough?
- Does "no sweep of all memory on a fault" cover the simulated cache's upkeep? Here it doesn't. Any
  translation may tidy the cache's log, in time that grows with `--tlb`, and about one in 2 billion
  clears a word for each page. Clearing those words as it goes made a run 6% slower.

## Rules that must always hold
1. The workload reads back what it wrote, through every promotion, demotion and eviction.
2. No frame is ever given to two owners, and none is lost.
3. Every superpage is aligned and contiguous, in virtual and in physical memory.
4. A cached translation always agrees with a fresh walk of the tables.
5. A reservation that fills is promoted, and no page is evicted while a frame is free or only reserved.
6. A fault does a bounded amount of work, however large the memory is.
7. The comparison is fair: every run makes the same accesses, and a seed always gives the same report.

## Other rules that a user would notice
- The machine has 4 GiB each of physical and virtual addresses. So `--memory` is at most 4G,
  `--chains` at most 65,536 and `--neighbor` at most 1G. Sizes are multiples of 4K, and K is 1,024.
- The default sizes of memory suit the default workload, and don't change with `--chains`.
- The neighbor's size is rounded up to 32K. Its accesses, misses and faults are in the report's
  counts, but it never changes the folds.
- A page is never copied to make a superpage, so a machine that's always full seldom makes new ones.
- Pages that happen to lie in order in aligned frames are promoted too, even with no reservation.
- A 1 MiB reservation that fills counts as 17 promotions: its 16 parts, and then the whole.
- A superpage has one dirty bit, so after a demotion all of its pages are written out if any changed.
- Freeing a page demotes its superpage, and gives up its reservation. Only a reservation that's split
  for lack of a free block counts as "broken up".
- A store to a clean page that's in the cache sets its dirty bit without counting as a miss.
- Fragmentation is sampled every 65,536 accesses, and at the end.
