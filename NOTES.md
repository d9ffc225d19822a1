# Notes

## Open questions
- SPEC.md doesn't say whether a demoted superpage may come back. Here it does, once all of its pages
  have been used again. Otherwise one brief shortage would cost the superpages for the rest of a run.

## Rules that must always hold
1. The workload reads back what it wrote, through every promotion, demotion and eviction.
2. No frame is ever given to two owners, and none is lost.
3. Every superpage is aligned and contiguous, in virtual and in physical memory.
4. A cached translation always agrees with a fresh walk of the tables.
5. A reservation that fills is promoted, and no page is evicted while a frame is free or only reserved.
6. A fault does a bounded amount of work, however large the memory is.
7. The comparison is fair: every run makes the same accesses, and a seed always gives the same report.
