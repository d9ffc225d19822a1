# Reviews

## 2027-01-07, at 45d6908: no bug found

### What was tried
- About 16,000 random workloads, each in up to three sizes of memory, under all three policies with
  `--promote-at` and `--every-word`. They leaned to the edges: 1 to 9 cache entries, 15 to 17 and 255 to
  257 frames, memory that only just fits, and percentages on either side of a whole page. None panicked
  or read a wrong word. The option never changed another row or the fold, and 100 changed no count.
  The costs and shares added up, and each drawing had the contacts that its report gave.
- About 110 odd or bad command lines. Each was read exactly, or refused with status 2.
- A billion moves, which is enough to set the cache's clock back. `--every-word` agreed with the
  ordinary run, through 19.6 billion accesses.
- The largest workload with `--tlb` 1 and 1000000 (under 5 s), one frame (1 s), and 500 sizes at once
  (14 s), each under all three policies.
- One to four cores, which gave the same report. A full disk, a closed output and a closed pipe.

### For the owner to decide
None of these breaks SPEC.md, README.md or NOTES.md.

1. **When memory is tight, one frame can change the result by over 20 points, and nothing warns of it.**
   With the default workload, `-m 24704K` saves 49.5% of misses and 0.3% of the cost, and `-m 24708K`
   saves 73.2% and 11.4%. More memory can be worse: `-m 24M` saves 77.0% of misses, and `-m 24580K`
   61.7%. Jumps of 10 points are common from 22000K to 25064K. A student who compares two sizes there
   may take chance for a trend. Should README.md say so?
2. **The open question in NOTES.md comes up in a real run.**
   `--chains 12 --neighbor 2M --seed 75 -m 1324K --promote-at 1` has a reserved extent that waits for a
   page in the backing store. It was the only one in about 40,000 machines tried, so either answer would
   change few reports. The program reads back every word there. A copy that zeroed the page without
   waiting lost data, so the ticket's rule can't be followed to the letter.
3. **Parts of a demoted 1 MiB superpage do stay small,** as NOTES.md says. `-m 24996K` ends with 11
   extents of 64 KiB that are resident, referenced and in order, but not promoted (counted in a copy of
   the program). Some were left in 18 of about 550 tight runs. A report can then understate what
   superpages would save. No change is needed if the rule stands.

## 2027-01-07, at 0bcfae9: no bug found

The review above mostly checked the program against itself. This one checked the report's numbers from
outside, and tried the speed rules and the program's surroundings.

### What was tried
- A separate model in C, fed the plain workload's accesses one at a time. It uses sweeps and plain
  arrays, and follows README.md, NOTES.md and the ticket, but was written after reading the code. Every
  count and every share of memory matched, on about 2,800 random workloads of up to 700 chains, each in
  four sizes, without the manager and under each policy, at random `--tlb` and `--promote-at`. So did the
  default run, 8,192 chains, 8 million moves on 70 chains, and the run in point 2 above.
- The build from before `--promote-at` (30b9cda), on six command lines up to the largest workload. The
  reports were the same, and time and memory were within 5%.
- A hunt for slow settings, in 343 races of a million moves. The slowest took 3.4 s, with one frame.
  100 million moves took 11 s, and no more memory than a million.
- `--every-word --promote-at 1` on the largest address space in 1G, with 100,000 moves (12 s, 5 GB).
- Valgrind, whose processor lacks AVX-512, which gave the same report. Its memory check found nothing in
  a small, tight race.
- A 370 KB report sent to a terminal, to a slow non-blocking pipe, and while being stopped and continued.
  A 64K stack, an empty environment, a limit on file size (status 3), and interrupts in mid-run.

### For the owner to decide
None of these breaks SPEC.md, README.md or NOTES.md.

1. **The neighbor halves the share of the cost that's saved, whatever its size.** At
   `-m 64M --policy reserve`, that's 72.4% with `--neighbor 0`, 34.8% with `--neighbor 32K` and 33.7% with
   the default 8M. The neighbor causes 33,240 of the default run's 38,424 faults, and its pages can never
   be superpages. NOTES.md says that its counts are included, but a student could take 33.7% for what
   the folding program gains. Should README.md say so, beside its table of costs?
2. **Under pressure, the saving depends on how long the run is.** `-m 22M` saves 43.7% of misses in a
   million moves, 38.6% in 10 million and 13.3% in 100 million, where superpages average 2.2% of memory.
   `-m 28M` falls from 85.4% to 46.3%, while 64M rises to 93.5%. The traces keep growing, and as NOTES.md
   says, a full machine seldom makes new superpages. So the default table isn't a steady state.
3. **After 64 entries, the clock evicts a page even if it's in use.** README.md gives the limit, but only
   a comment in the code gives that result. In the model at `-m 22M`, 90 of `reserve`'s 1,738 evictions
   took a referenced page while an unreferenced one was resident. With no limit it saves 52.1% of misses
   and not 43.7%, but passes up to 3,737 entries in a fault, which the spec rules out. A line in NOTES.md
   would do.
4. **Only the last of a repeated option is checked.** `--promote-at 0 --promote-at 50` runs at 50, though
   a bad value is otherwise refused, and `--neighbor 2G --neighbor 0` runs too.
