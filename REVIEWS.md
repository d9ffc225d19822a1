# Reviews

## 2027-01-07, at 45d6908: no bug found

### What was tried
- About 16,000 random workloads, each in up to three sizes of memory, under all three policies with
  `--promote-at` and `--every-word`. They leaned to the edges: 1 to 9 cache entries, 15 to 17 and 255 to
  257 frames, memory that only just fits, and percentages on either side of a whole page. None panicked
  or read a wrong word. The option never changed another row or the fold, and 100 changed no count.
  The costs and shares added up, and each drawing had the contacts that its report gave.
- About 110 odd or bad command lines. Each was read exactly, or refused with status 2.
- A billion moves, which is enough to set the cache's clock back. `--every-word` agreed with the
  ordinary run, through 19.6 billion accesses.
- The largest workload with `--tlb` 1 and 1000000 (under 5 s), one frame (1 s), and 500 sizes at once
  (14 s), each under all three policies.
- One to four cores, which gave the same report. A full disk, a closed output and a closed pipe.

### For the owner to decide
None of these breaks SPEC.md, README.md or NOTES.md.

1. **When memory is tight, one frame can change the result by over 20 points, and nothing warns of it.**
   With the default workload, `-m 24704K` saves 49.5% of misses and 0.3% of the cost, and `-m 24708K`
   saves 73.2% and 11.4%. More memory can be worse: `-m 24M` saves 77.0% of misses, and `-m 24580K`
   61.7%. Jumps of 10 points are common from 22000K to 25064K. A student who compares two sizes there
   may take chance for a trend. Should README.md say so?
2. **The open question in NOTES.md comes up in a real run.**
   `--chains 12 --neighbor 2M --seed 75 -m 1324K --promote-at 1` has a reserved extent that waits for a
   page in the backing store. It was the only one in about 40,000 machines tried, so either answer would
   change few reports. The program reads back every word there. A copy that zeroed the page without
   waiting lost data, so the ticket's rule can't be followed to the letter.
3. **Parts of a demoted 1 MiB superpage do stay small,** as NOTES.md says. `-m 24996K` ends with 11
   extents of 64 KiB that are resident, referenced and in order, but not promoted (counted in a copy of
   the program). Some were left in 18 of about 550 tight runs. A report can then understate what
   superpages would save. No change is needed if the rule stands.
