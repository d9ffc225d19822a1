Folded 12 chains in 30,000 moves, with seed 1787.
Each run made 1,109,056 accesses, and every word that it read was right.
Reserved extents were promoted once 1% full.

Translation, with a cache of 32 entries
memory  misses without  with the manager  saved
  256K           1,637             1,637   0.0%

Fragmentation, as average shares of memory
memory  manager  in use  in superpages  reserved, idle  free  free, scattered
  256K      off   93.8%           0.0%            0.0%  6.3%             6.3%
             on   94.9%           1.5%            0.0%  5.1%             5.1%

Paging
memory  manager  faults  evictions  read in  written out  longest scan
  256K      off   1,231        206      147          206            64
             on   1,231        206      147          206            64

What the manager did
memory  reserved  broken up  promoted  demoted  promoted again
  256K         1          0         1        0               0

The winning chain ended with 15 contacts. The traces average 8.3.
        p-p
        | |
        p p
        | |
    p-p p H
    | | | |
    H H-H H
    |     |
  p-H H-H-H
  |   |
  p-H H-H-H
    |     |
    p-p   H
          |
          H-p
            |
            p-p-p-p H-p
                  | | |
                  p-H p
                      |
                  p-H-H H-H
                  |       |
                  p-H H-H-H
                    | |
                    p-p
