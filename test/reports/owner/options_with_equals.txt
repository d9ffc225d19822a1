Folded 70 chains in 4,000 moves, with seed 18446744073709551615.
Each run made 625,072 accesses, and the checksum of its pages was right.

Translation, with a cache of 1,000,000,000,000 entries
memory  manager  misses  saved
 1200K      off     649      -
           copy     649   0.0%

Fragmentation, as average shares of memory
memory  manager  in use  in superpages  reserved, idle   free  free, scattered
 1200K      off   83.4%           0.0%            0.0%  16.6%            16.6%
           copy   83.3%          19.2%            0.0%  16.7%            16.7%

Paging
memory  manager  faults  evictions  read in  written out  longest scan  zeroed  copied
 1200K      off     531         94       25           94            64     506       0
           copy     527         91       21           91            45     506     256

What the manager did
memory  manager  reserved  broken up  promoted  demoted  promoted again
 1200K     copy         0          0        17        1               0

Cost in cycles, at miss=1 fault=2 zero=3 copy=4 transfer=5
memory  manager  misses  faults  zeroing  copying  transfers  total   saved
 1200K      off     649   1,062    1,518        0        595  3,824       -
           copy     649   1,054    1,518    1,024        560  4,805  -25.7%

The winning chain ended with 10 contacts. The traces average 3.0.
  p p-p                                             H-H
  | | |                                             | |
  p-H H H-p-p-p-p-p-H H-H H-H     p-p   p-p p-p     H H
      | |           | | | | |     | |   | | | |     |
      H H           H-H H-H H-p-p-p p-H-H H-H H-p-p-H
      | |
      p-p
