Folded 130 chains in 30,000 moves, with seed 3.
Each run made 2,374,011 accesses, and the checksum of its pages was right.
Reserved extents were promoted once 1% full.

Translation, with a cache of 32 entries
memory  manager  misses  saved
    8M      off  32,296      -
        reserve   1,987  93.8%
 3520K      off  32,297      -
        reserve  15,330  52.5%

Fragmentation, as average shares of memory
memory  manager  in use  in superpages  reserved, idle   free  free, scattered
    8M      off   40.0%           0.0%            0.0%  60.0%             6.0%
        reserve   55.8%          43.2%            0.0%  44.2%            12.5%
 3520K      off   90.4%           0.0%            0.0%   9.6%             4.9%
        reserve   91.7%          40.5%            0.0%   8.3%             8.3%

Paging
memory  manager  faults  evictions  read in  written out  longest scan  zeroed  copied
    8M      off   2,150          0        0            0             0   2,150       0
        reserve   1,514          0        0            0             0   2,534       0
 3520K      off   2,171         66       21           66            64   2,150       0
        reserve   1,799         66       24           66            64   2,150       0

What the manager did
memory  manager  reserved  broken up  promoted  demoted  promoted again
    8M  reserve         4          0         8        0               0
 3520K  reserve         9          0        10        1               0

Cost in cycles, at miss=200 fault=2000 zero=500 copy=1000 transfer=50000
memory  manager     misses     faults    zeroing  copying  transfers       total  saved
    8M      off  6,459,200  4,300,000  1,075,000        0          0  11,834,200      -
        reserve    397,400  3,028,000  1,267,000        0          0   4,692,400  60.3%
 3520K      off  6,459,400  4,342,000  1,075,000        0  4,350,000  16,226,400      -
        reserve  3,066,000  3,598,000  1,075,000        0  4,500,000  12,239,000  24.6%

The winning chain ended with 10 contacts. The traces average 4.4.
    p-p
    | |
  p-H H                 H-H-H               p-p
  |   |                 |   |               | |
  p   H-p-p             H H-H               H H p-p-H
          |             | |                 | | |   |
          H-H-p-p-p-p-p-H H-H-H-p-p-p-p-p-p-H H H H-H
                                              | | |
                                              p-p H-H
