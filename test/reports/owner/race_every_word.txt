Folded 130 chains in 30,000 moves, with seed 3.
Each run made 2,374,011 accesses, and every word that it read was right.

Translation, with a cache of 8 entries
memory  manager  misses  saved
    5M      off  59,850      -
           copy  24,666  58.8%
          eager  20,744  65.3%
 3520K      off  59,851      -
           copy  54,414   9.1%
          eager  40,399  32.5%

Fragmentation, as average shares of memory
memory  manager  in use  in superpages  reserved, idle   free  free, scattered
    5M      off   63.9%           0.0%            0.0%  36.1%             9.6%
           copy   63.9%          35.9%            0.0%  36.1%            13.9%
          eager   78.2%          54.5%            0.0%  21.8%            15.3%
 3520K      off   90.4%           0.0%            0.0%   9.6%             4.9%
           copy   90.4%          39.0%            0.0%   9.6%             8.0%
          eager   91.7%          40.5%            0.0%   8.3%             8.3%

Paging
memory  manager  faults  evictions  read in  written out  longest scan  zeroed  copied
    5M      off   2,150          0        0            0             0   2,150       0
           copy   2,150          0        0            0             0   2,150   1,024
          eager   1,574          0        0            0             0   2,354       0
 3520K      off   2,171         66       21           66            64   2,150       0
           copy   2,174         66       24           66            64   2,150     384
          eager   1,799         66       24           66            64   2,150       0

What the manager did
memory  manager  reserved  broken up  promoted  demoted  promoted again
    5M     copy         0          0        34        0               0
          eager         0          0         4        0               0
 3520K     copy         0          0        24        1               0
          eager         0          0         9        1               0

Cost in cycles, at miss=200 fault=2000 zero=500 copy=1000 transfer=100000000
memory  manager      misses     faults    zeroing    copying      transfers          total  saved
    5M      off  11,970,000  4,300,000  1,075,000          0              0     17,345,000      -
           copy   4,933,200  4,300,000  1,075,000  1,024,000              0     11,332,200  34.7%
          eager   4,148,800  3,148,000  1,177,000          0              0      8,473,800  51.1%
 3520K      off  11,970,200  4,342,000  1,075,000          0  8,700,000,000  8,717,387,200      -
           copy  10,882,800  4,348,000  1,075,000    384,000  9,000,000,000  9,016,689,800  -3.4%
          eager   8,079,800  3,598,000  1,075,000          0  9,000,000,000  9,012,752,800  -3.4%

The winning chain ended with 10 contacts. The traces average 4.4.
    p-p
    | |
  p-H H                 H-H-H               p-p
  |   |                 |   |               | |
  p   H-p-p             H H-H               H H p-p-H
          |             | |                 | | |   |
          H-H-p-p-p-p-p-H H-H-H-p-p-p-p-p-p-H H H H-H
                                              | | |
                                              p-p H-H
