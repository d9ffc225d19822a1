Folded 4 chains in 120,000 moves, with seed 1.
Each run made 2,813,882 accesses, and every word that it read was right.
Reserved extents were promoted once 50% full.

Translation, with a cache of 3 entries
memory  manager  misses   saved
   96K      off  32,886       -
          eager  18,453   43.9%
        reserve  18,461   43.9%
    1M      off  32,885       -
          eager       3  100.0%
        reserve   3,127   90.5%

Fragmentation, as average shares of memory
memory  manager  in use  in superpages  reserved, idle   free  free, scattered
   96K      off   97.5%           0.0%            0.0%   2.5%             2.5%
          eager   97.5%          14.0%            0.0%   2.5%             2.5%
        reserve   97.5%          14.0%            0.0%   2.5%             2.5%
    1M      off   10.1%           0.0%            0.0%  89.9%            89.9%
          eager   12.9%          12.5%            0.0%  87.1%            87.1%
        reserve   11.9%          11.2%            1.0%  87.1%            87.1%

Paging
memory  manager  faults  evictions  read in  written out  longest scan  zeroed  copied
   96K      off      28          4        0            4            24      28       0
          eager      13          4        0            4             9      28       0
        reserve      20          4        0            4             9      28       0
    1M      off      28          0        0            0             0      28       0
          eager       3          0        0            0             0      33       0
        reserve      17          0        0            0             0      33       0

What the manager did
memory  manager  reserved  broken up  promoted  demoted  promoted again
   96K    eager         0          0         1        1               0
        reserve         1          0         1        1               0
    1M    eager         0          0         2        0               0
        reserve         2          0         2        0               0

Cost in cycles, at miss=30 fault=2000 zero=500 copy=1000 transfer=50000
memory  manager   misses  faults  zeroing  copying  transfers      total  saved
   96K      off  986,580  56,000   14,000        0    200,000  1,256,580      -
          eager  553,590  26,000   14,000        0    200,000    793,590  36.8%
        reserve  553,830  40,000   14,000        0    200,000    807,830  35.7%
    1M      off  986,550  56,000   14,000        0          0  1,056,550      -
          eager       90   6,000   16,500        0          0     22,590  97.9%
        reserve   93,810  34,000   16,500        0          0    144,310  86.3%

The winning chain ended with 21 contacts. The traces average 13.5.
          p-p
          | |
  p-p-p   p p
  |   |   | |
  p-H p p-p H-H-p
    | | |       |
  p-H H H-H-H H-p
  |   |     | |
  p-H H-H-H H H-p
    |     | |   |
  p-H H-H H-H H-p
  |   |       |
  p-H H-H-H-p-p
    |
  p-p
