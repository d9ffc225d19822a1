Folded 256 chains in 3,000 moves, with seed 2.
Each run made 1,450,967 accesses, and the checksum of its pages was right.

Translation, with a cache of 8 entries
memory  manager  misses  saved
 4480K      off   8,635      -
           copy   3,765  56.4%
 3136K      off   8,635      -
           copy   8,592   0.5%

Fragmentation, as average shares of memory
memory  manager  in use  in superpages  reserved, idle   free  free, scattered
 4480K      off   64.0%           0.0%            0.0%  36.0%             8.2%
           copy   64.0%          54.4%            0.0%  36.0%             8.2%
 3136K      off   75.3%           0.0%            0.0%  24.7%             7.6%
           copy   75.3%          41.5%            0.0%  24.7%             7.6%

Paging
memory  manager  faults  evictions  read in  written out  longest scan  zeroed  copied
 4480K      off   1,305        185       25          185            64   1,280       0
           copy   1,373        253       93          253            64   1,280   1,760
 3136K      off   1,420        636      140          636            64   1,280       0
           copy   1,441        657      161          657            64   1,280   1,008

What the manager did
memory  manager  reserved  broken up  promoted  demoted  promoted again
 4480K     copy         0          0        68       17               1
 3136K     copy         0          0        51       35               0

Cost in cycles, at miss=30 fault=2000 zero=500 copy=1000 transfer=50000
memory  manager   misses     faults  zeroing    copying   transfers       total   saved
 4480K      off  259,050  2,610,000  640,000          0  10,500,000  14,009,050       -
           copy  112,950  2,746,000  640,000  1,760,000  17,300,000  22,558,950  -61.0%
 3136K      off  259,050  2,840,000  640,000          0  38,800,000  42,539,050       -
           copy  257,760  2,882,000  640,000  1,008,000  40,900,000  45,687,760   -7.4%

The winning chain ended with 7 contacts. The traces average 1.8.
              p-p         H-H H-p                   p-p     H-H
              | |         | | | |                   | |     | |
  p-p-H-p-p-H-H H-H-p     H H H p-p-p-p-p-H-H-p-p-H-H H-p-p-H H-H
                    |     | | |
                    p-p-p H H-H
                        | |
                        p-H
