Folded 4 chains in 0 moves, with seed 1.
Each run made 16,875 accesses, and the checksum of its pages was right.
Reserved extents were promoted once 25% full.

Translation, with a cache of 32 entries
memory  manager  misses  saved
    1M      off      17      -
        reserve       5  70.6%
          eager       2  88.2%

Fragmentation, as average shares of memory
memory  manager  in use  in superpages  reserved, idle   free  free, scattered
    1M      off    6.6%           0.0%            0.0%  93.4%            93.4%
        reserve    6.6%           6.3%            0.0%  93.4%            93.4%
          eager    6.6%           6.3%            0.0%  93.4%            93.4%

Paging
memory  manager  faults  evictions  read in  written out  longest scan  zeroed  copied
    1M      off      17          0        0            0             0      17       0
        reserve       5          0        0            0             0      17       0
          eager       2          0        0            0             0      17       0

What the manager did
memory  manager  reserved  broken up  promoted  demoted  promoted again
    1M  reserve         1          0         1        0               0
          eager         0          0         1        0               0

Cost in cycles, at miss=30 fault=2000 zero=500 copy=1000 transfer=50000
memory  manager  misses  faults  zeroing  copying  transfers   total  saved
    1M      off     510  34,000    8,500        0          0  43,010      -
        reserve     150  10,000    8,500        0          0  18,650  56.6%
          eager      60   4,000    8,500        0          0  12,560  70.8%

The winning chain ended with 0 contacts.
  p-p-H-p-p-H-H-p-p-H-H-p-p-p-p-p-H-H-H-H-H-H-H-H-H-H-p-p-p-p-p-p-H-H-p-p-H-H-p-p-H-p-p-H-H-H-H-H
