Folded 64 chains in 0 moves, with seed 1.
Each run made 268,567 accesses, and the checksum of its pages was right.
Reserved extents were promoted once 26% full.

Translation, with a cache of 32 entries
memory  manager  misses  saved
    4M      off     263      -
        reserve      27  89.7%

Fragmentation, as average shares of memory
memory  manager  in use  in superpages  reserved, idle   free  free, scattered
    4M      off   17.5%           0.0%            0.0%  82.5%            12.5%
        reserve   21.5%          21.3%            3.8%  74.7%            24.7%

Paging
memory  manager  faults  evictions  read in  written out  longest scan  zeroed  copied
    4M      off     260          0        0            0             0     260       0
        reserve      27          0        0            0             0     260       0

What the manager did
memory  manager  reserved  broken up  promoted  demoted  promoted again
    4M  reserve         1          0         5        0               0

Cost in cycles, at miss=30 fault=2000 zero=500 copy=1000 transfer=50000
memory  manager  misses   faults  zeroing  copying  transfers    total  saved
    4M      off   7,890  520,000  130,000        0          0  657,890      -
        reserve     810   54,000  130,000        0          0  184,810  71.9%

The winning chain ended with 0 contacts.
  p-p-H-p-p-H-H-p-p-H-H-p-p-p-p-p-H-H-H-H-H-H-H-H-H-H-p-p-p-p-p-p-H-H-p-p-H-H-p-p-H-p-p-H-H-H-H-H
