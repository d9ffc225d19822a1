Folded 64 chains in 5,000 moves, with seed 1.
Each run made 649,678 accesses, and the checksum of its pages was right.

Translation, with a cache of 32 entries
memory  manager   misses  saved
    4M      off    3,755      -
        reserve    1,130  69.9%
    4K      off  185,498      -
        reserve  185,498   0.0%

Fragmentation, as average shares of memory
memory  manager  in use  in superpages  reserved, idle   free  free, scattered
    4M      off   25.8%           0.0%            0.0%  74.2%            16.7%
        reserve   25.8%          20.6%           15.1%  59.0%            24.0%
    4K      off  100.0%           0.0%            0.0%   0.0%             0.0%
        reserve  100.0%           0.0%            0.0%   0.0%             0.0%

Paging
memory  manager   faults  evictions  read in  written out  longest scan  zeroed  copied
    4M      off      505          0        0            0             0     505       0
        reserve      505          0        0            0             0     505       0
    4K      off  185,498    185,336  184,993      126,564             1     505       0
        reserve  185,498    185,336  184,993      126,564             1     505       0

What the manager did
memory  manager  reserved  broken up  promoted  demoted  promoted again
    4M  reserve         2          0        17        0               0
    4K  reserve         0          0         0        0               0

Cost in cycles, at miss=0 fault=0 zero=0 copy=1000 transfer=50000
memory  manager  misses  faults  zeroing  copying       transfers           total  saved
    4M      off       0       0        0        0               0               0      -
        reserve       0       0        0        0               0               0      -
    4K      off       0       0        0        0  15,577,850,000  15,577,850,000      -
        reserve       0       0        0        0  15,577,850,000  15,577,850,000   0.0%

The winning chain ended with 9 contacts. The traces average 3.3.
                                                        p-p
                                                        | |
                                                p-p p-p-H H
                                                | | |     |
  p-p     p-H-H-p-p     H-H H-H H-p-p-p-p-p-p-H-H H-H   H-H
    |     |       |     | | | | |                       |
    H H-H-p       p-p-p-H H-H H-H                       H-H
    | |
    p-p
