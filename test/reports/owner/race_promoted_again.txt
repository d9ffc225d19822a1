Folded 256 chains in 20,000 moves, with seed 21.
Each run made 2,624,383 accesses, and the checksum of its pages was right.

Translation, with a cache of 32 entries
memory  manager  misses  saved
 4592K      off  33,124      -
          eager  13,639  58.8%
           copy  13,052  60.6%
        reserve  14,629  55.8%

Fragmentation, as average shares of memory
memory  manager  in use  in superpages  reserved, idle   free  free, scattered
 4592K      off   81.4%           0.0%            0.0%  18.6%             5.6%
          eager   84.6%          51.1%            0.0%  15.4%             8.9%
           copy   81.6%          48.4%            0.0%  18.4%             5.3%
        reserve   81.6%          47.6%            3.0%  15.4%             8.9%

Paging
memory  manager  faults  evictions  read in  written out  longest scan  zeroed  copied
 4592K      off   2,108        263       47          263            64   2,061       0
          eager   1,206        351      135          351            64   2,061       0
           copy   2,202        357      141          357            64   2,061   1,520
        reserve   2,196        351      135          351            64   2,061       0

What the manager did
memory  manager  reserved  broken up  promoted  demoted  promoted again
 4592K    eager         0          0        18       18               3
           copy         0          0        65       31               1
        reserve        18          0        66       18               3

Cost in cycles, at miss=30 fault=2000 zero=500 copy=1000 transfer=50000
memory  manager   misses     faults    zeroing    copying   transfers       total   saved
 4592K      off  993,720  4,216,000  1,030,500          0  15,500,000  21,740,220       -
          eager  409,170  2,412,000  1,030,500          0  24,300,000  28,151,670  -29.5%
           copy  391,560  4,404,000  1,030,500  1,520,000  24,900,000  32,246,060  -48.3%
        reserve  438,870  4,392,000  1,030,500          0  24,300,000  30,161,370  -38.7%

The winning chain ended with 10 contacts. The traces average 3.4.
    p-p
    | |
  p-H H     p-p-p-p-H H-H       p-p p-p p-p
  |   |     |       | | |       | | | | | |
  p   H H-H-p     H-H H H-p-p-p-p H-H H-H H H-H
      | |         |   |                   | | |
      p-p         H-H-H                   p H H
                                          | |
                                          p-H
