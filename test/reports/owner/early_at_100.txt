Folded 64 chains in 5,000 moves, with seed 1.
Each run made 649,678 accesses, and the checksum of its pages was right.
Reserved extents were promoted once 100% full.

Translation, with a cache of 8 entries
memory  misses without  with the manager  saved
    4M           8,451             2,522  70.2%
 1536K           8,451             2,522  70.2%

Fragmentation, as average shares of memory
memory  manager  in use  in superpages  reserved, idle   free  free, scattered
    4M      off   25.8%           0.0%            0.0%  74.2%            16.7%
             on   25.8%          20.6%           15.1%  59.0%            24.0%
 1536K      off   68.9%           0.0%            0.0%  31.1%            24.4%
             on   68.9%          55.0%           16.9%  14.2%            14.2%

Paging
memory  manager  faults  evictions  read in  written out  longest scan
    4M      off     505          0        0            0             0
             on     505          0        0            0             0
 1536K      off     505          0        0            0             0
             on     505          0        0            0             0

What the manager did
memory  reserved  broken up  promoted  demoted  promoted again
    4M         2          0        17        0               0
 1536K         8          4        17        0               0

The winning chain ended with 9 contacts. The traces average 3.3.
                                                        p-p
                                                        | |
                                                p-p p-p-H H
                                                | | |     |
  p-p     p-H-H-p-p     H-H H-H H-p-p-p-p-p-p-H-H H-H   H-H
    |     |       |     | | | | |                       |
    H H-H-p       p-p-p-H H-H H-H                       H-H
    | |
    p-p
