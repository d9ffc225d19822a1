Folded 3 chains in 500 moves, with seed 1.
Each run made 47,189 accesses, and the checksum of its pages was right.

Translation, with a cache of 32 entries
memory  misses without  with the manager  saved
 1536K              16                16   0.0%
    4K          16,428            16,428   0.0%
    4K          16,428            16,428   0.0%
   24M              16                16   0.0%
    8K           2,004             2,004   0.0%

Fragmentation, as average shares of memory
memory  manager  in use  in superpages  reserved, idle   free  free, scattered
 1536K      off    4.2%           0.0%            0.0%  95.8%            29.2%
             on    4.2%           0.0%            0.0%  95.8%            29.2%
    4K      off  100.0%           0.0%            0.0%   0.0%             0.0%
             on  100.0%           0.0%            0.0%   0.0%             0.0%
    4K      off  100.0%           0.0%            0.0%   0.0%             0.0%
             on  100.0%           0.0%            0.0%   0.0%             0.0%
   24M      off    0.3%           0.0%            0.0%  99.7%             3.9%
             on    0.3%           0.0%            0.0%  99.7%             3.9%
    8K      off  100.0%           0.0%            0.0%   0.0%             0.0%
             on  100.0%           0.0%            0.0%   0.0%             0.0%

Paging
memory  manager  faults  evictions  read in  written out  longest scan
 1536K      off      16          0        0            0             0
             on      16          0        0            0             0
    4K      off  16,428     16,427   16,412       11,437             1
             on  16,428     16,427   16,412       11,437             1
    4K      off  16,428     16,427   16,412       11,437             1
             on  16,428     16,427   16,412       11,437             1
   24M      off      16          0        0            0             0
             on      16          0        0            0             0
    8K      off   1,493      1,491    1,477        1,099             2
             on   1,493      1,491    1,477        1,099             2

What the manager did
memory  reserved  broken up  promoted  demoted  promoted again
 1536K         0          0         0        0               0
    4K         0          0         0        0               0
    4K         0          0         0        0               0
   24M         0          0         0        0               0
    8K         0          0         0        0               0

The winning chain ended with 8 contacts. The traces average 4.1.
  p-p-H-p                         p-p-H-p-p-H
        |                         |         |
        p-H H-H-H-H p-p-p-p-H-H H-H         H
          | |     | |         | |           |
        p-H H-H-H H p         p-p           H-H
        |       | | |                         |
        p-H     H H-p                         H
          |     |
          H   p-p
          |   |
          p-p-p
