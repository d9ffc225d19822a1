Folded 5 chains in 2,000 moves, with seed 7.
Each run made 139,055 accesses, and every word that it read was right.

Translation, with a cache of 1 entry
memory  misses without  with the manager  saved
    4K          58,849            58,849   0.0%
   64K          58,849            58,849   0.0%
 4096M          58,849            56,063   4.7%

Fragmentation, as average shares of memory
memory  manager  in use  in superpages  reserved, idle    free  free, scattered
    4K      off  100.0%           0.0%            0.0%    0.0%             0.0%
             on  100.0%           0.0%            0.0%    0.0%             0.0%
   64K      off   87.5%           0.0%            0.0%   12.5%            12.5%
             on   87.5%           0.0%            0.0%   12.5%            12.5%
 4096M      off    0.0%           0.0%            0.0%  100.0%             0.0%
             on    0.0%           0.0%            0.0%  100.0%             0.0%

Paging
memory  manager  faults  evictions  read in  written out  longest scan
    4K      off  58,849     58,783   58,751       38,323             1
             on  58,849     58,783   58,751       38,323             1
   64K      off     137         54       39           53            16
             on     137         54       39           53            16
 4096M      off      98          0        0            0             0
             on      98          0        0            0             0

What the manager did
memory  reserved  broken up  promoted  demoted  promoted again
    4K         0          0         0        0               0
   64K         0          0         0        0               0
 4096M         2          0         1        0               0

The winning chain ended with 9 contacts. The traces average 4.7.
                    H-H H-H             p-p
                    | | | |             | |
              p-p-H-H H-H H             H H p-p
              |           |             | | | |
  H-H-p-p   p-p           H-p-p-p-p-p-p-H H H H H-H
  |     |   |                             | | | |
  p-p-H H-H-p                             p-p H-H
      |
      p
      |
      p
