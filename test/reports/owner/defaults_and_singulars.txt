Folded 1 chain in 1 move, with seed 1.
Each run made 4,584 accesses, and the checksum of its pages was right.

Translation, with a cache of 1 entry
memory  misses without  with the manager  saved
   64M             219               219   0.0%
   28M             219               219   0.0%
   22M             219               219   0.0%
   12M             219               219   0.0%

Fragmentation, as average shares of memory
memory  manager  in use  in superpages  reserved, idle    free  free, scattered
   64M      off    0.0%           0.0%            0.0%  100.0%             1.5%
             on    0.0%           0.0%            0.0%  100.0%             1.5%
   28M      off    0.1%           0.0%            0.0%   99.9%             3.5%
             on    0.1%           0.0%            0.0%   99.9%             3.5%
   22M      off    0.1%           0.0%            0.0%   99.9%             4.4%
             on    0.1%           0.0%            0.0%   99.9%             4.4%
   12M      off    0.2%           0.0%            0.0%   99.8%             8.1%
             on    0.2%           0.0%            0.0%   99.8%             8.1%

Paging
memory  manager  faults  evictions  read in  written out  longest scan
   64M      off       6          0        0            0             0
             on       6          0        0            0             0
   28M      off       6          0        0            0             0
             on       6          0        0            0             0
   22M      off       6          0        0            0             0
             on       6          0        0            0             0
   12M      off       6          0        0            0             0
             on       6          0        0            0             0

What the manager did
memory  reserved  broken up  promoted  demoted  promoted again
   64M         0          0         0        0               0
   28M         0          0         0        0               0
   22M         0          0         0        0               0
   12M         0          0         0        0               0

The winning chain ended with 0 contacts. The traces average 0.0.
                                                    p-p
                                                    | |
  p-p-H-p-p-H-H-p-p-H-H-p-p-p-p-p-H-H-H-H-H-H-H-H-H-H p-p-p-p-H-H-p-p-H-H-p-p-H-p-p-H-H-H-H-H
