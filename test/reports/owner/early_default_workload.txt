Folded 1,024 chains in 1,000,000 moves, with seed 1.
Each run made 46,090,887 accesses, and the checksum of its pages was right.
Reserved extents were promoted once 25% full.

Translation, with a cache of 32 entries
memory  misses without  with the manager  saved
   64M       2,089,747           126,132  94.0%
   22M       2,089,746         1,173,747  43.8%

Fragmentation, as average shares of memory
memory  manager  in use  in superpages  reserved, idle   free  free, scattered
   64M      off   36.1%           0.0%            0.0%  63.9%             1.2%
             on   53.1%          46.9%            0.1%  46.8%             7.3%
   22M      off   95.3%           0.0%            0.0%   4.7%             1.0%
             on   95.4%          28.5%            0.1%   4.5%             2.2%

Paging
memory  manager  faults  evictions  read in  written out  longest scan
   64M      off  38,424          0        0            0             0
             on  34,138          0        0            0             0
   22M      off  39,131      1,346      707        1,346            64
             on  36,172      1,738    1,096        1,738            64

What the manager did
memory  reserved  broken up  promoted  demoted  promoted again
   64M        36          0       138        0               0
   22M        32          0        84       32               8

The winning chain ended with 18 contacts. The traces average 6.7.
    p
    |
    p
    |
  p-H H-H
  |   | |
  p-H H H-p-p-p-p-p
    | |           |
  p-H H-H         p-H H H-H-p
  |     |           | | |   |
  p-H H-H         p-H H-H H-p
    | |           |       |
    H H-H         p-H-H-p-p
    |   |
    p-p p
      | |
      p-p
