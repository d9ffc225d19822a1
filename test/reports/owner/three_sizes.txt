Folded 130 chains in 30,000 moves, with seed 1.
Each run made 2,276,777 accesses, and the checksum of its pages was right.

Translation, with a cache of 32 entries
memory  misses without  with the manager  saved
    8M          31,997             7,499  76.6%
 2560K          32,002            17,505  45.3%
    1M          32,123            32,125   0.0%

Fragmentation, as average shares of memory
memory  manager  in use  in superpages  reserved, idle   free  free, scattered
    8M      off   29.5%           0.0%            0.0%  70.5%             4.4%
             on   29.5%          22.3%           15.7%  54.8%            10.2%
 2560K      off   87.8%           0.0%            0.0%  12.2%             5.4%
             on   88.1%          44.0%            3.6%   8.3%             3.7%
    1M      off   95.9%           0.0%            0.0%   4.1%             4.1%
             on   95.9%           9.3%            0.1%   4.0%             4.0%

Paging
memory  manager  faults  evictions  read in  written out  longest scan
    8M      off   1,666          0        0            0             0
             on   1,666          0        0            0             0
 2560K      off   1,679         74       13           74            64
             on   1,823        216      157          216            64
    1M      off   3,914      2,676    2,248        2,552            64
             on   3,918      2,680    2,252        2,556            64

What the manager did
memory  reserved  broken up  promoted  demoted  promoted again
    8M         4          0        34        0               0
 2560K         6          4        34        1               0
    1M        12          0        14       14               0

The winning chain ended with 12 contacts. The traces average 4.7.
      p-p-p                           H-H
      |   |                           | |
      H   p-p-H H-H H-p-p-p-p       H-H H-p
      |       | | | |       |             |
    p-H       H H H-H       p-p-H-H H-H H-p
    |         | |                 | | | |
    p-H       H-H                 p-p p-p
      |
  p-H H
  | | |
  p p-p
