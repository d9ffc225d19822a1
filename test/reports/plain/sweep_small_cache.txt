Folded 4,096 chains in 2,000,000 moves, with seed 1.
Each run made 114,975,787 accesses, and the checksum of its pages was right.

Translation, with a cache of 64 entries
memory  misses without  with the manager  saved
  256M       4,536,654         1,177,379  74.0%
  112M       4,536,654         1,177,379  74.0%
   96M       4,536,654         2,121,314  53.2%
   88M       4,536,654         3,284,585  27.6%
   72M       4,536,655         3,983,982  12.2%
   48M       4,536,647         4,536,599   0.0%

Fragmentation, as average shares of memory
memory  manager  in use  in superpages  reserved, idle   free  free, scattered
  256M      off   35.0%           0.0%            0.0%  65.0%             0.4%
             on   35.0%          23.5%           16.1%  48.9%             6.3%
  112M      off   80.0%           0.0%            0.0%  20.0%             0.9%
             on   80.0%          53.7%            9.1%  10.8%             4.7%
   96M      off   92.2%           0.0%            0.0%   7.8%             0.7%
             on   92.4%          56.7%            0.2%   7.5%             2.8%
   88M      off   93.1%           0.0%            0.0%   6.9%             0.5%
             on   93.1%          29.7%            0.2%   6.7%             2.8%
   72M      off   94.8%           0.0%            0.0%   5.2%             0.6%
             on   94.8%           9.2%            0.2%   5.0%             2.6%
   48M      off   97.4%           0.0%            0.0%   2.6%             0.8%
             on   97.4%           4.4%            0.1%   2.5%             2.0%

Paging
memory  manager   faults  evictions  read in  written out  longest scan
  256M      off   91,488          0        0            0             0
             on   91,488          0        0            0             0
  112M      off   91,488          0        0            0             0
             on   91,488          0        0            0             0
   96M      off   91,845        753      357          753            64
             on   92,542      1,392    1,054        1,392            64
   88M      off   93,912      4,810    2,424        4,810            64
             on   95,134      6,036    3,646        6,036            64
   72M      off   96,686     11,679    5,198       11,679            64
             on   96,812     11,805    5,324       11,804            64
   48M      off  105,354     26,360   13,866       25,952            64
             on  104,905     25,911   13,417       25,508            64

What the manager did
memory  reserved  broken up  promoted  demoted  promoted again
  256M       129          0     1,105        0               0
  112M       288         15     1,105        0               0
   96M        75          3     1,097       23               8
   88M        68          2       960       78              14
   72M        55          1       696       83              16
   48M        37          1       295       55               0

The winning chain ended with 16 contacts. The traces average 5.6.
    p   p-p
    |   | |
    p p-p H-H             p-p p-p
    | |     |             | | | |
  p-H p H-H-H p-p-p-p-p-H-H H-H H-p
  |   | |     |                   |
  p-H H H H-H-p         H-H-H-H-H-p
    | | | |
    H H H-H
    | |
    p-p
