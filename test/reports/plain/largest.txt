Folded 65,536 chains in 1,000,000 moves, with seed 1.
Each run made 394,679,038 accesses, and the checksum of its pages was right.

Translation, with a cache of 32 entries
memory  misses without  with the manager  saved
   64M       3,325,929         3,325,924   0.0%
   28M       3,325,991         3,325,991   0.0%
   22M       3,325,992         3,325,992   0.0%
   12M       3,326,031         3,326,031   0.0%

Fragmentation, as average shares of memory
memory  manager  in use  in superpages  reserved, idle  free  free, scattered
   64M      off   99.5%           0.0%            0.0%  0.5%             0.5%
             on   99.5%           1.3%            0.0%  0.5%             0.5%
   28M      off   99.8%           0.0%            0.0%  0.2%             0.2%
             on   99.8%           0.7%            0.0%  0.2%             0.2%
   22M      off   99.8%           0.0%            0.0%  0.2%             0.2%
             on   99.8%           0.7%            0.0%  0.2%             0.2%
   12M      off   99.9%           0.0%            0.0%  0.1%             0.1%
             on   99.9%           0.4%            0.0%  0.1%             0.1%

Paging
memory  manager     faults  evictions    read in  written out  longest scan
   64M      off  1,877,552  1,821,751  1,254,249    1,661,114            64
             on  1,877,553  1,821,752  1,254,250    1,661,115            64
   28M      off  2,477,722  2,435,821  1,854,419    2,157,517            64
             on  2,477,722  2,435,821  1,854,419    2,157,517            64
   22M      off  2,618,935  2,579,336  1,995,632    2,266,385            64
             on  2,618,935  2,579,336  1,995,632    2,266,385            64
   12M      off  2,900,217  2,864,417  2,276,914    2,469,583            64
             on  2,900,217  2,864,417  2,276,914    2,469,583            64

What the manager did
memory  reserved  broken up  promoted  demoted  promoted again
   64M         9          0       579      579               0
   28M         2          0       325      325               0
   22M         1          0       314      314               0
   12M         1          0       201      201               0

The winning chain ended with 9 contacts. The traces average 1.8.
                      H-H
                      | |
        p-p           H H                           p-p
        | |           | |                           | |
        H H   p-p-p-H H H-H-p-p-p-p-p-p-H-H H-H-p-p-H H-H H
        | |   |     | |                   | |           | |
  p-p-H H H-p-p     H-H                   p-p           H-H
      | |
      p-p
