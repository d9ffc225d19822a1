Folded 16 chains in 2,000 moves, with seed 1.
Each run made 206,643 accesses, and every word that it read was right.

Translation, with a cache of 32 entries
memory  manager  misses  saved
    1M      off     233      -
           copy     165  29.2%
        reserve     165  29.2%
  320K      off     249      -
           copy     214  14.1%
        reserve     193  22.5%
    1M      off     233      -
           copy     165  29.2%
        reserve     165  29.2%

Fragmentation, as average shares of memory
memory  manager  in use  in superpages  reserved, idle   free  free, scattered
    1M      off   32.5%           0.0%            0.0%  67.5%            67.5%
           copy   32.5%          23.4%            0.0%  67.5%            67.5%
        reserve   32.5%          23.4%           14.2%  53.3%            53.3%
  320K      off   93.8%           0.0%            0.0%   6.3%             6.3%
           copy   95.3%          45.0%            0.0%   4.7%             4.7%
        reserve   93.8%          60.0%            0.3%   5.9%             5.9%
    1M      off   32.5%           0.0%            0.0%  67.5%            67.5%
           copy   32.5%          23.4%            0.0%  67.5%            67.5%
        reserve   32.5%          23.4%           14.2%  53.3%            53.3%

Paging
memory  manager  faults  evictions  read in  written out  longest scan  zeroed  copied
    1M      off     165          0        0            0             0     165       0
           copy     165          0        0            0             0     165      64
        reserve     165          0        0            0             0     165       0
  320K      off     168         14        3           14            64     165       0
           copy     173         18        8           18            35     165      48
        reserve     167         13        2           13            20     165       0
    1M      off     165          0        0            0             0     165       0
           copy     165          0        0            0             0     165      64
        reserve     165          0        0            0             0     165       0

What the manager did
memory  manager  reserved  broken up  promoted  demoted  promoted again
    1M     copy         0          0         4        0               0
        reserve         8          0         4        0               0
  320K     copy         0          0         3        1               0
        reserve         4          0         4        1               0
    1M     copy         0          0         4        0               0
        reserve         8          0         4        0               0

Cost in cycles, at miss=100 fault=2000 zero=0 copy=1000 transfer=50000
memory  manager  misses   faults  zeroing  copying  transfers      total   saved
    1M      off  23,300  330,000        0        0          0    353,300       -
           copy  16,500  330,000        0   64,000          0    410,500  -16.2%
        reserve  16,500  330,000        0        0          0    346,500    1.9%
  320K      off  24,900  336,000        0        0    850,000  1,210,900       -
           copy  21,400  346,000        0   48,000  1,300,000  1,715,400  -41.7%
        reserve  19,300  334,000        0        0    750,000  1,103,300    8.9%
    1M      off  23,300  330,000        0        0          0    353,300       -
           copy  16,500  330,000        0   64,000          0    410,500  -16.2%
        reserve  16,500  330,000        0        0          0    346,500    1.9%

The winning chain ended with 8 contacts. The traces average 3.4.
      p-p
      | |
      H H             H-H                 p-p
      | |             | |                 | |
  p-p-H H-p-p-p-p-p-H H H H-p-p-p-p-p     H H-p
  |                 | | | |         |     |   |
  H                 H-H H-H         p-H-H H   p-H-H
  |                                     | |       |
  p                                     p-p       H-H-H
  |
  p
