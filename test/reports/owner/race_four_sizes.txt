Folded 130 chains in 30,000 moves, with seed 1.
Each run made 2,276,777 accesses, and the checksum of its pages was right.

Translation, with a cache of 32 entries
memory  manager  misses  saved
    8M      off  31,997      -
        reserve   7,499  76.6%
          eager   1,226  96.2%
           copy   7,499  76.6%
    3M      off  31,997      -
        reserve   7,499  76.6%
          eager   6,730  79.0%
           copy  11,117  65.3%
 2560K      off  32,002      -
        reserve  17,505  45.3%
          eager  17,419  45.6%
           copy  14,893  53.5%
    1M      off  32,123      -
        reserve  32,125   0.0%
          eager  31,945   0.6%
           copy  32,125   0.0%

Fragmentation, as average shares of memory
memory  manager  in use  in superpages  reserved, idle   free  free, scattered
    8M      off   29.5%           0.0%            0.0%  70.5%             4.4%
        reserve   29.5%          22.3%           15.7%  54.8%            10.2%
          eager   45.2%          42.9%            0.0%  54.8%            10.2%
           copy   29.5%          22.3%            0.0%  70.5%             4.4%
    3M      off   78.7%           0.0%            0.0%  21.3%            11.7%
        reserve   78.7%          59.5%            9.8%  11.4%             7.6%
          eager   89.1%          66.6%            0.0%  10.9%             7.1%
           copy   78.7%          59.5%            0.0%  21.3%            11.7%
 2560K      off   87.8%           0.0%            0.0%  12.2%             5.4%
        reserve   88.1%          44.0%            3.6%   8.3%             3.7%
          eager   91.6%          52.3%            0.0%   8.4%             3.8%
           copy   87.9%          50.0%            0.0%  12.1%             5.2%
    1M      off   95.9%           0.0%            0.0%   4.1%             4.1%
        reserve   95.9%           9.3%            0.1%   4.0%             4.0%
          eager   96.0%           9.8%            0.0%   4.0%             4.0%
           copy   95.9%           9.3%            0.0%   4.1%             4.1%

Paging
memory  manager  faults  evictions  read in  written out  longest scan  zeroed  copied
    8M      off   1,666          0        0            0             0   1,666       0
        reserve   1,666          0        0            0             0   1,666       0
          eager   1,030          0        0            0             0   2,050       0
           copy   1,666          0        0            0             0   1,666   1,024
    3M      off   1,666          0        0            0             0   1,666       0
        reserve   1,666          0        0            0             0   1,666       0
          eager   1,176        133       56          133            64   1,810       0
           copy   1,666          0        0            0             0   1,666     768
 2560K      off   1,679         74       13           74            64   1,666       0
        reserve   1,823        216      157          216            64   1,666       0
          eager   1,170        133       26          133            64   1,714       0
           copy   1,728        121       62          121            64   1,666     768
    1M      off   3,914      2,676    2,248        2,552            64   1,666       0
        reserve   3,918      2,680    2,252        2,556            64   1,666       0
          eager   3,738      2,680    2,252        2,556            64   1,666       0
           copy   3,918      2,680    2,252        2,556            64   1,666     192

What the manager did
memory  manager  reserved  broken up  promoted  demoted  promoted again
    8M  reserve         4          0        34        0               0
          eager         0          0         4        0               0
           copy         0          0        34        0               0
    3M  reserve        14          7        34        0               0
          eager         0          0        14       10               0
           copy         0          0        33        0               0
 2560K  reserve         6          4        34        1               0
          eager         0          0         6        1               0
           copy         0          0        33       15               0
    1M  reserve        12          0        14       14               0
          eager         0          0        14       14               0
           copy         0          0        14       14               0

Cost in cycles, at miss=30 fault=2000 zero=500 copy=1000 transfer=50000
memory  manager   misses     faults    zeroing    copying    transfers        total    saved
    8M      off  959,910  3,332,000    833,000          0            0    5,124,910        -
        reserve  224,970  3,332,000    833,000          0            0    4,389,970    14.3%
          eager   36,780  2,060,000  1,025,000          0            0    3,121,780    39.1%
           copy  224,970  3,332,000    833,000  1,024,000            0    5,413,970    -5.6%
    3M      off  959,910  3,332,000    833,000          0            0    5,124,910        -
        reserve  224,970  3,332,000    833,000          0            0    4,389,970    14.3%
          eager  201,900  2,352,000    905,000          0    9,450,000   12,908,900  -151.9%
           copy  333,510  3,332,000    833,000    768,000            0    5,266,510    -2.8%
 2560K      off  960,060  3,358,000    833,000          0    4,350,000    9,501,060        -
        reserve  525,150  3,646,000    833,000          0   18,650,000   23,654,150  -149.0%
          eager  522,570  2,340,000    857,000          0    7,950,000   11,669,570   -22.8%
           copy  446,790  3,456,000    833,000    768,000    9,150,000   14,653,790   -54.2%
    1M      off  963,690  7,828,000    833,000          0  240,000,000  249,624,690        -
        reserve  963,750  7,836,000    833,000          0  240,400,000  250,032,750    -0.2%
          eager  958,350  7,476,000    833,000          0  240,400,000  249,667,350     0.0%
           copy  963,750  7,836,000    833,000    192,000  240,400,000  250,224,750    -0.2%

The winning chain ended with 12 contacts. The traces average 4.7.
      p-p-p                           H-H
      |   |                           | |
      H   p-p-H H-H H-p-p-p-p       H-H H-p
      |       | | | |       |             |
    p-H       H H H-H       p-p-H-H H-H H-p
    |         | |                 | | | |
    p-H       H-H                 p-p p-p
      |
  p-H H
  | | |
  p p-p
