Folded 130 chains in 30,000 moves, with seed 1.
Each run made 2,276,777 accesses, and every word that it read was right.
Reserved extents were promoted once 13% full.

Translation, with a cache of 8 entries
memory  manager  misses  saved
    8M      off  58,852      -
        reserve  15,731  73.3%
          eager  15,674  73.4%
           copy  23,482  60.1%
    3M      off  58,852      -
        reserve  22,874  61.1%
          eager  22,903  61.1%
           copy  37,443  36.4%
 2560K      off  58,853      -
        reserve  42,517  27.8%
          eager  43,242  26.5%
           copy  40,729  30.8%
    1M      off  58,875      -
        reserve  58,721   0.3%
          eager  58,697   0.3%
           copy  58,877   0.0%

Fragmentation, as average shares of memory
memory  manager  in use  in superpages  reserved, idle   free  free, scattered
    8M      off   29.5%           0.0%            0.0%  70.5%             4.4%
        reserve   45.2%          42.9%            0.0%  54.8%            10.2%
          eager   45.2%          42.9%            0.0%  54.8%            10.2%
           copy   29.5%          22.3%            0.0%  70.5%             4.4%
    3M      off   78.7%           0.0%            0.0%  21.3%            11.7%
        reserve   89.1%          71.5%            0.1%  10.8%             7.0%
          eager   89.1%          66.6%            0.0%  10.9%             7.1%
           copy   78.7%          59.5%            0.0%  21.3%            11.7%
 2560K      off   87.8%           0.0%            0.0%  12.2%             5.4%
        reserve   91.7%          48.0%            0.0%   8.3%             3.7%
          eager   91.6%          52.3%            0.0%   8.4%             3.8%
           copy   87.9%          50.0%            0.0%  12.1%             5.2%
    1M      off   95.9%           0.0%            0.0%   4.1%             4.1%
        reserve   96.0%           9.8%            0.0%   4.0%             4.0%
          eager   96.0%           9.8%            0.0%   4.0%             4.0%
           copy   95.9%           9.3%            0.0%   4.1%             4.1%

Paging
memory  manager  faults  evictions  read in  written out  longest scan  zeroed  copied
    8M      off   1,666          0        0            0             0   1,666       0
        reserve   1,078          0        0            0             0   2,050       0
          eager   1,030          0        0            0             0   2,050       0
           copy   1,666          0        0            0             0   1,666   1,024
    3M      off   1,666          0        0            0             0   1,666       0
        reserve   1,198         65       36           65            64   1,762       0
          eager   1,176        133       56          133            64   1,810       0
           copy   1,666          0        0            0             0   1,666     768
 2560K      off   1,679         74       13           74            64   1,666       0
        reserve   1,327        216      157          216            64   1,666       0
          eager   1,170        133       26          133            64   1,714       0
           copy   1,728        121       62          121            64   1,666     768
    1M      off   3,914      2,676    2,248        2,552            64   1,666       0
        reserve   3,762      2,680    2,252        2,556            64   1,666       0
          eager   3,738      2,680    2,252        2,556            64   1,666       0
           copy   3,918      2,680    2,252        2,556            64   1,666     192

What the manager did
memory  manager  reserved  broken up  promoted  demoted  promoted again
    8M  reserve         4          0        11        0               0
          eager         0          0         4        0               0
           copy         0          0        34        0               0
    3M  reserve        14          4        14        3               0
          eager         0          0        14       10               0
           copy         0          0        33        0               0
 2560K  reserve         6          4         6        1               0
          eager         0          0         6        1               0
           copy         0          0        33       15               0
    1M  reserve        12          0        14       14               0
          eager         0          0        14       14               0
           copy         0          0        14       14               0

Cost in cycles, at miss=30 fault=2000 zero=500 copy=1000 transfer=50000
memory  manager     misses     faults    zeroing    copying    transfers        total    saved
    8M      off  1,765,560  3,332,000    833,000          0            0    5,930,560        -
        reserve    471,930  2,156,000  1,025,000          0            0    3,652,930    38.4%
          eager    470,220  2,060,000  1,025,000          0            0    3,555,220    40.1%
           copy    704,460  3,332,000    833,000  1,024,000            0    5,893,460     0.6%
    3M      off  1,765,560  3,332,000    833,000          0            0    5,930,560        -
        reserve    686,220  2,396,000    881,000          0    5,050,000    9,013,220   -52.0%
          eager    687,090  2,352,000    905,000          0    9,450,000   13,394,090  -125.8%
           copy  1,123,290  3,332,000    833,000    768,000            0    6,056,290    -2.1%
 2560K      off  1,765,590  3,358,000    833,000          0    4,350,000   10,306,590        -
        reserve  1,275,510  2,654,000    833,000          0   18,650,000   23,412,510  -127.2%
          eager  1,297,260  2,340,000    857,000          0    7,950,000   12,444,260   -20.7%
           copy  1,221,870  3,456,000    833,000    768,000    9,150,000   15,428,870   -49.7%
    1M      off  1,766,250  7,828,000    833,000          0  240,000,000  250,427,250        -
        reserve  1,761,630  7,524,000    833,000          0  240,400,000  250,518,630     0.0%
          eager  1,760,910  7,476,000    833,000          0  240,400,000  250,469,910     0.0%
           copy  1,766,310  7,836,000    833,000    192,000  240,400,000  251,027,310    -0.2%

The winning chain ended with 12 contacts. The traces average 4.7.
      p-p-p                           H-H
      |   |                           | |
      H   p-p-H H-H H-p-p-p-p       H-H H-p
      |       | | | |       |             |
    p-H       H H H-H       p-p-H-H H-H H-p
    |         | |                 | | | |
    p-H       H-H                 p-p p-p
      |
  p-H H
  | | |
  p p-p
