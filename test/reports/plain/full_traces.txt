Folded 3 chains in 400,000 moves, with seed 1.
Each run made 8,394,740 accesses, and the checksum of its pages was right.

Translation, with a cache of 5 entries
memory  misses without  with the manager  saved
   64K          57,478            57,478   0.0%
   96K          57,330            57,330   0.0%
    1M          57,328            57,328   0.0%

Fragmentation, as average shares of memory
memory  manager  in use  in superpages  reserved, idle   free  free, scattered
   64K      off   80.9%           0.0%            0.0%  19.1%            19.1%
             on   80.9%           0.0%            0.0%  19.1%            19.1%
   96K      off   73.7%           0.0%            0.0%  26.3%            26.3%
             on   73.7%           0.0%            0.0%  26.3%            26.3%
    1M      off   12.5%           0.0%            0.0%  87.5%            87.5%
             on   12.5%           0.0%            0.0%  87.5%            87.5%

Paging
memory  manager  faults  evictions  read in  written out  longest scan
   64K      off  13,955      1,415    1,393        1,375            16
             on  13,955      1,415    1,393        1,375            16
   96K      off  12,646         98       84           90            24
             on  12,646         98       84           90            24
    1M      off  12,562          0        0            0             0
             on  12,562          0        0            0             0

What the manager did
memory  reserved  broken up  promoted  demoted  promoted again
   64K         0          0         0        0               0
   96K         0          0         0        0               0
    1M         0          0         0        0               0

The winning chain ended with 20 contacts. The traces average 15.9.
  p p-p p-p p-p-p
  | | | | | |   |
  p-H H-H H-H p-p
              |
      H-H-H-H-H
      |
      H-H-H H-H-p
          | |   |
        H-H H-H p
        |     | |
      p-p p-H H H-p
      |   | |     |
      p-p-p H H-H-p
            | |
            p-p
