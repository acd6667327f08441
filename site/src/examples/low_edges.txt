# Nobody wrote down the units, and the first
# server has no edge above 2 seconds.

server thumbnails
edges   0.25   0.5     1     2  inf
10:00    310   905  1260  1341 1378
10:15    702  2011  2820  3009 3096
10:30   1085  3120  4391  4688 4826
10:45   1440  4188  5902  6303 6490

server originals
edges    400   800  1600  3200  6400  12800  inf
10:00    212   340   188    61    14      2    0
10:15    198   371   170    72    11      3    1
10:30    240   322   201    55    19      1    0
10:45    205   356   179    68     9      4    0
