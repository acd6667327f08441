# An example: an hour of uploads, mid-upgrade.
# Edit it, or clear it and paste your own.

server paris
edges ms 250 1000 5000 inf
14:00    449  893   59   3
14:05    452  881   68   0
14:10    694 1261  102   2
14:15    625 1210  109   1
14:20    525  963   94   1
14:25    541 1085   76   2
14:30    619 1206  114   2
14:35    535 1063   75   2
14:40    402  885   70   0
14:45    337  744  124   4
14:50    353  768  132   8
14:55    303  617   47   0
15:00    322  672   46   2

server ohio
edges s  0.1  0.25   0.5     1   2.5     4    10   inf
14:00    513  4844  9378 11124 11471 11516 11551 11552
14:05    675  6246 12004 14242 14679 14734 14772 14773
14:10    789  7352 14097 16715 17222 17283 17326 17327
14:15    964  8837 17100 20288 20904 20987 21038 21039
14:20   1105 10089 19576 23280 23984 24080 24135 24136
14:25     43   484   898  1073  1098  1103  1106  1106
14:30    168  1615  3062  3667  3763  3778  3789  3789
14:35    306  2855  5416  6480  6643  6676  6690  6690
14:40    412  3781  7188  8580  8804  8844  8863  8864
14:45    497  4692  8950 10683 11078 11171 11212 11213
14:50    586  5478 10457 12439 12985 13127 13192 13193
14:55    676  6330 12143 14454 15093 15243 15312 15313
15:00    762  7071 13562 16154 16847 17004 17074 17075

server tokyo
edges us 131072 262144 524288 1048576 2097152 4194304 8388608 inf
14:00       150   1061   2132    1486     397      66      12   2
14:05       184   1301   2624    1803     486      80      15   2
14:10       224   1535   3214    2189     583      95      17   4
14:15       258   1783   3799    2554     679     117      19   5
14:20       294   2067   4446    3015     805     133      22   5
14:25       335   2395   5104    3491     935     151      23   6
14:30       366   2674   5585    3867    1017     165      24   7
14:35       403   2982   6203    4280    1125     180      25   7
14:40       444   3232   6693    4652    1214     193      25   8
14:45       470   3396   7036    4878    1304     227      30  11
14:50       503   3572   7429    5174    1399     258      37  11
14:55       520   3744   7749    5405    1458     274      39  12
15:00       554   3917   8119    5633    1527     289      42  12

server dublin
edges ms 250 1000 5000 inf
14:00    291  567   51   3
14:05    302  586   46   1
14:10    433  685   54   0
14:15    506  859   53   0
14:20    356  684   59   0
14:25    372  626   44   0
14:30    425  802   60   1
edges ms 150  300  600 1200 2000 3000 6000  inf
14:35    118  498  847  973  990  995  997  998
14:40    249 1018 1716 1970 2000 2008 2015 2016
14:45    362 1422 2417 2781 2840 2870 2892 2896
14:50    442 1710 2935 3378 3467 3511 3543 3549
14:55    558 2109 3610 4148 4256 4305 4342 4349
15:00    676 2515 4303 4924 5036 5087 5126 5133
