# A canary: web-4 has version 1.9.
# It misses a target that the fleet meets.

@ 14:00
upload_seconds_bucket{instance="web-1",version="1.8",le="0.5"} 20310
upload_seconds_bucket{instance="web-1",version="1.8",le="1"} 27455
upload_seconds_bucket{instance="web-1",version="1.8",le="2"} 28790
upload_seconds_bucket{instance="web-1",version="1.8",le="3"} 28931
upload_seconds_bucket{instance="web-1",version="1.8",le="5"} 28977
upload_seconds_bucket{instance="web-1",version="1.8",le="10"} 28984
upload_seconds_bucket{instance="web-1",version="1.8",le="+Inf"} 28984
upload_seconds_bucket{instance="web-2",version="1.8",le="0.5"} 18877
upload_seconds_bucket{instance="web-2",version="1.8",le="1"} 25630
upload_seconds_bucket{instance="web-2",version="1.8",le="2"} 26902
upload_seconds_bucket{instance="web-2",version="1.8",le="3"} 27044
upload_seconds_bucket{instance="web-2",version="1.8",le="5"} 27081
upload_seconds_bucket{instance="web-2",version="1.8",le="10"} 27090
upload_seconds_bucket{instance="web-2",version="1.8",le="+Inf"} 27091
upload_seconds_bucket{instance="web-3",version="1.8",le="0.5"} 21540
upload_seconds_bucket{instance="web-3",version="1.8",le="1"} 29118
upload_seconds_bucket{instance="web-3",version="1.8",le="2"} 30512
upload_seconds_bucket{instance="web-3",version="1.8",le="3"} 30660
upload_seconds_bucket{instance="web-3",version="1.8",le="5"} 30702
upload_seconds_bucket{instance="web-3",version="1.8",le="10"} 30711
upload_seconds_bucket{instance="web-3",version="1.8",le="+Inf"} 30711
upload_seconds_bucket{instance="web-4",version="1.9",le="0.5"} 96
upload_seconds_bucket{instance="web-4",version="1.9",le="1"} 171
upload_seconds_bucket{instance="web-4",version="1.9",le="2"} 219
upload_seconds_bucket{instance="web-4",version="1.9",le="3"} 236
upload_seconds_bucket{instance="web-4",version="1.9",le="5"} 244
upload_seconds_bucket{instance="web-4",version="1.9",le="10"} 249
upload_seconds_bucket{instance="web-4",version="1.9",le="+Inf"} 250

@ 14:10
upload_seconds_bucket{instance="web-1",version="1.8",le="0.5"} 24520
upload_seconds_bucket{instance="web-1",version="1.8",le="1"} 33157
upload_seconds_bucket{instance="web-1",version="1.8",le="2"} 34758
upload_seconds_bucket{instance="web-1",version="1.8",le="3"} 34924
upload_seconds_bucket{instance="web-1",version="1.8",le="5"} 34976
upload_seconds_bucket{instance="web-1",version="1.8",le="10"} 34984
upload_seconds_bucket{instance="web-1",version="1.8",le="+Inf"} 34984
upload_seconds_bucket{instance="web-2",version="1.8",le="0.5"} 22832
upload_seconds_bucket{instance="web-2",version="1.8",le="1"} 31021
upload_seconds_bucket{instance="web-2",version="1.8",le="2"} 32559
upload_seconds_bucket{instance="web-2",version="1.8",le="3"} 32735
upload_seconds_bucket{instance="web-2",version="1.8",le="5"} 32779
upload_seconds_bucket{instance="web-2",version="1.8",le="10"} 32790
upload_seconds_bucket{instance="web-2",version="1.8",le="+Inf"} 32791
upload_seconds_bucket{instance="web-3",version="1.8",le="0.5"} 25928
upload_seconds_bucket{instance="web-3",version="1.8",le="1"} 35094
upload_seconds_bucket{instance="web-3",version="1.8",le="2"} 36773
upload_seconds_bucket{instance="web-3",version="1.8",le="3"} 36950
upload_seconds_bucket{instance="web-3",version="1.8",le="5"} 37001
upload_seconds_bucket{instance="web-3",version="1.8",le="10"} 37011
upload_seconds_bucket{instance="web-3",version="1.8",le="+Inf"} 37011
upload_seconds_bucket{instance="web-4",version="1.9",le="0.5"} 327
upload_seconds_bucket{instance="web-4",version="1.9",le="1"} 589
upload_seconds_bucket{instance="web-4",version="1.9",le="2"} 750
upload_seconds_bucket{instance="web-4",version="1.9",le="3"} 802
upload_seconds_bucket{instance="web-4",version="1.9",le="5"} 832
upload_seconds_bucket{instance="web-4",version="1.9",le="10"} 848
upload_seconds_bucket{instance="web-4",version="1.9",le="+Inf"} 850
