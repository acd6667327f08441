# Three scrapes of two servers.
# web-2 restarts before the last.

@ 2027-01-08T09:00:00Z
upload_seconds_bucket{instance="web-1",le="0.1"} 770
upload_seconds_bucket{instance="web-1",le="0.25"} 10655
upload_seconds_bucket{instance="web-1",le="0.5"} 25858
upload_seconds_bucket{instance="web-1",le="1"} 34628
upload_seconds_bucket{instance="web-1",le="2.5"} 36627
upload_seconds_bucket{instance="web-1",le="5"} 36829
upload_seconds_bucket{instance="web-1",le="10"} 36865
upload_seconds_bucket{instance="web-1",le="+Inf"} 36867
upload_milliseconds_bucket{instance="web-2",le="200"} 6463
upload_milliseconds_bucket{instance="web-2",le="400"} 20710
upload_milliseconds_bucket{instance="web-2",le="800"} 32191
upload_milliseconds_bucket{instance="web-2",le="1600"} 35369
upload_milliseconds_bucket{instance="web-2",le="3200"} 35907
upload_milliseconds_bucket{instance="web-2",le="6400"} 36034
upload_milliseconds_bucket{instance="web-2",le="+Inf"} 36048

@ 2027-01-08T09:10:00Z
upload_seconds_bucket{instance="web-1",le="0.1"} 907
upload_seconds_bucket{instance="web-1",le="0.25"} 12508
upload_seconds_bucket{instance="web-1",le="0.5"} 30390
upload_seconds_bucket{instance="web-1",le="1"} 40732
upload_seconds_bucket{instance="web-1",le="2.5"} 43103
upload_seconds_bucket{instance="web-1",le="5"} 43349
upload_seconds_bucket{instance="web-1",le="10"} 43390
upload_seconds_bucket{instance="web-1",le="+Inf"} 43393
upload_milliseconds_bucket{instance="web-2",le="200"} 7644
upload_milliseconds_bucket{instance="web-2",le="400"} 24323
upload_milliseconds_bucket{instance="web-2",le="800"} 37804
upload_milliseconds_bucket{instance="web-2",le="1600"} 41526
upload_milliseconds_bucket{instance="web-2",le="3200"} 42159
upload_milliseconds_bucket{instance="web-2",le="6400"} 42311
upload_milliseconds_bucket{instance="web-2",le="+Inf"} 42328

@ 2027-01-08T09:20:00Z
upload_seconds_bucket{instance="web-1",le="0.1"} 1056
upload_seconds_bucket{instance="web-1",le="0.25"} 14389
upload_seconds_bucket{instance="web-1",le="0.5"} 35127
upload_seconds_bucket{instance="web-1",le="1"} 47063
upload_seconds_bucket{instance="web-1",le="2.5"} 49795
upload_seconds_bucket{instance="web-1",le="5"} 50082
upload_seconds_bucket{instance="web-1",le="10"} 50131
upload_seconds_bucket{instance="web-1",le="+Inf"} 50134
upload_milliseconds_bucket{instance="web-2",le="200"} 503
upload_milliseconds_bucket{instance="web-2",le="400"} 1656
upload_milliseconds_bucket{instance="web-2",le="800"} 2555
upload_milliseconds_bucket{instance="web-2",le="1600"} 2830
upload_milliseconds_bucket{instance="web-2",le="3200"} 2866
upload_milliseconds_bucket{instance="web-2",le="6400"} 2876
upload_milliseconds_bucket{instance="web-2",le="+Inf"} 2876
