# Sample.name: p
# Sample.spot: A
# Scan.start_time: 2027-01-09T08:05:00
# Scan.points: 60
# Column.1: Mono keV
# Column.2: i0
# Column.3: IT
# Column.4: Iref
7.042 2014000.00 722027.912 484768.593
7.052 2012000.00 723432.227 485748.365
7.062 2010000.00 725683.956 487977.428
7.072 2008000.00 726264.458 486781.807
7.082 2006000.00 731520.337 492611.842
7.093 2003800.00 731591.614 489318.964
7.095 2003400.00 733520.095 492168.417
7.097 2003000.00 733621.209 491118.849
7.099 2002600.00 734776.411 491565.091
7.101 2002200.00 733956.961 491076.512
7.103 2001800.00 733707.705 492043.568
7.105 2001400.00 737260.159 494852.310
7.107 2001000.00 735192.187 491829.868
7.109 2000600.00 734584.844 488597.064
7.111 2000200.00 733911.016 442072.020
7.113 1999800.00 715933.630 322583.301
7.115 1999400.00 716124.836 290668.342
7.117 1999000.00 730313.072 288056.141
7.119 1998600.00 714109.116 261404.583
7.121 1998200.00 648251.129 203407.518
7.123 1997800.00 497339.088 133583.388
7.125 1997400.00 372247.371 90228.221
7.127 1997000.00 313190.309 71169.643
7.129 1996600.00 283178.644 61540.974
7.131 1996200.00 274506.164 58224.242
7.133 1995800.00 277397.448 60158.910
7.135 1995400.00 287311.364 65061.616
7.137 1995000.00 302996.212 71113.478
7.139 1994600.00 320588.214 75593.002
7.141 1994200.00 337395.230 78446.103
7.143 1993800.00 353027.856 81668.353
7.145 1993400.00 366517.506 85244.866
7.147 1993000.00 378043.368 89055.967
7.149 1992600.00 388913.506 93896.973
7.151 1992200.00 400392.246 98369.221
7.157 1991000.00 392168.622 101838.800
7.162 1990000.00 373231.002 96995.929
7.167 1989000.00 356762.848 89237.454
7.172 1988000.00 349814.483 83648.980
7.177 1987000.00 353977.134 83018.640
7.182 1986000.00 366432.753 86821.208
7.187 1985000.00 379142.501 92451.801
7.192 1984000.00 388245.476 97926.591
7.197 1983000.00 391719.888 100900.121
7.202 1982000.00 390381.591 100656.811
7.207 1981000.00 383029.384 96992.026
7.212 1980000.00 376038.939 92701.368
7.217 1979000.00 369803.106 89280.562
7.222 1978000.00 366688.831 86838.260
7.227 1977000.00 364305.642 86496.757
7.232 1976000.00 365984.175 87462.133
7.237 1975000.00 372702.065 91140.746
7.242 1974000.00 377699.269 94252.695
7.247 1973000.00 385731.168 97990.085
7.252 1972000.00 388354.838 98973.429
7.257 1971000.00 391123.117 99870.377
7.262 1970000.00 394172.688 99364.390
7.267 1969000.00 394954.029 98215.761
7.272 1968000.00 390123.545 95074.248
7.277 1967000.00 387630.520 93031.109
