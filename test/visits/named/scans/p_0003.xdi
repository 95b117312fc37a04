# Sample.name: p
# Sample.spot: A
# Scan.start_time: 2027-01-09T08:10:00
# Scan.points: 60
# Column.1: Mono keV
# Column.2: i0
# Column.3: IT
# Column.4: Iref
7.042 2014000.00 722475.128 483779.864
7.052 2012000.00 722600.572 484431.137
7.062 2010000.00 723801.525 485007.984
7.072 2008000.00 726433.784 486684.544
7.082 2006000.00 725216.437 486429.454
7.093 2003800.00 729505.075 488407.243
7.095 2003400.00 732732.063 490383.942
7.097 2003000.00 734215.465 491018.383
7.099 2002600.00 734557.371 492871.052
7.101 2002200.00 732671.386 490306.841
7.103 2001800.00 731912.512 489736.762
7.105 2001400.00 734640.873 493359.399
7.107 2001000.00 733524.450 491065.529
7.109 2000600.00 737052.039 488603.264
7.111 2000200.00 734343.970 444056.901
7.113 1999800.00 714752.214 322622.215
7.115 1999400.00 717095.427 291300.139
7.117 1999000.00 734611.402 289191.506
7.119 1998600.00 717568.826 262032.397
7.121 1998200.00 648207.702 203824.311
7.123 1997800.00 500585.433 134353.009
7.125 1997400.00 371343.853 90017.172
7.127 1997000.00 314243.641 71259.936
7.129 1996600.00 283000.023 61328.592
7.131 1996200.00 273669.933 58255.975
7.133 1995800.00 277855.853 59963.142
7.135 1995400.00 286514.668 64603.639
7.137 1995000.00 304411.410 71787.226
7.139 1994600.00 320431.250 75656.731
7.141 1994200.00 336961.245 78680.536
7.143 1993800.00 351095.545 81171.361
7.145 1993400.00 366471.402 85183.742
7.147 1993000.00 380537.773 89709.530
7.149 1992600.00 390838.196 93935.051
7.151 1992200.00 397373.375 97903.349
7.157 1991000.00 390784.847 101358.866
7.162 1990000.00 371720.930 95980.726
7.167 1989000.00 357012.766 89416.710
7.172 1988000.00 348368.852 83515.748
7.177 1987000.00 353948.417 83116.715
7.182 1986000.00 365583.333 86750.774
7.187 1985000.00 379371.173 92541.156
7.192 1984000.00 389639.330 98565.442
7.197 1983000.00 392895.425 100937.605
7.202 1982000.00 393439.357 101437.319
7.207 1981000.00 384767.639 97336.298
7.212 1980000.00 376458.239 92686.215
7.217 1979000.00 369123.237 89108.985
7.222 1978000.00 365305.268 86593.078
7.227 1977000.00 364221.122 86229.204
7.232 1976000.00 364908.413 87449.612
7.237 1975000.00 369847.864 90519.362
7.242 1974000.00 377290.979 94362.614
7.247 1973000.00 384449.381 97892.752
7.252 1972000.00 389875.883 99885.126
7.257 1971000.00 394449.352 100518.185
7.262 1970000.00 393731.568 99299.230
7.267 1969000.00 391930.159 97000.747
7.272 1968000.00 389809.022 95159.109
7.277 1967000.00 389098.140 93506.276
