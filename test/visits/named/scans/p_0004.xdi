# Sample.name: p
# Sample.spot: A
# Scan.start_time: 2027-01-09T08:15:00
# Scan.points: 60
# Column.1: Mono keV
# Column.2: i0
# Column.3: IT
# Column.4: irefer
7.042 2014000.00 719830.016 481816.300
7.052 2012000.00 721778.151 482604.395
7.062 2010000.00 725380.827 485588.510
7.072 2008000.00 728801.399 490791.522
7.082 2006000.00 730071.116 487916.520
7.093 2003800.00 735016.981 491695.524
7.095 2003400.00 733409.186 492012.192
7.097 2003000.00 732364.910 490710.893
7.099 2002600.00 734896.236 492491.204
7.101 2002200.00 732423.782 490138.691
7.103 2001800.00 735326.500 491374.025
7.105 2001400.00 730304.380 487151.665
7.107 2001000.00 737417.775 493799.264
7.109 2000600.00 738925.100 490428.376
7.111 2000200.00 733612.332 443784.417
7.113 1999800.00 718821.279 323478.988
7.115 1999400.00 714078.943 290768.752
7.117 1999000.00 731950.331 289625.334
7.119 1998600.00 716276.031 261869.250
7.121 1998200.00 646614.016 202754.468
7.123 1997800.00 500079.346 134730.318
7.125 1997400.00 371858.931 90331.313
7.127 1997000.00 312379.353 70866.339
7.129 1996600.00 283231.181 61155.902
7.131 1996200.00 273719.451 58337.122
7.133 1995800.00 277838.404 59853.121
7.135 1995400.00 287895.760 64955.714
7.137 1995000.00 303527.644 71384.367
7.139 1994600.00 319364.004 75032.660
7.141 1994200.00 337067.144 78361.510
7.143 1993800.00 353437.907 81963.134
7.145 1993400.00 366116.798 85097.589
7.147 1993000.00 381720.142 89853.822
7.149 1992600.00 390897.578 93754.943
7.151 1992200.00 396820.191 97737.145
7.157 1991000.00 393401.007 102123.344
7.162 1990000.00 373414.719 96392.773
7.167 1989000.00 354554.792 88262.151
7.172 1988000.00 349226.170 83697.397
7.177 1987000.00 353135.539 82940.753
7.182 1986000.00 365475.293 86807.851
7.187 1985000.00 379711.710 92272.201
7.192 1984000.00 390744.433 98678.460
7.197 1983000.00 393980.174 100946.319
7.202 1982000.00 389954.097 100463.469
7.207 1981000.00 385316.317 97619.328
7.212 1980000.00 377441.280 93179.062
7.217 1979000.00 369456.483 89274.422
7.222 1978000.00 365206.144 86742.967
7.227 1977000.00 364473.464 86627.888
7.232 1976000.00 365026.200 87249.430
7.237 1975000.00 371201.069 90896.138
7.242 1974000.00 376750.564 94159.182
7.247 1973000.00 384635.038 97362.539
7.252 1972000.00 390406.605 99953.122
7.257 1971000.00 393607.136 100510.636
7.262 1970000.00 394496.072 99309.658
7.267 1969000.00 391850.287 97034.939
7.272 1968000.00 390912.685 95552.177
7.277 1967000.00 387542.346 93412.105
