# Sample.name: p
# Sample.spot: A
# Scan.start_time: 2027-01-09T08:00:00
# Scan.points: 60
# Column.1: Mono keV
# Column.2: i0
# Column.3: IT
# Column.4: Iref
7.042 2014000.00 720260.456 481599.493
7.052 2012000.00 724507.701 484689.091
7.062 2010000.00 725321.956 486452.206
7.072 2008000.00 723120.048 484569.165
7.082 2006000.00 729251.129 488118.966
7.093 2003800.00 729271.044 488875.154
7.095 2003400.00 730810.823 490832.077
7.097 2003000.00 733207.209 491914.313
7.099 2002600.00 735633.480 494599.728
7.101 2002200.00 736682.644 494048.395
7.103 2001800.00 734129.003 492413.740
7.105 2001400.00 734072.844 493352.325
7.107 2001000.00 734818.037 491994.227
7.109 2000600.00 733544.650 488051.090
7.111 2000200.00 735576.596 445743.957
7.113 1999800.00 716645.783 324041.292
7.115 1999400.00 718184.319 291334.737
7.117 1999000.00 735937.502 289272.999
7.119 1998600.00 714203.113 261351.349
7.121 1998200.00 646057.577 203008.171
7.123 1997800.00 497026.856 133367.561
7.125 1997400.00 372947.985 90598.237
7.127 1997000.00 313494.727 71228.061
7.129 1996600.00 284332.757 61439.610
7.131 1996200.00 276199.984 58798.619
7.133 1995800.00 278531.799 60495.749
7.135 1995400.00 286040.162 64974.195
7.137 1995000.00 303720.998 71444.845
7.139 1994600.00 319298.668 75472.870
7.141 1994200.00 335827.896 78329.675
7.143 1993800.00 352293.620 81688.899
7.145 1993400.00 366385.113 85360.603
7.147 1993000.00 380670.661 89624.093
7.149 1992600.00 389247.086 94050.666
7.151 1992200.00 396189.280 97343.190
7.157 1991000.00 393400.175 102032.581
7.162 1990000.00 373662.289 96421.038
7.167 1989000.00 355926.127 88882.637
7.172 1988000.00 349820.598 83832.314
7.177 1987000.00 354204.775 83280.087
7.182 1986000.00 363615.465 86408.398
7.187 1985000.00 383110.037 93389.483
7.192 1984000.00 389782.688 98069.198
7.197 1983000.00 394025.023 101325.016
7.202 1982000.00 391177.347 100511.284
7.207 1981000.00 385284.155 97662.406
7.212 1980000.00 374418.621 92341.540
7.217 1979000.00 370166.232 88768.649
7.222 1978000.00 363822.788 86471.828
7.227 1977000.00 364793.821 86458.570
7.232 1976000.00 366806.208 88194.280
7.237 1975000.00 372251.110 91168.123
7.242 1974000.00 376112.615 94038.146
7.247 1973000.00 385353.842 97685.616
7.252 1972000.00 389198.352 99330.380
7.257 1971000.00 391555.926 99843.787
7.262 1970000.00 394392.966 99407.114
7.267 1969000.00 394686.665 97736.099
7.272 1968000.00 389452.024 94924.220
7.277 1967000.00 387733.440 93330.854
