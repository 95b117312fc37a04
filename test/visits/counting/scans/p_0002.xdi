# XDI/1.0
# Sample.name: p
# Sample.spot: A
# Scan.start_time: 2027-01-09T08:05:00
# Scan.points: 120
# Column.1: energy eV
# Column.2: i0
# Column.3: itrans
# Column.4: irefer
# Column.5: ifluor
7017 2019000 715054 478082 7079
7022 2018000 716130 478647 7190
7027 2017000 717208 480695 6099
7032 2016000 718288 482220 6449
7037 2015000 719369 483262 8710
7042 2014000 720451 482902 7559
7047 2013000 721535 484649 8245
7052 2012000 722621 485781 8833
7057 2011000 723708 484923 10056
7062 2010000 724796 485716 8876
7067 2009000 725886 486044 8127
7072 2008000 726977 488199 6292
7077 2007000 728069 488034 6594
7082 2006000 729163 488836 7072
7087 2005000 730259 490984 8349
7093 2003800 731576 489863 7441
7094 2003600 731795 490222 7927
7095 2003400 732015 488345 7571
7096 2003200 732235 490633 6948
7097 2003000 732455 491121 8281
7098 2002800 732674 489917 7758
7099 2002600 732894 491078 8563
7100 2002400 733114 490528 8589
7101 2002200 733334 491927 8198
7102 2002000 733555 491501 9911
7103 2001800 733775 490854 10031
7104 2001600 733995 491318 8380
7105 2001400 734215 492005 8730
7106 2001200 734436 493280 6173
7107 2001000 734656 491682 7567
7108 2000800 734876 491302 8777
7109 2000600 735097 487554 5482
7110 2000400 735318 476782 10018
7111 2000200 735538 442963 8848
7112 2000000 735759 383664 7529
7113 1999800 735980 331191 7967
7114 1999600 736200 307347 12074
7115 1999400 736421 300043 11249
7116 1999200 736642 295288 8171
7117 1999000 736863 290390 8995
7118 1998800 737084 281053 10264
7119 1998600 737305 269687 11068
7120 1998400 737527 251884 10744
7121 1998200 737748 231777 16532
7122 1998000 737969 213183 21802
7123 1997800 738190 198603 29694
7124 1997600 738412 186743 39106
7125 1997400 738633 179361 47129
7126 1997200 738855 172814 53808
7127 1997000 739076 168347 57642
7128 1996800 739298 163697 61726
7129 1996600 739520 159738 64299
7130 1996400 739742 157488 65112
7131 1996200 739963 157592 64882
7132 1996000 740185 158373 65552
7133 1995800 740407 160155 63801
7134 1995600 740629 163230 62959
7135 1995400 740851 167422 61011
7136 1995200 741073 171317 60239
7137 1995000 741295 174538 58983
7138 1994800 741518 174878 55788
7139 1994600 741740 174241 56723
7140 1994400 741962 173878 54514
7141 1994200 742185 173353 51717
7142 1994000 742407 172494 53150
7143 1993800 742630 171706 51996
7144 1993600 742852 172724 46032
7145 1993400 743075 172760 47184
7146 1993200 743298 174105 45879
7147 1993000 743520 175222 48301
7148 1992800 743743 177001 45610
7149 1992600 743966 178890 44484
7150 1992400 744189 180494 44164
7151 1992200 744412 183094 41812
7156 1991200 745528 191985 43418
7160 1990400 746422 194524 45064
7164 1989600 747317 191352 48662
7168 1988800 748212 184978 50183
7172 1988000 749109 180468 52029
7176 1987200 750007 176353 50741
7180 1986400 750905 176524 49631
7184 1985600 751805 180215 47487
7188 1984800 752705 184521 46592
7192 1984000 753606 189961 45254
7196 1983200 754509 194396 45305
7200 1982400 755412 194917 45085
7204 1981600 756316 194167 45487
7208 1980800 757222 191097 46851
7212 1980000 758128 187230 47424
7216 1979200 759035 183205 48751
7220 1978400 759943 181159 48984
7224 1977600 760852 180252 49681
7228 1976800 761762 180768 49408
7232 1976000 762673 183653 49302
7236 1975200 763585 185572 48747
7240 1974400 764498 189855 48229
7244 1973600 765412 192432 47080
7248 1972800 766327 195392 46889
7252 1972000 767243 196528 46447
7256 1971200 768160 196227 45831
7260 1970400 769078 194134 45479
7264 1969600 769996 192601 45821
7268 1968800 770916 190727 46224
7272 1968000 771837 188298 45972
7276 1967200 772758 186760 46493
7280 1966400 773681 185196 46778
7284 1965600 774605 185106 47755
7288 1964800 775529 185214 48331
7292 1964000 776455 187360 48309
7296 1963200 777381 188944 47767
7300 1962400 778309 191450 48669
7304 1961600 779237 193777 48487
7308 1960800 780167 195372 48433
7312 1960000 781097 197294 47822
7316 1959200 782029 198180 47880
7320 1958400 782961 198304 47400
7324 1957600 783895 197997 46738
7328 1956800 784829 198087 46294
7332 1956000 785764 196007 46074
7336 1955200 786701 195362 45904
