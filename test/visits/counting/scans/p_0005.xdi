# XDI/1.0
# Sample.name: p
# Sample.spot: A
# Scan.start_time: 2027-01-09T08:20:00
# Scan.points: 120
# Column.1: energy eV
# Column.2: i0
# Column.3: itrans
# Column.4: irefer
# Column.5: ifluor
7017 2019000 715054 478082 7904
7022 2018000 716130 478647 8253
7027 2017000 717208 480695 10112
7032 2016000 718288 482220 10121
7037 2015000 719369 483262 6247
7042 2014000 720451 482902 4930
7047 2013000 721535 484649 8400
7052 2012000 722621 485781 8368
7057 2011000 723708 484923 8067
7062 2010000 724796 485716 5440
7067 2009000 725886 486044 6163
7072 2008000 726977 488199 9125
7077 2007000 728069 488034 7379
7082 2006000 729163 488836 10113
7087 2005000 730259 490984 7710
7093 2003800 731576 489863 8805
7094 2003600 731795 490222 8692
7095 2003400 732015 488345 7036
7096 2003200 732235 490633 8123
7097 2003000 732455 491121 6113
7098 2002800 732674 489917 8822
7099 2002600 732894 491078 6403
7100 2002400 733114 490528 8633
7101 2002200 733334 491927 7249
7102 2002000 733555 491501 6220
7103 2001800 733775 490854 6685
7104 2001600 733995 491318 9102
7105 2001400 734215 492005 7115
7106 2001200 734436 493280 8854
7107 2001000 734656 491682 7003
7108 2000800 734876 491302 8596
7109 2000600 735097 487554 7569
7110 2000400 735318 476782 11123
7111 2000200 735538 442963 7868
7112 2000000 735759 383664 10530
7113 1999800 735980 331191 8698
7114 1999600 736200 307347 11627
7115 1999400 736421 300043 9967
7116 1999200 736642 295288 8064
7117 1999000 736863 290390 8391
7118 1998800 737084 281053 8871
7119 1998600 737305 269687 10239
7120 1998400 737527 251884 10963
7121 1998200 737748 231777 14915
7122 1998000 737969 213183 21013
7123 1997800 738190 198603 28694
7124 1997600 738412 186743 40927
7125 1997400 738633 179361 44115
7126 1997200 738855 172814 53104
7127 1997000 739076 168347 57714
7128 1996800 739298 163697 61483
7129 1996600 739520 159738 63362
7130 1996400 739742 157488 65435
7131 1996200 739963 157592 62844
7132 1996000 740185 158373 62634
7133 1995800 740407 160155 62391
7134 1995600 740629 163230 62311
7135 1995400 740851 167422 60688
7136 1995200 741073 171317 60372
7137 1995000 741295 174538 59494
7138 1994800 741518 174878 56017
7139 1994600 741740 174241 53624
7140 1994400 741962 173878 54339
7141 1994200 742185 173353 53077
7142 1994000 742407 172494 51090
7143 1993800 742630 171706 49976
7144 1993600 742852 172724 49854
7145 1993400 743075 172760 50053
7146 1993200 743298 174105 47102
7147 1993000 743520 175222 46778
7148 1992800 743743 177001 45170
7149 1992600 743966 178890 44471
7150 1992400 744189 180494 43494
7151 1992200 744412 183094 44088
7156 1991200 745528 191985 43701
7160 1990400 746422 194524 46567
7164 1989600 747317 191352 49455
7168 1988800 748212 184978 50079
7172 1988000 749109 180468 50813
7176 1987200 750007 176353 50762
7180 1986400 750905 176524 49139
7184 1985600 751805 180215 48260
7188 1984800 752705 184521 46164
7192 1984000 753606 189961 46050
7196 1983200 754509 194396 45414
7200 1982400 755412 194917 44892
7204 1981600 756316 194167 45772
7208 1980800 757222 191097 47217
7212 1980000 758128 187230 47433
7216 1979200 759035 183205 48499
7220 1978400 759943 181159 49137
7224 1977600 760852 180252 49761
7228 1976800 761762 180768 50187
7232 1976000 762673 183653 49611
7236 1975200 763585 185572 48829
7240 1974400 764498 189855 47966
7244 1973600 765412 192432 47631
7248 1972800 766327 195392 46403
7252 1972000 767243 196528 46126
7256 1971200 768160 196227 45682
7260 1970400 769078 194134 45776
7264 1969600 769996 192601 45560
7268 1968800 770916 190727 45681
7272 1968000 771837 188298 45808
7276 1967200 772758 186760 46550
7280 1966400 773681 185196 46909
7284 1965600 774605 185106 47768
7288 1964800 775529 185214 48038
7292 1964000 776455 187360 48261
7296 1963200 777381 188944 48820
7300 1962400 778309 191450 48730
7304 1961600 779237 193777 47791
7308 1960800 780167 195372 48026
7312 1960000 781097 197294 47815
7316 1959200 782029 198180 47660
7320 1958400 782961 198304 47549
7324 1957600 783895 197997 47054
7328 1956800 784829 198087 46296
7332 1956000 785764 196007 46357
7336 1955200 786701 195362 45934
