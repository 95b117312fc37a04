# XDI/1.0
# Sample.name: p
# Sample.spot: A
# Scan.start_time: 2027-01-09T08:15:00
# Scan.points: 120
# Column.1: energy eV
# Column.2: i0
# Column.3: itrans
# Column.4: irefer
# Column.5: ifluor
7017 2019000 715054 478082 8979
7022 2018000 716130 478647 7953
7027 2017000 717208 480695 7653
7032 2016000 718288 482220 6709
7037 2015000 719369 483262 7685
7042 2014000 720451 482902 8748
7047 2013000 721535 484649 7271
7052 2012000 722621 485781 7111
7057 2011000 723708 484923 8685
7062 2010000 724796 485716 10355
7067 2009000 725886 486044 5995
7072 2008000 726977 488199 9155
7077 2007000 728069 488034 9341
7082 2006000 729163 488836 6398
7087 2005000 730259 490984 7850
7093 2003800 731576 489863 6864
7094 2003600 731795 490222 10463
7095 2003400 732015 488345 9724
7096 2003200 732235 490633 6752
7097 2003000 732455 491121 6905
7098 2002800 732674 489917 8892
7099 2002600 732894 491078 7143
7100 2002400 733114 490528 7416
7101 2002200 733334 491927 9479
7102 2002000 733555 491501 8842
7103 2001800 733775 490854 8400
7104 2001600 733995 491318 7937
7105 2001400 734215 492005 8047
7106 2001200 734436 493280 5726
7107 2001000 734656 491682 9938
7108 2000800 734876 491302 6751
7109 2000600 735097 487554 9803
7110 2000400 735318 476782 7870
7111 2000200 735538 442963 9041
7112 2000000 735759 383664 8216
7113 1999800 735980 331191 11477
7114 1999600 736200 307347 12729
7115 1999400 736421 300043 11155
7116 1999200 736642 295288 9553
7117 1999000 736863 290390 8754
7118 1998800 737084 281053 6218
7119 1998600 737305 269687 9379
7120 1998400 737527 251884 11466
7121 1998200 737748 231777 15342
7122 1998000 737969 213183 21079
7123 1997800 738190 198603 29710
7124 1997600 738412 186743 39713
7125 1997400 738633 179361 48241
7126 1997200 738855 172814 52413
7127 1997000 739076 168347 57269
7128 1996800 739298 163697 59356
7129 1996600 739520 159738 63751
7130 1996400 739742 157488 64102
7131 1996200 739963 157592 65885
7132 1996000 740185 158373 67401
7133 1995800 740407 160155 62975
7134 1995600 740629 163230 64020
7135 1995400 740851 167422 61092
7136 1995200 741073 171317 60709
7137 1995000 741295 174538 59796
7138 1994800 741518 174878 57151
7139 1994600 741740 174241 54430
7140 1994400 741962 173878 54181
7141 1994200 742185 173353 49330
7142 1994000 742407 172494 52168
7143 1993800 742630 171706 52426
7144 1993600 742852 172724 47993
7145 1993400 743075 172760 46937
7146 1993200 743298 174105 48930
7147 1993000 743520 175222 46155
7148 1992800 743743 177001 43807
7149 1992600 743966 178890 44420
7150 1992400 744189 180494 45976
7151 1992200 744412 183094 44491
7156 1991200 745528 191985 43973
7160 1990400 746422 194524 44972
7164 1989600 747317 191352 48012
7168 1988800 748212 184978 50373
7172 1988000 749109 180468 51182
7176 1987200 750007 176353 51194
7180 1986400 750905 176524 48827
7184 1985600 751805 180215 47663
7188 1984800 752705 184521 46131
7192 1984000 753606 189961 45317
7196 1983200 754509 194396 44803
7200 1982400 755412 194917 45417
7204 1981600 756316 194167 45184
7208 1980800 757222 191097 46642
7212 1980000 758128 187230 47577
7216 1979200 759035 183205 48561
7220 1978400 759943 181159 49355
7224 1977600 760852 180252 48978
7228 1976800 761762 180768 49816
7232 1976000 762673 183653 49302
7236 1975200 763585 185572 48613
7240 1974400 764498 189855 48164
7244 1973600 765412 192432 47473
7248 1972800 766327 195392 46730
7252 1972000 767243 196528 45936
7256 1971200 768160 196227 45715
7260 1970400 769078 194134 45234
7264 1969600 769996 192601 45345
7268 1968800 770916 190727 45382
7272 1968000 771837 188298 46178
7276 1967200 772758 186760 46603
7280 1966400 773681 185196 46697
7284 1965600 774605 185106 47415
7288 1964800 775529 185214 47331
7292 1964000 776455 187360 48216
7296 1963200 777381 188944 48089
7300 1962400 778309 191450 48536
7304 1961600 779237 193777 48529
7308 1960800 780167 195372 48220
7312 1960000 781097 197294 47996
7316 1959200 782029 198180 47765
7320 1958400 782961 198304 47219
7324 1957600 783895 197997 47185
7328 1956800 784829 198087 46534
7332 1956000 785764 196007 46231
7336 1955200 786701 195362 46174
