# XDI/1.0
# Sample.name: p
# Sample.spot: A
# Scan.start_time: 2027-01-09T08:25:00
# Scan.points: 120
# Column.1: energy eV
# Column.2: i0
# Column.3: itrans
# Column.4: irefer
# Column.5: ifluor
7017 2019000 715054 478082 9756
7022 2018000 716130 478647 8623
7027 2017000 717208 480695 7437
7032 2016000 718288 482220 7831
7037 2015000 719369 483262 7043
7042 2014000 720451 482902 8614
7047 2013000 721535 484649 8663
7052 2012000 722621 485781 7286
7057 2011000 723708 484923 7640
7062 2010000 724796 485716 8369
7067 2009000 725886 486044 8488
7072 2008000 726977 488199 6964
7077 2007000 728069 488034 6657
7082 2006000 729163 488836 8292
7087 2005000 730259 490984 7558
7093 2003800 731576 489863 9075
7094 2003600 731795 490222 6509
7095 2003400 732015 488345 6920
7096 2003200 732235 490633 7739
7097 2003000 732455 491121 6254
7098 2002800 732674 489917 8262
7099 2002600 732894 491078 3210
7100 2002400 733114 490528 10057
7101 2002200 733334 491927 10089
7102 2002000 733555 491501 8981
7103 2001800 733775 490854 6704
7104 2001600 733995 491318 6884
7105 2001400 734215 492005 7885
7106 2001200 734436 493280 7554
7107 2001000 734656 491682 7207
7108 2000800 734876 491302 7238
7109 2000600 735097 487554 8685
7110 2000400 735318 476782 7040
7111 2000200 735538 442963 8015
7112 2000000 735759 383664 9279
7113 1999800 735980 331191 9558
7114 1999600 736200 307347 10226
7115 1999400 736421 300043 10767
7116 1999200 736642 295288 9118
7117 1999000 736863 290390 8421
7118 1998800 737084 281053 9284
7119 1998600 737305 269687 9142
7120 1998400 737527 251884 11480
7121 1998200 737748 231777 15528
7122 1998000 737969 213183 23012
7123 1997800 738190 198603 28872
7124 1997600 738412 186743 37871
7125 1997400 738633 179361 47652
7126 1997200 738855 172814 54610
7127 1997000 739076 168347 57804
7128 1996800 739298 163697 60250
7129 1996600 739520 159738 63989
7130 1996400 739742 157488 64618
7131 1996200 739963 157592 64722
7132 1996000 740185 158373 63734
7133 1995800 740407 160155 64472
7134 1995600 740629 163230 64857
7135 1995400 740851 167422 62406
7136 1995200 741073 171317 60971
7137 1995000 741295 174538 59349
7138 1994800 741518 174878 59377
7139 1994600 741740 174241 56812
7140 1994400 741962 173878 53489
7141 1994200 742185 173353 54261
7142 1994000 742407 172494 51401
7143 1993800 742630 171706 51907
7144 1993600 742852 172724 51257
7145 1993400 743075 172760 48255
7146 1993200 743298 174105 47149
7147 1993000 743520 175222 45781
7148 1992800 743743 177001 44070
7149 1992600 743966 178890 44730
7150 1992400 744189 180494 43784
7151 1992200 744412 183094 44905
7156 1991200 745528 191985 41478
7160 1990400 746422 194524 45537
7164 1989600 747317 191352 49639
7168 1988800 748212 184978 50167
7172 1988000 749109 180468 51198
7176 1987200 750007 176353 50485
7180 1986400 750905 176524 49618
7184 1985600 751805 180215 48208
7188 1984800 752705 184521 46551
7192 1984000 753606 189961 45213
7196 1983200 754509 194396 44869
7200 1982400 755412 194917 44257
7204 1981600 756316 194167 45582
7208 1980800 757222 191097 47066
7212 1980000 758128 187230 47681
7216 1979200 759035 183205 48461
7220 1978400 759943 181159 49299
7224 1977600 760852 180252 49758
7228 1976800 761762 180768 49593
7232 1976000 762673 183653 49903
7236 1975200 763585 185572 49090
7240 1974400 764498 189855 48074
7244 1973600 765412 192432 47741
7248 1972800 766327 195392 46655
7252 1972000 767243 196528 46167
7256 1971200 768160 196227 45439
7260 1970400 769078 194134 45906
7264 1969600 769996 192601 44953
7268 1968800 770916 190727 45698
7272 1968000 771837 188298 45969
7276 1967200 772758 186760 46831
7280 1966400 773681 185196 47196
7284 1965600 774605 185106 47444
7288 1964800 775529 185214 48193
7292 1964000 776455 187360 48141
7296 1963200 777381 188944 48239
7300 1962400 778309 191450 48551
7304 1961600 779237 193777 48179
7308 1960800 780167 195372 47773
7312 1960000 781097 197294 47908
7316 1959200 782029 198180 47640
7320 1958400 782961 198304 47005
7324 1957600 783895 197997 47305
7328 1956800 784829 198087 46570
7332 1956000 785764 196007 45685
7336 1955200 786701 195362 45875
