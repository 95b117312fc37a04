# XDI/1.0
# Sample.name: p
# Sample.spot: A
# Scan.start_time: 2027-01-09T08:00:00
# Scan.points: 120
# Column.1: energy eV
# Column.2: i0
# Column.3: itrans
# Column.4: irefer
# Column.5: ifluor
7017 2019000 715054 478082 5018
7022 2018000 716130 478647 8210
7027 2017000 717208 480695 6865
7032 2016000 718288 482220 6736
7037 2015000 719369 483262 9696
7042 2014000 720451 482902 10222
7047 2013000 721535 484649 9427
7052 2012000 722621 485781 8368
7057 2011000 723708 484923 9128
7062 2010000 724796 485716 6514
7067 2009000 725886 486044 8128
7072 2008000 726977 488199 9296
7077 2007000 728069 488034 7371
7082 2006000 729163 488836 8575
7087 2005000 730259 490984 9106
7093 2003800 731576 489863 7111
7094 2003600 731795 490222 7051
7095 2003400 732015 488345 8650
7096 2003200 732235 490633 6800
7097 2003000 732455 491121 6789
7098 2002800 732674 489917 8948
7099 2002600 732894 491078 6998
7100 2002400 733114 490528 7741
7101 2002200 733334 491927 7862
7102 2002000 733555 491501 10002
7103 2001800 733775 490854 5930
7104 2001600 733995 491318 5857
7105 2001400 734215 492005 7206
7106 2001200 734436 493280 7556
7107 2001000 734656 491682 6633
7108 2000800 734876 491302 7715
7109 2000600 735097 487554 6874
7110 2000400 735318 476782 9376
7111 2000200 735538 442963 6293
7112 2000000 735759 383664 6793
7113 1999800 735980 331191 9293
7114 1999600 736200 307347 10856
7115 1999400 736421 300043 11223
7116 1999200 736642 295288 7628
7117 1999000 736863 290390 8621
7118 1998800 737084 281053 7323
7119 1998600 737305 269687 9273
7120 1998400 737527 251884 11871
7121 1998200 737748 231777 16004
7122 1998000 737969 213183 21486
7123 1997800 738190 198603 31260
7124 1997600 738412 186743 39868
7125 1997400 738633 179361 48863
7126 1997200 738855 172814 50365
7127 1997000 739076 168347 54398
7128 1996800 739298 163697 59911
7129 1996600 739520 159738 63458
7130 1996400 739742 157488 65824
7131 1996200 739963 157592 64181
7132 1996000 740185 158373 64534
7133 1995800 740407 160155 65469
7134 1995600 740629 163230 64309
7135 1995400 740851 167422 62348
7136 1995200 741073 171317 60278
7137 1995000 741295 174538 58828
7138 1994800 741518 174878 54778
7139 1994600 741740 174241 54574
7140 1994400 741962 173878 56690
7141 1994200 742185 173353 52636
7142 1994000 742407 172494 50546
7143 1993800 742630 171706 50348
7144 1993600 742852 172724 48942
7145 1993400 743075 172760 48422
7146 1993200 743298 174105 47673
7147 1993000 743520 175222 46543
7148 1992800 743743 177001 45362
7149 1992600 743966 178890 43877
7150 1992400 744189 180494 43888
7151 1992200 744412 183094 43632
7156 1991200 745528 191985 44814
7160 1990400 746422 194524 46059
7164 1989600 747317 191352 48037
7168 1988800 748212 184978 50496
7172 1988000 749109 180468 51234
7176 1987200 750007 176353 50535
7180 1986400 750905 176524 49420
7184 1985600 751805 180215 47493
7188 1984800 752705 184521 45939
7192 1984000 753606 189961 45325
7196 1983200 754509 194396 45235
7200 1982400 755412 194917 44308
7204 1981600 756316 194167 45230
7208 1980800 757222 191097 46532
7212 1980000 758128 187230 47539
7216 1979200 759035 183205 48111
7220 1978400 759943 181159 49553
7224 1977600 760852 180252 49602
7228 1976800 761762 180768 49846
7232 1976000 762673 183653 48837
7236 1975200 763585 185572 49232
7240 1974400 764498 189855 48367
7244 1973600 765412 192432 47557
7248 1972800 766327 195392 46698
7252 1972000 767243 196528 46120
7256 1971200 768160 196227 45757
7260 1970400 769078 194134 46221
7264 1969600 769996 192601 45221
7268 1968800 770916 190727 45740
7272 1968000 771837 188298 45799
7276 1967200 772758 186760 46541
7280 1966400 773681 185196 46976
7284 1965600 774605 185106 47592
7288 1964800 775529 185214 48046
7292 1964000 776455 187360 48416
7296 1963200 777381 188944 48662
7300 1962400 778309 191450 48885
7304 1961600 779237 193777 48600
7308 1960800 780167 195372 48522
7312 1960000 781097 197294 48006
7316 1959200 782029 198180 47722
7320 1958400 782961 198304 47129
7324 1957600 783895 197997 46894
7328 1956800 784829 198087 47036
7332 1956000 785764 196007 46429
7336 1955200 786701 195362 46062
