# Sample.name: p
# Sample.spot: A
# Scan.start_time: 2027-01-09T08:05:00
# Scan.points: 60
# Column.1: mono eV
# Column.2: I0
# Column.3: It
# Column.4: Iref
# Column.5: roi1
# Column.6: roi2
# Column.7: roi3
# Column.8: roi4
7042 2014000 720451 484073 0 5224 9136 10055
7052 2012000 722621 485501 0 4696 9038 10685
7062 2010000 724796 485195 0 4986 8721 10265
7072 2008000 726977 489548 0 5102 8807 10155
7082 2006000 729163 488913 0 4833 8722 10463
7093 2003800 731576 492608 0 4632 8905 10234
7095 2003400 732015 489605 0 4732 8622 10250
7097 2003000 732455 490780 0 4864 8642 10244
7099 2002600 732894 489943 0 4696 8292 10460
7101 2002200 733334 492064 0 4587 8910 10494
7103 2001800 733775 491470 0 4558 8773 10438
7105 2001400 734215 492413 0 4600 8880 10333
7107 2001000 734656 492847 0 4832 8300 10513
7109 2000600 735097 488115 0 4887 8476 10299
7111 2000200 735538 445045 0 4784 8646 10774
7113 1999800 735980 331560 0 6540 10418 13027
7115 1999400 736421 298975 0 6424 10632 12840
7117 1999000 736863 290066 0 5956 9635 11753
7119 1998600 737305 269858 0 8168 12509 15093
7121 1998200 737748 231050 0 15259 21427 25472
7123 1997800 738190 197965 0 30616 39549 46373
7125 1997400 738633 179426 0 46127 57870 68272
7127 1997000 739076 167854 0 55179 69112 80767
7129 1996600 739520 160307 0 59614 74213 87639
7131 1996200 739963 157303 0 60804 75499 88961
7133 1995800 740407 160253 0 59732 74719 87552
7135 1995400 740851 166799 0 57695 71568 84693
7137 1995000 741295 174185 0 54744 68449 80784
7139 1994600 741740 174570 0 51213 64701 76625
7141 1994200 742185 172624 0 48847 61408 71888
7143 1993800 742630 171276 0 46477 58667 69316
7145 1993400 743075 172806 0 44028 56175 65985
7147 1993000 743520 175395 0 42771 54229 64021
7149 1992600 743966 178013 0 41422 52238 61834
7151 1992200 744412 183784 0 40291 51436 60601
7157 1991000 745751 193679 0 41886 52614 62464
7162 1990000 746869 193103 0 44245 56076 67012
7167 1989000 747988 185858 0 46860 59199 69499
7172 1988000 749109 179789 0 47658 59794 70947
7177 1987000 750231 176940 0 46761 58797 69302
7182 1986000 751355 177633 0 45190 56607 67455
7187 1985000 752480 183576 0 43284 54559 64992
7192 1984000 753606 189895 0 42067 53333 63127
7197 1983000 754735 193847 0 42095 52616 62610
7202 1982000 755864 194505 0 42241 53371 63817
7207 1981000 756995 191630 0 43249 54432 65333
7212 1980000 758128 187334 0 44227 55901 66485
7217 1979000 759262 182454 0 45299 56995 67878
7222 1978000 760398 179973 0 46099 57679 68977
7227 1977000 761535 180585 0 45929 57519 69454
7232 1976000 762673 183154 0 45597 57532 68235
7237 1975000 763814 186603 0 44739 56196 67635
7242 1974000 764955 190911 0 44108 55141 66554
7247 1973000 766098 194868 0 43452 54548 65925
7252 1972000 767243 196326 0 42671 53658 65037
7257 1971000 768389 195457 0 42122 53538 64277
7262 1970000 769537 193982 0 42233 53336 64474
7267 1969000 770686 191226 0 42544 53471 64469
7272 1968000 771837 188111 0 43052 53643 64959
7277 1967000 772989 185981 0 43060 54174 65910
