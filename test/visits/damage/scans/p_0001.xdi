# Sample.name: p
# Sample.spot: A
# Scan.start_time: 2027-01-09T08:00:00
# Scan.points: 60
# Column.1: mono eV
# Column.2: I0
# Column.3: It
# Column.4: Iref
# Column.5: roi1
# Column.6: roi2
# Column.7: roi3
# Column.8: roi4
7042 2014000 720451 484073 9125 5138 11583 13641
7052 2012000 722621 485501 9372 4811 11704 13363
7062 2010000 724796 485195 9283 4806 11761 13356
7072 2008000 726977 489548 9247 5233 11455 13524
7082 2006000 729163 488913 9126 4923 11568 13455
7093 2003800 731576 492608 9191 5038 11690 13296
7095 2003400 732015 489605 9150 4526 11773 13343
7097 2003000 732455 490780 8983 4892 11762 13649
7099 2002600 732894 489943 9637 4968 11286 13496
7101 2002200 733334 492064 9409 4598 11536 13354
7103 2001800 733775 491470 9265 4932 12122 13710
7105 2001400 734215 492413 9000 4870 11868 13435
7107 2001000 734656 492847 9061 4671 11808 13781
7109 2000600 735097 488115 9202 4689 11574 13608
7111 2000200 735538 445045 9204 4541 11605 13751
7113 1999800 735980 331560 10430 6495 13423 15576
7115 1999400 736421 298975 10495 6456 13669 15743
7117 1999000 736863 290066 9289 5222 12437 14123
7119 1998600 737305 269858 10427 6549 13820 16268
7121 1998200 737748 231050 15116 12806 20411 24023
7123 1997800 738190 197965 27025 27010 38464 45165
7125 1997400 738633 179426 40443 44061 58407 68668
7127 1997000 739076 167854 48319 54113 70755 82267
7129 1996600 739520 160307 52969 59659 77485 89821
7131 1996200 739963 157303 54401 61331 79486 92675
7133 1995800 740407 160253 53614 60875 78674 91327
7135 1995400 740851 166799 52220 58996 76386 88791
7137 1995000 741295 174185 49696 55999 72600 84652
7139 1994600 741740 174570 47077 52830 69364 80464
7141 1994200 742185 172624 45196 49835 65974 76218
7143 1993800 742630 171276 43072 47273 62839 72822
7145 1993400 743075 172806 41177 45082 60483 69983
7147 1993000 743520 175395 39700 42813 58345 66706
7149 1992600 743966 178013 38678 41698 56523 64407
7151 1992200 744412 183784 37676 40820 56452 63388
7157 1991000 745751 193679 38067 41637 59402 64769
7162 1990000 746869 193103 40819 44435 65966 68597
7167 1989000 747988 185858 42795 47245 74134 72407
7172 1988000 749109 179789 43525 48288 81096 73974
7177 1987000 750231 176940 42978 47551 86263 73208
7182 1986000 751355 177633 41626 45910 87692 70448
7187 1985000 752480 183576 40177 43834 87189 67565
7192 1984000 753606 189895 38814 42159 83809 65672
7197 1983000 754735 193847 38193 41820 78964 64770
7202 1982000 755864 194505 38627 42224 73944 65647
7207 1981000 756995 191630 39366 43467 69648 67160
7212 1980000 758128 187334 40674 44560 66903 68657
7217 1979000 759262 182454 41560 45623 64839 70439
7222 1978000 760398 179973 41985 46881 63539 71083
7227 1977000 761535 180585 42363 46820 62843 71377
7232 1976000 762673 183154 41899 46807 62061 71500
7237 1975000 763814 186603 41126 45891 61139 69705
7242 1974000 764955 190911 40557 44980 59605 69082
7247 1973000 766098 194868 39844 43979 58331 67375
7252 1972000 767243 196326 39481 43013 57827 66512
7257 1971000 768389 195457 38790 42836 57304 65824
7262 1970000 769537 193982 38786 42663 57004 65804
7267 1969000 770686 191226 38998 42944 56870 66004
7272 1968000 771837 188111 39168 43538 57555 66138
7277 1967000 772989 185981 39581 43751 58812 67192
