# Sample.name: p
# Sample.spot: A
# Scan.start_time: 2027-01-09T08:10:00
# Scan.points: 60
# Column.1: mono eV
# Column.2: I0
# Column.3: It
# Column.4: Iref
# Column.5: roi1
# Column.6: roi2
# Column.7: roi3
# Column.8: roi4
7042 2014000 720451 484073 9322 2940 3232 13189
7052 2012000 722621 485501 9381 3098 3459 13561
7062 2010000 724796 485195 9375 3117 3402 13435
7072 2008000 726977 489548 9448 3404 3435 13098
7082 2006000 729163 488913 9511 3406 2992 13431
7093 2003800 731576 492608 9548 3284 3168 13468
7095 2003400 732015 489605 9400 2948 3141 13557
7097 2003000 732455 490780 9265 3208 3388 13251
7099 2002600 732894 489943 9287 3143 2794 13770
7101 2002200 733334 492064 9424 3118 3145 13082
7103 2001800 733775 491470 9441 3323 3107 13352
7105 2001400 734215 492413 9523 3279 3126 13641
7107 2001000 734656 492847 9520 3197 3142 13495
7109 2000600 735097 488115 9443 3355 3453 13342
7111 2000200 735538 445045 9728 3051 3077 13499
7113 1999800 735980 331560 10653 4597 5004 15582
7115 1999400 736421 298975 10696 4735 4675 15866
7117 1999000 736863 290066 10531 4565 4372 14637
7119 1998600 737305 269858 13411 7825 8807 19790
7121 1998200 737748 231050 20442 16655 19592 32162
7123 1997800 738190 197965 32611 31926 37640 53488
7125 1997400 738633 179426 44099 46136 55086 74375
7127 1997000 739076 167854 50453 54543 64866 85326
7129 1996600 739520 160307 53395 58492 69028 90344
7131 1996200 739963 157303 53854 58377 69459 90844
7133 1995800 740407 160253 52623 57286 67997 89158
7135 1995400 740851 166799 50689 55160 65377 85631
7137 1995000 741295 174185 48476 51994 62010 81579
7139 1994600 741740 174570 46175 48876 58148 77658
7141 1994200 742185 172624 44023 46582 55081 74090
7143 1993800 742630 171276 42262 44572 52410 70950
7145 1993400 743075 172806 40825 42276 49762 67690
7147 1993000 743520 175395 39353 40591 47963 65670
7149 1992600 743966 178013 38791 39882 46719 64440
7151 1992200 744412 183784 38507 39264 46249 64096
7157 1991000 745751 193679 39676 40991 48534 66220
7162 1990000 746869 193103 41795 43462 51337 69232
7167 1989000 747988 185858 43232 45080 53488 72199
7172 1988000 749109 179789 43561 45372 53797 72722
7177 1987000 750231 176940 42895 44483 52815 71315
7182 1986000 751355 177633 41506 43057 50889 68994
7187 1985000 752480 183576 40196 41621 49219 66960
7192 1984000 753606 189895 39627 40557 48530 66068
7197 1983000 754735 193847 39590 40292 47580 65754
7202 1982000 755864 194505 40111 40941 48714 66492
7207 1981000 756995 191630 40888 42278 49993 67846
7212 1980000 758128 187334 41514 43032 51168 69270
7217 1979000 759262 182454 42459 43631 51816 70190
7222 1978000 760398 179973 42343 44388 52348 70518
7227 1977000 761535 180585 42563 44316 52039 70631
7232 1976000 762673 183154 42298 43637 51800 70076
7237 1975000 763814 186603 41662 42822 50667 69229
7242 1974000 764955 190911 41205 42344 50038 68088
7247 1973000 766098 194868 40740 41625 48842 67472
7252 1972000 767243 196326 40337 41255 48337 66508
7257 1971000 768389 195457 40390 41445 48699 66237
7262 1970000 769537 193982 40213 41401 48417 66787
7267 1969000 770686 191226 40562 41627 48909 66918
7272 1968000 771837 188111 40500 41708 49401 67543
7277 1967000 772989 185981 41086 42049 49770 68270
