# XDI/1.0
# Sample.name: p
# Sample.spot: A
# Scan.start_time: 2027-01-09T08:00:00
# Scan.points: 60
# Column.1: energy eV
# Column.2: i0
# Column.3: itrans
# Column.4: irefer
# Column.5: ifluor
7042 2014000 720451 481690 7941
7052 2012000 722621 482985 7993
7062 2010000 724796 485781 7968
7072 2008000 726977 488053 7993
7082 2006000 729163 489841 8111
7093 2003800 731576 490359 7809
7095 2003400 732015 491688 7973
7097 2003000 732455 492392 7954
7099 2002600 732894 491078 7904
7101 2002200 733334 491437 7995
7103 2001800 733775 491324 8007
7105 2001400 734215 493032 8302
7107 2001000 734656 492115 8040
7109 2000600 735097 488320 8002
7111 2000200 735538 445267 8166
7113 1999800 735980 330968 9475
7115 1999400 736421 299199 9585
7117 1999000 736863 288717 8486
7119 1998600 737305 269527 9700
7121 1998200 737748 232132 15378
7123 1997800 738190 197500 30333
7125 1997400 738633 179144 46920
7127 1997000 739076 167603 57216
7129 1996600 739520 160257 62791
7131 1996200 739963 157114 64804
7133 1995800 740407 159813 63850
7135 1995400 740851 167243 61907
7137 1995000 741295 174148 58862
7139 1994600 741740 175009 55812
7141 1994200 742185 172703 52990
7143 1993800 742630 171942 50576
7145 1993400 743075 172480 48108
7147 1993000 743520 175100 45935
7149 1992600 743966 178507 44747
7151 1992200 744412 183267 43566
7157 1991000 745751 193458 44562
7162 1990000 746869 193103 47370
7167 1989000 747988 187115 50144
7172 1988000 749109 179592 51041
7177 1987000 750231 176260 50467
7182 1986000 751355 177165 48847
7187 1985000 752480 183419 46868
7192 1984000 753606 189501 45303
7197 1983000 754735 193785 44806
7202 1982000 755864 194702 44957
7207 1981000 756995 192337 46226
7212 1980000 758128 186812 47442
7217 1979000 759262 183074 48569
7222 1978000 760398 180256 49492
7227 1977000 761535 181069 49614
7232 1976000 762673 183149 49257
7237 1975000 763814 186407 48616
7242 1974000 764955 190547 47714
7247 1973000 766098 194970 46822
7252 1972000 767243 196668 46127
7257 1971000 768389 195885 45607
7262 1970000 769537 193663 45634
7267 1969000 770686 191039 45887
7272 1968000 771837 188077 46237
7277 1967000 772989 186337 46640
