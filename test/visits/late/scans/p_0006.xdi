# XDI/1.0
# Sample.name: p
# Sample.spot: A
# Scan.start_time: 2027-01-09T08:25:00
# Scan.points: 60
# Column.1: energy eV
# Column.2: i0
# Column.3: itrans
# Column.4: irefer
# Column.5: ifluor
7042 2014000 720451 481690 7933
7052 2012000 722621 482985 8087
7062 2010000 724796 485781 8239
7072 2008000 726977 488053 8085
7082 2006000 729163 489841 7941
7093 2003800 731576 490359 7856
7095 2003400 732015 491688 7837
7097 2003000 732455 492392 8043
7099 2002600 732894 491078 8147
7101 2002200 733334 491437 7885
7103 2001800 733775 491324 7862
7105 2001400 734215 493032 8217
7107 2001000 734656 492115 7984
7109 2000600 735097 488320 8054
7111 2000200 735538 445267 8238
7113 1999800 735980 330968 9597
7115 1999400 736421 299199 9425
7117 1999000 736863 288717 9697
7119 1998600 737305 269527 14765
7121 1998200 737748 232132 25778
7123 1997800 738190 197500 41235
7125 1997400 738633 179144 54321
7127 1997000 739076 167603 60871
7129 1996600 739520 160257 63063
7131 1996200 739963 157114 62609
7133 1995800 740407 159813 60785
7135 1995400 740851 167243 58542
7137 1995000 741295 174148 55504
7139 1994600 741740 175009 52764
7141 1994200 742185 172703 50162
7143 1993800 742630 171942 47973
7145 1993400 743075 172480 46406
7147 1993000 743520 175100 45154
7149 1992600 743966 178507 44512
7151 1992200 744412 183267 44542
7157 1991000 745751 193458 46522
7162 1990000 746869 193103 49086
7167 1989000 747988 187115 50297
7172 1988000 749109 179592 50134
7177 1987000 750231 176260 48901
7182 1986000 751355 177165 47245
7187 1985000 752480 183419 46131
7192 1984000 753606 189501 45778
7197 1983000 754735 193785 45913
7202 1982000 755864 194702 46609
7207 1981000 756995 192337 47554
7212 1980000 758128 186812 48362
7217 1979000 759262 183074 48970
7222 1978000 760398 180256 48805
7227 1977000 761535 181069 48374
7232 1976000 762673 183149 48329
7237 1975000 763814 186407 47392
7242 1974000 764955 190547 46910
7247 1973000 766098 194970 46547
7252 1972000 767243 196668 46479
7257 1971000 768389 195885 46554
7262 1970000 769537 193663 46671
7267 1969000 770686 191039 46781
7272 1968000 771837 188077 47219
7277 1967000 772989 186337 47432
