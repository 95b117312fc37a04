# XDI/1.0
# Sample.name: p
# Sample.spot: A
# Scan.start_time: 2027-01-09T08:10:00
# Scan.points: 60
# Column.1: energy eV
# Column.2: i0
# Column.3: itrans
# Column.4: irefer
# Column.5: ifluor
7042 2014000 720451 481690 8201
7052 2012000 722621 482985 8120
7062 2010000 724796 485781 8150
7072 2008000 726977 488053 8025
7082 2006000 729163 489841 7912
7093 2003800 731576 490359 7983
7095 2003400 732015 491688 8002
7097 2003000 732455 492392 7830
7099 2002600 732894 491078 7743
7101 2002200 733334 491437 7818
7103 2001800 733775 491324 7975
7105 2001400 734215 493032 7900
7107 2001000 734656 492115 7880
7109 2000600 735097 488320 8120
7111 2000200 735538 445267 8032
7113 1999800 735980 330968 9521
7115 1999400 736421 299199 9704
7117 1999000 736863 288717 8298
7119 1998600 737305 269527 9767
7121 1998200 737748 232132 15444
7123 1997800 738190 197500 30393
7125 1997400 738633 179144 47103
7127 1997000 739076 167603 56999
7129 1996600 739520 160257 62685
7131 1996200 739963 157114 64441
7133 1995800 740407 159813 63954
7135 1995400 740851 167243 62035
7137 1995000 741295 174148 58749
7139 1994600 741740 175009 55666
7141 1994200 742185 172703 53102
7143 1993800 742630 171942 50595
7145 1993400 743075 172480 48407
7147 1993000 743520 175100 46235
7149 1992600 743966 178507 44469
7151 1992200 744412 183267 43794
7157 1991000 745751 193458 44666
7162 1990000 746869 193103 47418
7167 1989000 747988 187115 50166
7172 1988000 749109 179592 51138
7177 1987000 750231 176260 50640
7182 1986000 751355 177165 48839
7187 1985000 752480 183419 46743
7192 1984000 753606 189501 45450
7197 1983000 754735 193785 44837
7202 1982000 755864 194702 45346
7207 1981000 756995 192337 46266
7212 1980000 758128 186812 47281
7217 1979000 759262 183074 48710
7222 1978000 760398 180256 49530
7227 1977000 761535 181069 49633
7232 1976000 762673 183149 49394
7237 1975000 763814 186407 48527
7242 1974000 764955 190547 47807
7247 1973000 766098 194970 46842
7252 1972000 767243 196668 45799
7257 1971000 768389 195885 45749
7262 1970000 769537 193663 45621
7267 1969000 770686 191039 45736
7272 1968000 771837 188077 46077
7277 1967000 772989 186337 46784
