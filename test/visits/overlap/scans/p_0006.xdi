# XDI/1.0
# Sample.name: p
# Sample.spot: B
# Scan.start_time: 2027-01-09T08:25:00
# Scan.points: 60
# Column.1: energy eV
# Column.2: i0
# Column.3: itrans
# Column.4: irefer
# Column.5: ifluor
7042 2014000 720451 481690 7967
7052 2012000 722621 482985 8154
7062 2010000 724796 485781 7926
7072 2008000 726977 488053 8097
7082 2006000 729163 489841 7875
7093 2003800 731576 490359 8110
7095 2003400 732015 491688 8004
7097 2003000 732455 492392 8182
7099 2002600 732894 491078 8112
7101 2002200 733334 491437 8015
7103 2001800 733775 491324 7973
7105 2001400 734215 493032 8063
7107 2001000 734656 492115 8000
7109 2000600 735097 488320 7906
7111 2000200 735538 445267 8335
7113 1999800 735980 330968 9148
7115 1999400 736421 299199 9310
7117 1999000 736863 288717 10205
7119 1998600 737305 269527 15510
7121 1998200 737748 232132 26987
7123 1997800 738190 197500 42357
7125 1997400 738633 179144 55185
7127 1997000 739076 167603 61409
7129 1996600 739520 160257 63110
7131 1996200 739963 157114 62423
7133 1995800 740407 159813 60563
7135 1995400 740851 167243 58025
7137 1995000 741295 174148 55371
7139 1994600 741740 175009 52240
7141 1994200 742185 172703 49933
7143 1993800 742630 171942 47590
7145 1993400 743075 172480 45935
7147 1993000 743520 175100 45060
7149 1992600 743966 178507 44573
7151 1992200 744412 183267 44768
7157 1991000 745751 193458 46707
7162 1990000 746869 193103 49102
7167 1989000 747988 187115 50089
7172 1988000 749109 179592 49918
7177 1987000 750231 176260 48681
7182 1986000 751355 177165 47072
7187 1985000 752480 183419 46182
7192 1984000 753606 189501 45897
7197 1983000 754735 193785 46160
7202 1982000 755864 194702 46870
7207 1981000 756995 192337 47738
7212 1980000 758128 186812 48537
7217 1979000 759262 183074 48702
7222 1978000 760398 180256 48906
7227 1977000 761535 181069 48375
7232 1976000 762673 183149 47941
7237 1975000 763814 186407 47200
7242 1974000 764955 190547 46723
7247 1973000 766098 194970 46409
7252 1972000 767243 196668 46439
7257 1971000 768389 195885 46447
7262 1970000 769537 193663 46662
7267 1969000 770686 191039 47061
7272 1968000 771837 188077 47151
7277 1967000 772989 186337 47627
