# XDI/1.0
# Sample.name: p
# Sample.spot: A
# Scan.start_time: 2027-01-09T08:20:00
# Scan.points: 60
# Column.1: energy eV
# Column.2: i0
# Column.3: itrans
# Column.4: irefer
# Column.5: ifluor
7042 2014000 720451 481690 8203
7052 2012000 722621 482985 8165
7062 2010000 724796 485781 7875
7072 2008000 726977 488053 7798
7082 2006000 729163 489841 8012
7093 2003800 731576 490359 8107
7095 2003400 732015 491688 7996
7097 2003000 732455 492392 7837
7099 2002600 732894 491078 7951
7101 2002200 733334 491437 8181
7103 2001800 733775 491324 7841
7105 2001400 734215 493032 8132
7107 2001000 734656 492115 8067
7109 2000600 735097 488320 8067
7111 2000200 735538 445267 8353
7113 1999800 735980 330968 9373
7115 1999400 736421 299199 9301
7117 1999000 736863 288717 10168
7119 1998600 737305 269527 15401
7121 1998200 737748 232132 27103
7123 1997800 738190 197500 42059
7125 1997400 738633 179144 55107
7127 1997000 739076 167603 61568
7129 1996600 739520 160257 63331
7131 1996200 739963 157114 62484
7133 1995800 740407 159813 60537
7135 1995400 740851 167243 58106
7137 1995000 741295 174148 55201
7139 1994600 741740 175009 52433
7141 1994200 742185 172703 49813
7143 1993800 742630 171942 47900
7145 1993400 743075 172480 46155
7147 1993000 743520 175100 44881
7149 1992600 743966 178507 44386
7151 1992200 744412 183267 44523
7157 1991000 745751 193458 46690
7162 1990000 746869 193103 48922
7167 1989000 747988 187115 50140
7172 1988000 749109 179592 49934
7177 1987000 750231 176260 48661
7182 1986000 751355 177165 47217
7187 1985000 752480 183419 45955
7192 1984000 753606 189501 45773
7197 1983000 754735 193785 46209
7202 1982000 755864 194702 46915
7207 1981000 756995 192337 47966
7212 1980000 758128 186812 48406
7217 1979000 759262 183074 48817
7222 1978000 760398 180256 48810
7227 1977000 761535 181069 48394
7232 1976000 762673 183149 47899
7237 1975000 763814 186407 47352
7242 1974000 764955 190547 46825
7247 1973000 766098 194970 46442
7252 1972000 767243 196668 46322
7257 1971000 768389 195885 46429
7262 1970000 769537 193663 46470
7267 1969000 770686 191039 46963
7272 1968000 771837 188077 47124
7277 1967000 772989 186337 47491
