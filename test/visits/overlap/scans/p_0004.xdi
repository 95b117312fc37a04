# XDI/1.0
# Sample.name: p
# Sample.spot: A
# Scan.start_time: 2027-01-09T08:15:00
# Scan.points: 60
# Column.1: energy eV
# Column.2: i0
# Column.3: itrans
# Column.4: irefer
# Column.5: ifluor
7042 2014000 720451 481690 8046
7052 2012000 722621 482985 8231
7062 2010000 724796 485781 7946
7072 2008000 726977 488053 7817
7082 2006000 729163 489841 8058
7093 2003800 731576 490359 8095
7095 2003400 732015 491688 8065
7097 2003000 732455 492392 8081
7099 2002600 732894 491078 8004
7101 2002200 733334 491437 7946
7103 2001800 733775 491324 7925
7105 2001400 734215 493032 7989
7107 2001000 734656 492115 7969
7109 2000600 735097 488320 8130
7111 2000200 735538 445267 8281
7113 1999800 735980 330968 9353
7115 1999400 736421 299199 9525
7117 1999000 736863 288717 9450
7119 1998600 737305 269527 13698
7121 1998200 737748 232132 23461
7123 1997800 738190 197500 38365
7125 1997400 738633 179144 52267
7127 1997000 739076 167603 60104
7129 1996600 739520 160257 62825
7131 1996200 739963 157114 63303
7133 1995800 740407 159813 61536
7135 1995400 740851 167243 59326
7137 1995000 741295 174148 56635
7139 1994600 741740 175009 53258
7141 1994200 742185 172703 50900
7143 1993800 742630 171942 48558
7145 1993400 743075 172480 46774
7147 1993000 743520 175100 45332
7149 1992600 743966 178507 44640
7151 1992200 744412 183267 44215
7157 1991000 745751 193458 46025
7162 1990000 746869 193103 48604
7167 1989000 747988 187115 50002
7172 1988000 749109 179592 50536
7177 1987000 750231 176260 49253
7182 1986000 751355 177165 47491
7187 1985000 752480 183419 46238
7192 1984000 753606 189501 45714
7197 1983000 754735 193785 45788
7202 1982000 755864 194702 46238
7207 1981000 756995 192337 47271
7212 1980000 758128 186812 48191
7217 1979000 759262 183074 48914
7222 1978000 760398 180256 49006
7227 1977000 761535 181069 48981
7232 1976000 762673 183149 48296
7237 1975000 763814 186407 47698
7242 1974000 764955 190547 47233
7247 1973000 766098 194970 46719
7252 1972000 767243 196668 46296
7257 1971000 768389 195885 46265
7262 1970000 769537 193663 46313
7267 1969000 770686 191039 46634
7272 1968000 771837 188077 47027
7277 1967000 772989 186337 47316
