# XDI/1.0
# Sample.name: p
# Sample.spot: A
# Scan.start_time: 2027-01-09T08:10:00
# Scan.points: 60
# Column.1: energy eV
# Column.2: i0
# Column.3: itrans
# Column.4: irefer
# Column.5: ifluor
7042 2014000 720451 481690 7881
7052 2012000 722621 482985 8076
7062 2010000 724796 485781 8006
7072 2008000 726977 488053 7974
7082 2006000 729163 489841 8140
7093 2003800 731576 490359 8023
7095 2003400 732015 491688 7981
7097 2003000 732455 492392 8229
7099 2002600 732894 491078 7951
7101 2002200 733334 491437 7857
7103 2001800 733775 491324 7842
7105 2001400 734215 493032 7942
7107 2001000 734656 492115 8083
7109 2000600 735097 488320 8107
7111 2000200 735538 445267 8265
7113 1999800 735980 330968 9769
7115 1999400 736421 299199 9750
7117 1999000 736863 288717 9011
7119 1998600 737305 269527 11819
7121 1998200 737748 232132 19464
7123 1997800 738190 197500 34281
7125 1997400 738633 179144 49880
7127 1997000 739076 167603 58559
7129 1996600 739520 160257 62801
7131 1996200 739963 157114 64042
7133 1995800 740407 159813 62843
7135 1995400 740851 167243 60582
7137 1995000 741295 174148 57641
7139 1994600 741740 175009 54892
7141 1994200 742185 172703 51912
7143 1993800 742630 171942 49673
7145 1993400 743075 172480 47565
7147 1993000 743520 175100 45829
7149 1992600 743966 178507 44628
7151 1992200 744412 183267 43880
7157 1991000 745751 193458 45147
7162 1990000 746869 193103 47949
7167 1989000 747988 187115 50125
7172 1988000 749109 179592 50901
7177 1987000 750231 176260 50119
7182 1986000 751355 177165 48138
7187 1985000 752480 183419 46623
7192 1984000 753606 189501 45352
7197 1983000 754735 193785 45144
7202 1982000 755864 194702 45720
7207 1981000 756995 192337 46753
7212 1980000 758128 186812 47789
7217 1979000 759262 183074 48426
7222 1978000 760398 180256 49403
7227 1977000 761535 181069 49233
7232 1976000 762673 183149 48806
7237 1975000 763814 186407 48305
7242 1974000 764955 190547 47385
7247 1973000 766098 194970 46573
7252 1972000 767243 196668 46269
7257 1971000 768389 195885 45976
7262 1970000 769537 193663 45808
7267 1969000 770686 191039 46222
7272 1968000 771837 188077 46547
7277 1967000 772989 186337 46831
