# XDI/1.0
# Sample.name: p
# Sample.spot: B
# Scan.start_time: 2027-01-09T08:35:00
# Scan.points: 60
# Column.1: energy eV
# Column.2: i0
# Column.3: itrans
# Column.4: irefer
# Column.5: ifluor
7042 2014000 720451 481690 8130
7052 2012000 722621 482985 8209
7062 2010000 724796 485781 7999
7072 2008000 726977 488053 8101
7082 2006000 729163 489841 7884
7093 2003800 731576 490359 8024
7095 2003400 732015 491688 7882
7097 2003000 732455 492392 8029
7099 2002600 732894 491078 8002
7101 2002200 733334 491437 8100
7103 2001800 733775 491324 7969
7105 2001400 734215 493032 7906
7107 2001000 734656 492115 7909
7109 2000600 735097 488320 7821
7111 2000200 735538 445267 8453
7113 1999800 735980 330968 9224
7115 1999400 736421 299199 9324
7117 1999000 736863 288717 10040
7119 1998600 737305 269527 15432
7121 1998200 737748 232132 26997
7123 1997800 738190 197500 42281
7125 1997400 738633 179144 55335
7127 1997000 739076 167603 61639
7129 1996600 739520 160257 63019
7131 1996200 739963 157114 62428
7133 1995800 740407 159813 60560
7135 1995400 740851 167243 58362
7137 1995000 741295 174148 55175
7139 1994600 741740 175009 52348
7141 1994200 742185 172703 50019
7143 1993800 742630 171942 47615
7145 1993400 743075 172480 46125
7147 1993000 743520 175100 44850
7149 1992600 743966 178507 44501
7151 1992200 744412 183267 44463
7157 1991000 745751 193458 46684
7162 1990000 746869 193103 49168
7167 1989000 747988 187115 50320
7172 1988000 749109 179592 49971
7177 1987000 750231 176260 48582
7182 1986000 751355 177165 47048
7187 1985000 752480 183419 45903
7192 1984000 753606 189501 45771
7197 1983000 754735 193785 46155
7202 1982000 755864 194702 46823
7207 1981000 756995 192337 47640
7212 1980000 758128 186812 48348
7217 1979000 759262 183074 48892
7222 1978000 760398 180256 48937
7227 1977000 761535 181069 48551
7232 1976000 762673 183149 47780
7237 1975000 763814 186407 47247
7242 1974000 764955 190547 46713
7247 1973000 766098 194970 46683
7252 1972000 767243 196668 46440
7257 1971000 768389 195885 46305
7262 1970000 769537 193663 46705
7267 1969000 770686 191039 46977
7272 1968000 771837 188077 47278
7277 1967000 772989 186337 47558
