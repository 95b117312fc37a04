# XDI/1.0
# Sample.name: p
# Sample.spot: A
# Scan.start_time: 2027-01-09T08:30:00
# Scan.points: 60
# Column.1: energy eV
# Column.2: i0
# Column.3: itrans
# Column.4: irefer
# Column.5: ifluor
7042 2014000 720451 481690 7853
7052 2012000 722621 482985 8263
7062 2010000 724796 485781 8071
7072 2008000 726977 488053 8128
7082 2006000 729163 489841 7947
7093 2003800 731576 490359 8059
7095 2003400 732015 491688 7940
7097 2003000 732455 492392 8230
7099 2002600 732894 491078 7960
7101 2002200 733334 491437 8012
7103 2001800 733775 491324 8057
7105 2001400 734215 493032 7935
7107 2001000 734656 492115 8015
7109 2000600 735097 488320 7970
7111 2000200 735538 445267 8241
7113 1999800 735980 330968 9250
7115 1999400 736421 299199 8937
7117 1999000 736863 288717 10252
7119 1998600 737305 269527 17338
7121 1998200 737748 232132 30932
7123 1997800 738190 197500 46127
7125 1997400 738633 179144 57868
7127 1997000 739076 167603 62863
7129 1996600 739520 160257 63274
7131 1996200 739963 157114 61850
7133 1995800 740407 159813 59420
7135 1995400 740851 167243 56742
7137 1995000 741295 174148 53868
7139 1994600 741740 175009 51124
7141 1994200 742185 172703 48602
7143 1993800 742630 171942 47021
7145 1993400 743075 172480 45621
7147 1993000 743520 175100 44744
7149 1992600 743966 178507 44547
7151 1992200 744412 183267 44935
7157 1991000 745751 193458 47274
7162 1990000 746869 193103 49304
7167 1989000 747988 187115 50265
7172 1988000 749109 179592 49269
7177 1987000 750231 176260 47812
7182 1986000 751355 177165 46434
7187 1985000 752480 183419 45853
7192 1984000 753606 189501 45999
7197 1983000 754735 193785 46451
7202 1982000 755864 194702 47194
7207 1981000 756995 192337 48308
7212 1980000 758128 186812 48775
7217 1979000 759262 183074 48653
7222 1978000 760398 180256 48383
7227 1977000 761535 181069 48253
7232 1976000 762673 183149 47348
7237 1975000 763814 186407 46851
7242 1974000 764955 190547 46386
7247 1973000 766098 194970 46300
7252 1972000 767243 196668 46499
7257 1971000 768389 195885 46743
7262 1970000 769537 193663 46898
7267 1969000 770686 191039 47253
7272 1968000 771837 188077 47748
7277 1967000 772989 186337 47877
