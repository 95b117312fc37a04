# XDI/1.0
# Sample.name: p
# Sample.spot: A
# Scan.start_time: 2027-01-09T08:15:00
# Scan.points: 89
# Column.1: energy eV
# Column.2: i0
# Column.3: itrans
# Column.4: irefer
# Column.5: ifluor
7042 2014000 720451 481690 8154
7052 2012000 722621 482985 8126
7062 2010000 724796 485781 7930
7072 2008000 726977 488053 7876
7082 2006000 729163 489841 8016
7093 2003800 731576 490359 8076
7094 2003600 731795 491541 8003
7095 2003400 732015 492096 7897
7096 2003200 732235 490636 7973
7097 2003000 732455 490848 8127
7098 2002800 732674 490590 7901
7099 2002600 732894 492172 8094
7100 2002400 733114 491416 8051
7101 2002200 733334 491632 8047
7102 2002000 733555 493199 8069
7103 2001800 733775 491332 7963
7104 2001600 733995 491687 7997
7105 2001400 734215 489786 8150
7106 2001200 734436 492014 7974
7107 2001000 734656 492262 7971
7108 2000800 734876 490168 7891
7109 2000600 735097 488063 7966
7110 2000400 735318 476122 8065
7111 2000200 735538 444252 8162
7112 2000000 735759 383457 8518
7113 1999800 735980 330647 9651
7114 1999600 736200 307329 10477
7115 1999400 736421 299314 9684
7116 1999200 736642 295691 8700
7117 1999000 736863 289842 8409
7118 1998800 737084 282125 8895
7119 1998600 737305 269248 9755
7120 1998400 737527 252104 11601
7121 1998200 737748 231560 15395
7122 1998000 737969 213086 21796
7123 1997800 738190 197908 30367
7124 1997600 738412 186854 39374
7125 1997400 738633 179605 47023
7126 1997200 738855 173201 52815
7127 1997000 739076 168076 57111
7128 1996800 739298 162907 60392
7129 1996600 739520 160170 62571
7130 1996400 739742 157734 64029
7131 1996200 739963 156988 64571
7132 1996000 740185 158040 64399
7133 1995800 740407 160639 64025
7134 1995600 740629 163153 63047
7135 1995400 740851 167613 61934
7136 1995200 741073 171175 60501
7137 1995000 741295 174648 58854
7138 1994800 741518 175237 57273
7139 1994600 741740 174192 55767
7140 1994400 741962 173230 54322
7141 1994200 742185 173308 52949
7142 1994000 742407 172692 51679
7143 1993800 742630 171983 50475
7144 1993600 742852 171876 49167
7145 1993400 743075 172673 48159
7146 1993200 743298 173654 46990
7147 1993000 743520 175523 46087
7148 1992800 743743 176707 45174
7149 1992600 743966 178497 44564
7150 1992400 744189 181195 43980
7151 1992200 744412 183774 43605
7157 1991000 745751 193831 44365
7162 1990000 746869 193066 47419
7167 1989000 747988 187357 50252
7172 1988000 749109 179481 51099
7177 1987000 750231 176433 50624
7182 1986000 751355 177915 48818
7187 1985000 752480 183474 46768
7192 1984000 753606 189742 45232
7197 1983000 754735 193444 44912
7202 1982000 755864 194429 45191
7207 1981000 756995 191230 46299
7212 1980000 758128 187226 47494
7217 1979000 759262 183101 48633
7222 1978000 760398 180379 49534
7227 1977000 761535 181624 49725
7232 1976000 762673 183003 49339
7237 1975000 763814 186817 48647
7242 1974000 764955 191566 47809
7247 1973000 766098 194282 46795
7252 1972000 767243 196364 46054
7257 1971000 768389 196833 45657
7262 1970000 769537 194028 45605
7267 1969000 770686 191475 45768
7272 1968000 771837 188387 46133
7277 1967000 772989 186025 46784
