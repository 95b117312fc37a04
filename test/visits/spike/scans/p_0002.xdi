# XDI/1.0
# Sample.name: p
# Sample.spot: A
# Scan.start_time: 2027-01-09T08:05:00
# Scan.points: 89
# Column.1: energy eV
# Column.2: i0
# Column.3: itrans
# Column.4: irefer
# Column.5: ifluor
7042 2014000 720451 481690 7940
7052 2012000 722621 482985 8067
7062 2010000 724796 485781 8018
7072 2008000 726977 488053 7993
7082 2006000 729163 489841 8102
7093 2003800 731576 490359 8020
7094 2003600 731795 491541 7992
7095 2003400 732015 492096 8158
7096 2003200 732235 490636 7973
7097 2003000 732455 490848 7911
7098 2002800 732674 490590 7901
7099 2002600 732894 492172 7968
7100 2002400 733114 491416 8062
7101 2002200 733334 491632 8077
7102 2002000 733555 493199 8099
7103 2001800 733775 491332 8156
7104 2001600 733995 491687 8144
7105 2001400 734215 489786 8059
7106 2001200 734436 492014 8114
7107 2001000 734656 492262 8059
7108 2000800 734876 490168 7961
7109 2000600 735097 488063 8073
7110 2000400 735318 476122 8015
7111 2000200 735538 444252 8049
7112 2000000 735759 383457 8631
7113 1999800 735980 330647 9667
7114 1999600 736200 307329 10395
7115 1999400 736421 299314 9655
7116 1999200 736642 295691 8812
7117 1999000 736863 289842 8404
7118 1998800 737084 282125 8873
7119 1998600 737305 269248 9814
7120 1998400 737527 252104 11774
7121 1998200 737748 231560 15548
7122 1998000 737969 213086 21777
7123 1997800 738190 197908 30370
7124 1997600 738412 186854 39462
7125 1997400 738633 179605 47058
7126 1997200 738855 173201 52870
7127 1997000 739076 168076 57208
7128 1996800 739298 162907 60257
7129 1996600 739520 160170 62688
7130 1996400 739742 157734 63924
7131 1996200 739963 156988 64438
7132 1996000 740185 158040 64356
7133 1995800 740407 160639 63898
7134 1995600 740629 163153 63053
7135 1995400 740851 167613 61727
7136 1995200 741073 171175 60603
7137 1995000 741295 174648 58868
7138 1994800 741518 175237 57230
7139 1994600 741740 174192 55808
7140 1994400 741962 173230 54280
7141 1994200 742185 173308 52878
7142 1994000 742407 172692 51758
7143 1993800 742630 171983 50519
7144 1993600 742852 171876 49225
7145 1993400 743075 172673 48217
7146 1993200 743298 173654 47110
7147 1993000 743520 175523 46018
7148 1992800 743743 176707 45405
7149 1992600 743966 178497 44582
7150 1992400 744189 181195 43922
7151 1992200 744412 183774 43666
7157 1991000 745751 193831 44438
7162 1990000 746869 193066 47493
7167 1989000 747988 187357 50023
7172 1988000 749109 179481 51328
7177 1987000 750231 176433 50664
7182 1986000 751355 177915 48860
7187 1985000 752480 183474 46851
7192 1984000 753606 189742 45441
7197 1983000 754735 193444 44851
7202 1982000 755864 194429 45191
7207 1981000 756995 191230 46158
7212 1980000 758128 187226 47616
7217 1979000 759262 183101 48775
7222 1978000 760398 180379 49478
7227 1977000 761535 181624 49684
7232 1976000 762673 183003 49424
7237 1975000 763814 186817 48466
7242 1974000 764955 191566 47791
7247 1973000 766098 194282 46661
7252 1972000 767243 196364 46142
7257 1971000 768389 196833 45748
7262 1970000 769537 194028 45682
7267 1969000 770686 191475 45668
7272 1968000 771837 188387 46157
7277 1967000 772989 186025 46679
