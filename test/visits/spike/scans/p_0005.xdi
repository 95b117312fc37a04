# XDI/1.0
# Sample.name: p
# Sample.spot: A
# Scan.start_time: 2027-01-09T08:20:00
# Scan.points: 89
# Column.1: energy eV
# Column.2: i0
# Column.3: itrans
# Column.4: irefer
# Column.5: ifluor
7042 2014000 720451 481690 8068
7052 2012000 722621 482985 8045
7062 2010000 724796 485781 8036
7072 2008000 726977 488053 7985
7082 2006000 729163 489841 8039
7093 2003800 731576 490359 8014
7094 2003600 731795 491541 8102
7095 2003400 732015 492096 7930
7096 2003200 732235 490636 8220
7097 2003000 732455 490848 7752
7098 2002800 732674 490590 8016
7099 2002600 732894 492172 8083
7100 2002400 733114 491416 7993
7101 2002200 733334 491632 7946
7102 2002000 733555 493199 8003
7103 2001800 733775 491332 8065
7104 2001600 733995 491687 8109
7105 2001400 734215 489786 7879
7106 2001200 734436 492014 8022
7107 2001000 734656 492262 7950
7108 2000800 734876 490168 8089
7109 2000600 735097 488063 7959
7110 2000400 735318 476122 8016
7111 2000200 735538 444252 8149
7112 2000000 735759 383457 8437
7113 1999800 735980 330647 9616
7114 1999600 736200 307329 10361
7115 1999400 736421 299314 9627
7116 1999200 736642 295691 8452
7117 1999000 736863 289842 8342
7118 1998800 737084 282125 8759
7119 1998600 737305 269248 9695
7120 1998400 737527 252104 11899
7121 1998200 737748 231560 15299
7122 1998000 737969 213086 21619
7123 1997800 738190 197908 30414
7124 1997600 738412 186854 39514
7125 1997400 738633 179605 47088
7126 1997200 738855 173201 52888
7127 1997000 739076 168076 57245
7128 1996800 739298 162907 60278
7129 1996600 739520 160170 62521
7130 1996400 739742 157734 63977
7131 1996200 739963 156988 64580
7132 1996000 740185 158040 64398
7133 1995800 740407 160639 63861
7134 1995600 740629 163153 63103
7135 1995400 740851 167613 61950
7136 1995200 741073 171175 60337
7137 1995000 741295 174648 58916
7138 1994800 741518 175237 57201
7139 1994600 741740 174192 55721
7140 1994400 741962 173230 54274
7141 1994200 742185 173308 52988
7142 1994000 742407 172692 51785
7143 1993800 742630 171983 50457
7144 1993600 742852 171876 49294
7145 1993400 743075 172673 48213
7146 1993200 743298 173654 47107
7147 1993000 743520 175523 46043
7148 1992800 743743 176707 45319
7149 1992600 743966 178497 44516
7150 1992400 744189 181195 43980
7151 1992200 744412 183774 43637
7157 1991000 745751 193831 44542
7162 1990000 746869 193066 47332
7167 1989000 747988 187357 50088
7172 1988000 749109 179481 51246
7177 1987000 750231 176433 50506
7182 1986000 751355 177915 48803
7187 1985000 752480 183474 46895
7192 1984000 753606 189742 45177
7197 1983000 754735 193444 44785
7202 1982000 755864 194429 45111
7207 1981000 756995 191230 46383
7212 1980000 758128 187226 47566
7217 1979000 759262 183101 48736
7222 1978000 760398 180379 49434
7227 1977000 761535 181624 49577
7232 1976000 762673 183003 49362
7237 1975000 763814 186817 48686
7242 1974000 764955 191566 47758
7247 1973000 766098 194282 46997
7252 1972000 767243 196364 46176
7257 1971000 768389 196833 45580
7262 1970000 769537 194028 45489
7267 1969000 770686 191475 45720
7272 1968000 771837 188387 46014
7277 1967000 772989 186025 46659
