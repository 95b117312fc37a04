# Sample.name: q
# Sample.spot: A
# Scan.start_time: 2027-01-09T08:00:00
# Scan.points: 90
# Column.1: energy eV
# Column.2: i0
# Column.3: itrans
# Column.4: irefer
# Column.5: ifluor
7042 2014000 720451 498115 8181
7052 2012000 722621 476981 8132
7062 2010000 724796 462772 7838
7072 2008000 726977 487291 8107
7082 2006000 729163 484209 8058
7093 2003800 731576 483842 7826
7094 2003600 731795 492080 8153
7095 2003400 732015 491868 7987
7096 2003200 732235 478744 7797
7097 2003000 732455 485481 8194
7098 2002800 732674 495329 7908
7099 2002600 732894 483859 7952
7100 2002400 733114 504205 8027
7101 2002200 733334 517420 8087
7102 2002000 733555 510361 7938
7103 2001800 733775 481513 8000
7104 2001600 733995 488516 8171
7105 2001400 734215 470276 8257
7106 2001200 734436 500915 8113
7107 2001000 734656 517910 8098
7108 2000800 734876 472644 7912
7109 2000600 735097 481796 8102
7110 2000400 735318 479697 7925
7111 2000200 735538 424366 7898
7112 2000000 735759 382016 8579
7113 1999800 735980 329225 9790
7114 1999600 736200 294432 10484
7115 1999400 736421 283896 9745
7116 1999200 736642 306550 8577
7117 1999000 736863 287944 8440
7118 1998800 737084 297331 9085
7119 1998600 737305 282982 9619
7120 1998400 737527 248995 11749
7121 1998200 737748 221640 15520
7122 1998000 737969 210800 21897
7123 1997800 738190 202603 30242
7124 1997600 738412 189893 39591
7125 1997400 738633 180900 47232
7126 1997200 738855 176116 52889
7127 1997000 739076 167878 57178
7128 1996800 739298 163614 60346
7129 1996600 739520 162541 62788
7130 1996400 739742 158211 64057
7131 1996200 739963 154200 64378
7132 1996000 740185 162091 64363
7133 1995800 740407 154151 63754
7134 1995600 740629 168715 62962
7135 1995400 740851 169586 61802
7136 1995200 741073 175849 60548
7137 1995000 741295 180168 58882
7138 1994800 741518 181577 57250
7139 1994600 741740 171994 55503
7140 1994400 741962 173547 54349
7141 1994200 742185 173273 53018
7142 1994000 742407 170179 51555
7143 1993800 742630 172714 50557
7144 1993600 742852 165593 49120
7145 1993400 743075 175977 47977
7146 1993200 743298 173957 46944
7147 1993000 743520 180588 46197
7148 1992800 743743 165350 45008
7149 1992600 743966 170271 44443
7150 1992400 744189 177422 44050
7151 1992200 744412 176601 43598
7152 1992000 744635 190275 43395
7157 1991000 745751 189059 44313
7162 1990000 746869 191079 47407
7167 1989000 747988 185792 50126
7172 1988000 749109 176285 51335
7177 1987000 750231 177728 50539
7182 1986000 751355 189934 48692
7187 1985000 752480 192159 46877
7192 1984000 753606 196158 45245
7197 1983000 754735 191032 44907
7202 1982000 755864 187636 45072
7207 1981000 756995 190449 46348
7212 1980000 758128 192137 47493
7217 1979000 759262 189903 48613
7222 1978000 760398 176761 49459
7227 1977000 761535 182691 49599
7232 1976000 762673 174831 49451
7237 1975000 763814 194107 48921
7242 1974000 764955 193581 47741
7247 1973000 766098 197455 46786
7252 1972000 767243 192461 45944
7257 1971000 768389 195762 45619
7262 1970000 769537 184042 45572
7267 1969000 770686 188672 45763
7272 1968000 771837 184906 46131
7277 1967000 772989 200356 46729
