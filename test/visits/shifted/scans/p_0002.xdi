# Sample.name: p
# Sample.spot: A
# Scan.start_time: 2027-01-09T08:10:00
# Scan.points: 90
# Column.1: energy eV
# Column.2: i0
# Column.3: itrans
# Column.4: irefer
# Column.5: ifluor
7042 2014000 720451 482933 8084
7052 2012000 722621 484387 8088
7062 2010000 724796 485845 7884
7072 2008000 726977 487307 7751
7082 2006000 729163 488773 8044
7093 2003800 731576 490390 8045
7094 2003600 731795 490537 7852
7095 2003400 732015 490684 7944
7096 2003200 732235 490832 8055
7097 2003000 732455 490979 7991
7098 2002800 732674 491126 8041
7099 2002600 732894 491274 8048
7100 2002400 733114 491421 7997
7101 2002200 733334 491568 7873
7102 2002000 733555 491714 8058
7103 2001800 733775 491859 7837
7104 2001600 733995 491996 7905
7105 2001400 734215 492109 7888
7106 2001200 734436 492131 7712
7107 2001000 734656 491816 8206
7108 2000800 734876 490254 7904
7109 2000600 735097 484223 8013
7110 2000400 735318 464167 8181
7111 2000200 735538 415754 8178
7112 2000000 735759 353823 8980
7113 1999800 735980 316539 10072
7114 1999600 736200 302541 10198
7115 1999400 736421 297055 9181
7116 1999200 736642 292778 8415
7117 1999000 736863 286582 8723
7118 1998800 737084 276502 9207
7119 1998600 737305 261425 10589
7120 1998400 737527 242211 13331
7121 1998200 737748 222156 18344
7122 1998000 737969 204934 25847
7123 1997800 738190 192053 35132
7124 1997600 738412 182846 43401
7125 1997400 738633 175955 50193
7126 1997200 738855 170358 55274
7127 1997000 739076 165602 58839
7128 1996800 739298 161688 61513
7129 1996600 739520 158847 63489
7130 1996400 739742 157347 64216
7131 1996200 739963 157355 64561
7132 1996000 740185 158859 64296
7133 1995800 740407 161662 63506
7134 1995600 740629 165400 62513
7135 1995400 740851 169495 61406
7136 1995200 741073 172999 59719
7137 1995000 741295 174839 57968
7138 1994800 741518 174936 56379
7139 1994600 741740 174169 55061
7140 1994400 741962 173245 53568
7141 1994200 742185 172480 52601
7142 1994000 742407 172025 51261
7143 1993800 742630 171966 50002
7144 1993600 742852 172346 48658
7145 1993400 743075 173167 47775
7146 1993200 743298 174397 46458
7147 1993000 743520 175983 45704
7148 1992800 743743 177853 45007
7149 1992600 743966 179925 44191
7150 1992400 744189 182112 43950
7151 1992200 744412 184325 43563
7152 1992000 744635 186479 43155
7157 1991000 745751 193893 44782
7162 1990000 746869 192871 47546
7167 1989000 747988 185885 50338
7172 1988000 749109 178863 51291
7177 1987000 750231 176010 50320
7182 1986000 751355 178266 48508
7187 1985000 752480 184008 46674
7192 1984000 753606 190282 45209
7197 1983000 754735 194230 44925
7202 1982000 755864 194412 45165
7207 1981000 756995 191299 46188
7212 1980000 758128 186675 47433
7217 1979000 759262 182556 48887
7222 1978000 760398 180381 49586
7227 1977000 761535 180714 49789
7232 1976000 762673 183300 49398
7237 1975000 763814 187276 48407
7242 1974000 764955 191457 47466
7247 1973000 766098 194687 46886
7252 1972000 767243 196175 46164
7257 1971000 768389 195710 45759
7262 1970000 769537 193659 45486
7267 1969000 770686 190770 45777
7272 1968000 771837 187900 46303
7277 1967000 772989 185778 46712
