# Sample.name: p
# Sample.spot: A
# Scan.start_time: 2027-01-09T08:05:00
# Scan.points: 90
# Column.1: energy eV
# Column.2: i0
# Column.3: itrans
# Column.4: irefer
# Column.5: ifluor
7042 2014000 720451 482933 8088
7052 2012000 722621 484387 7924
7062 2010000 724796 485845 7966
7072 2008000 726977 487307 8071
7082 2006000 729163 488773 7990
7093 2003800 731576 490390 7775
7094 2003600 731795 490537 7872
7095 2003400 732015 490684 7729
7096 2003200 732235 490832 7676
7097 2003000 732455 490979 8017
7098 2002800 732674 491126 7898
7099 2002600 732894 491274 7885
7100 2002400 733114 491421 8018
7101 2002200 733334 491568 7862
7102 2002000 733555 491715 7993
7103 2001800 733775 491861 7842
7104 2001600 733995 492003 7999
7105 2001400 734215 492132 7933
7106 2001200 734436 492213 8012
7107 2001000 734656 492120 8305
7108 2000800 734876 491378 8062
7109 2000600 735097 488257 7952
7110 2000400 735318 476988 8119
7111 2000200 735538 443928 8176
7112 2000000 735759 383625 8566
7113 1999800 735980 331325 9880
7114 1999600 736200 307757 10569
7115 1999400 736421 299392 9677
7116 1999200 736642 295051 8861
7117 1999000 736863 290100 8554
7118 1998800 737084 282169 8795
7119 1998600 737305 269637 9750
7120 1998400 737527 252213 11807
7121 1998200 737748 232064 15308
7122 1998000 737969 213064 21658
7123 1997800 738190 197988 30256
7124 1997600 738412 187104 39492
7125 1997400 738633 179215 46853
7126 1997200 738855 173062 52786
7127 1997000 739076 167908 57209
7128 1996800 739298 163553 60210
7129 1996600 739520 160140 62875
7130 1996400 739742 157939 63993
7131 1996200 739963 157182 64475
7132 1996000 740185 157951 64446
7133 1995800 740407 160141 63969
7134 1995600 740629 163468 63239
7135 1995400 740851 167476 62094
7136 1995200 741073 171421 60281
7137 1995000 741295 174193 58712
7138 1994800 741518 175084 57500
7139 1994600 741740 174631 55833
7140 1994400 741962 173727 54349
7141 1994200 742185 172857 52969
7142 1994000 742407 172233 51571
7143 1993800 742630 171968 50483
7144 1993600 742852 172126 49380
7145 1993400 743075 172729 48017
7146 1993200 743298 173760 47085
7147 1993000 743520 175176 46074
7148 1992800 743743 176914 45215
7149 1992600 743966 178896 44503
7150 1992400 744189 181037 43826
7151 1992200 744412 183248 43806
7152 1992000 744635 185442 43346
7157 1991000 745751 193537 44408
7162 1990000 746869 193360 47653
7167 1989000 747988 186709 50293
7172 1988000 749109 179448 51297
7177 1987000 750231 176083 50586
7182 1986000 751355 177868 48462
7187 1985000 752480 183384 46775
7192 1984000 753606 189748 45363
7197 1983000 754735 194025 44681
7202 1982000 755864 194592 45149
7207 1981000 756995 191741 46305
7212 1980000 758128 187173 47545
7217 1979000 759262 182925 48697
7222 1978000 760398 180515 49665
7227 1977000 761535 180597 49872
7232 1976000 762673 182988 49351
7237 1975000 763814 186877 48693
7242 1974000 764955 191093 47734
7247 1973000 766098 194463 46774
7252 1972000 767243 196145 45912
7257 1971000 768389 195867 45572
7262 1970000 769537 193945 45783
7267 1969000 770686 191100 45566
7272 1968000 771837 188191 46108
7277 1967000 772989 185969 46871
