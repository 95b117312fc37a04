# Sample.name: p
# Sample.spot: A
# Scan.start_time: 2027-01-09T08:20:00
# Scan.points: 90
# Column.1: energy eV
# Column.2: i0
# Column.3: itrans
# Column.4: irefer
# Column.5: ifluor
7042 2014000 720451 482933 8177
7052 2012000 722621 484387 7991
7062 2010000 724796 485845 7998
7072 2008000 726977 487307 8227
7082 2006000 729163 488773 8097
7093 2003800 731576 489171 8030
7094 2003600 731795 486064 8094
7095 2003400 732015 474846 8109
7096 2003200 732235 441934 8095
7097 2003000 732455 381902 8382
7098 2002800 732674 329837 9622
7099 2002600 732894 306375 10484
7100 2002400 733114 298047 9768
7101 2002200 733334 293726 8652
7102 2002000 733555 288797 8435
7103 2001800 733775 280902 8744
7104 2001600 733995 268426 9825
7105 2001400 734215 251080 11754
7106 2001200 734436 231022 15370
7107 2001000 734656 212107 21849
7108 2000800 734876 197099 30306
7109 2000600 735097 186264 39310
7110 2000400 735318 178411 47034
7111 2000200 735538 172285 52761
7112 2000000 735759 167154 57132
7113 1999800 735980 162819 60380
7114 1999600 736200 159421 62703
7115 1999400 736421 157231 63929
7116 1999200 736642 156477 64434
7117 1999000 736863 157242 64509
7118 1998800 737084 159422 64187
7119 1998600 737305 162735 63311
7120 1998400 737527 166725 62185
7121 1998200 737748 170652 60591
7122 1998000 737969 173412 59207
7123 1997800 738190 174298 57367
7124 1997600 738412 173847 55587
7125 1997400 738633 172947 54311
7126 1997200 738855 172081 53160
7127 1997000 739076 171460 51750
7128 1996800 739298 171197 50499
7129 1996600 739520 171354 49390
7130 1996400 739742 171954 48265
7131 1996200 739963 172980 46962
7132 1996000 740185 174390 46267
7133 1995800 740407 176121 45504
7134 1995600 740629 178094 44692
7135 1995400 740851 180225 44148
7136 1995200 741073 182426 43755
7137 1995000 741295 184611 43368
7138 1994800 741518 186694 43284
7139 1994600 741740 188602 43582
7140 1994400 741962 190266 43757
7141 1994200 742185 191635 43983
7142 1994000 742407 192669 44485
7143 1993800 742630 193344 45014
7144 1993600 742852 193651 45773
7145 1993400 743075 193597 46174
7146 1993200 743298 193201 46930
7147 1993000 743520 192493 47233
7148 1992800 743743 191515 48163
7149 1992600 743966 190312 48639
7150 1992400 744189 188935 49128
7151 1992200 744412 187438 49558
7152 1992000 744635 185872 50197
7157 1991000 745751 178643 51289
7162 1990000 746869 175294 50812
7167 1989000 747988 177071 49126
7172 1988000 749109 182563 46951
7177 1987000 750231 188899 45328
7182 1986000 751355 193156 44753
7187 1985000 752480 193721 45065
7192 1984000 753606 190883 46272
7197 1983000 754735 186335 47370
7202 1982000 755864 182106 48736
7207 1981000 756995 179708 49597
7212 1980000 758128 179789 49762
7217 1979000 759262 182170 49429
7222 1978000 760398 186041 48580
7227 1977000 761535 190239 47727
7232 1976000 762673 193593 46893
7237 1975000 763814 195268 46077
7242 1974000 764955 194992 45605
7247 1973000 766098 193078 45720
7252 1972000 767243 190246 45636
7257 1971000 768389 187351 46195
7262 1970000 769537 185138 46805
7267 1969000 770686 184102 47437
7272 1968000 771837 184429 47989
7277 1967000 772989 186018 48211
