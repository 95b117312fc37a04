# Sample.name: p
# Sample.spot: B
# Scan.start_time: 2027-01-09T08:35:00
# Scan.points: 60
# Column.1: energy eV
# Column.2: i0
# Column.3: itrans
# Column.4: irefer
# Column.5: ifluor
7042 2014000 720451 482933 8153
7042 2012000 722621 484387 8095
7062 2010000 724796 485845 8079
7072 2008000 726977 487307 8174
7082 2006000 729163 488773 8098
7093 2003800 731576 490390 8090
7095 2003400 732015 490684 7860
7097 2003000 732455 490979 8021
7099 2002600 732894 491274 7925
7101 2002200 733334 491568 7957
7103 2001800 733775 491861 8032
7105 2001400 734215 492132 7928
7107 2001000 734656 492120 7938
7109 2000600 735097 488257 8108
7111 2000200 735538 443928 8166
7113 1999800 735980 331325 9712
7115 1999400 736421 299392 9737
7117 1999000 736863 290100 8313
7119 1998600 737305 269637 9708
7121 1998200 737748 232064 15390
7123 1997800 738190 197988 30356
7125 1997400 738633 179215 47124
7127 1997000 739076 167908 56910
7129 1996600 739520 160140 62749
7131 1996200 739963 157182 64352
7133 1995800 740407 160141 63931
7135 1995400 740851 167476 61985
7137 1995000 741295 174193 58911
7139 1994600 741740 174631 55688
7141 1994200 742185 172857 52976
7143 1993800 742630 171968 50260
7145 1993400 743075 172729 48215
7147 1993000 743520 175176 46117
7149 1992600 743966 178896 44665
7151 1992200 744412 183248 43601
7157 1991000 745751 193537 44285
7162 1990000 746869 193360 47422
7167 1989000 747988 186709 50272
7172 1988000 749109 179448 51311
7177 1987000 750231 176083 50571
7182 1986000 751355 177868 48654
7187 1985000 752480 183384 46968
7192 1984000 753606 189748 45245
7197 1983000 754735 194025 44901
7202 1982000 755864 194592 45323
7207 1981000 756995 191741 46209
7212 1980000 758128 187173 47302
7217 1979000 759262 182925 48962
7222 1978000 760398 180515 49394
7227 1977000 761535 180597 49712
7232 1976000 762673 182988 49277
7237 1975000 763814 186877 48903
7242 1974000 764955 191093 47862
7247 1973000 766098 194463 47081
7252 1972000 767243 196145 46311
7257 1971000 768389 195867 45619
7262 1970000 769537 193945 45492
7267 1969000 770686 191100 45503
7272 1968000 771837 188191 45972
7277 1967000 772989 185969 46834
