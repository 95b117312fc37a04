# Sample.name: p
# Sample.spot: B
# Scan.start_time: 2027-01-09T08:45:00
# Scan.points: 60
# Column.1: energy eV
# Column.2: i0
# Column.3: itrans
# Column.4: irefer
# Column.5: ifluor
7042 2014000 720451 482933 7948
7052 2012000 722621 484387 8027
7062 2010000 724796 485845 8003
7072 2008000 726977 487307 8044
7082 2006000 729163 488773 7803
7093 2003800 731576 490390 8020
7095 2003400 732015 490684 7853
7097 2003000 732455 490979 7992
7099 2002600 732894 491274 7792
7101 2002200 733334 491568 8009
7103 2001800 733775 491861 7693
7105 2001400 734215 492132 7899
7107 2001000 734656 492120 8100
7109 2000600 735097 488257 8026
7111 2000200 735538 443928 8354
7113 1999800 735980 331325 9475
7115 1999400 736421 299392 9312
7117 1999000 736863 290100 9688
7119 1998600 737305 269637 13613
7121 1998200 737748 232064 23405
7123 1997800 738190 197988 38180
7125 1997400 738633 179215 52644
7127 1997000 739076 167908 60158
7129 1996600 739520 160140 63246
7131 1996200 739963 157182 63181
7133 1995800 740407 160141 61704
7135 1995400 740851 167476 59158
7137 1995000 741295 174193 56258
7139 1994600 741740 174631 53554
7141 1994200 742185 172857 50967
7143 1993800 742630 171968 48860
7145 1993400 743075 172729 46905
7147 1993000 743520 175176 45222
7149 1992600 743966 178896 44586
7151 1992200 744412 183248 44036
7157 1991000 745751 193537 46150
7162 1990000 746869 193360 48581
7167 1989000 747988 186709 50087
7172 1988000 749109 179448 50388
7177 1987000 750231 176083 49282
7182 1986000 751355 177868 47707
7187 1985000 752480 183384 46270
7192 1984000 753606 189748 45830
7197 1983000 754735 194025 45586
7202 1982000 755864 194592 46537
7207 1981000 756995 191741 47392
7212 1980000 758128 187173 48122
7217 1979000 759262 182925 48910
7222 1978000 760398 180515 48880
7227 1977000 761535 180597 48809
7232 1976000 762673 182988 48433
7237 1975000 763814 186877 48048
7242 1974000 764955 191093 47172
7247 1973000 766098 194463 46649
7252 1972000 767243 196145 46359
7257 1971000 768389 195867 46279
7262 1970000 769537 193945 46236
7267 1969000 770686 191100 46384
7272 1968000 771837 188191 46857
7277 1967000 772989 185969 47286
