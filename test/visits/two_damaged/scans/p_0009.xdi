# Sample.name: p
# Sample.spot: A
# Scan.start_time: 2027-01-09T08:40:00
# Scan.points: 60
# Column.1: energy eV
# Column.2: i0
# Column.3: itrans
# Column.4: irefer
# Column.5: ifluor
7042 2014000 720451 482933 8000
7052 2012000 722621 484387 8267
7062 2010000 724796 485845 8081
7072 2008000 726977 487307 7969
7082 2006000 729163 488773 8084
7093 2003800 731576 490390 7953
7095 2003400 732015 490684 7962
7097 2003000 732455 490979 7930
7099 2002600 732894 491274 8152
7101 2002200 733334 491568 7970
7103 2001800 733775 491861 7849
7105 2001400 734215 492132 7845
7107 2001000 734656 492120 7898
7109 2000600 735097 488257 7949
7111 2000200 735538 443928 8424
7113 1999800 735980 331325 9400
7115 1999400 736421 299392 9454
7117 1999000 736863 290100 9420
7119 1998600 737305 269637 13640
7121 1998200 737748 232064 23369
7123 1997800 738190 197988 38383
7125 1997400 738633 179215 52610
7127 1997000 739076 167908 59962
7129 1996600 739520 160140 62819
7131 1996200 739963 157182 63006
7133 1995800 740407 160141 61455
7135 1995400 740851 167476 59109
7137 1995000 741295 174193 56311
7139 1994600 741740 174631 53552
7141 1994200 742185 172857 51043
7143 1993800 742630 171968 48805
7145 1993400 743075 172729 46964
7147 1993000 743520 175176 45366
7149 1992600 743966 178896 44500
7151 1992200 744412 183248 44529
7157 1991000 745751 193537 46151
7162 1990000 746869 193360 48475
7167 1989000 747988 186709 50164
7172 1988000 749109 179448 50330
7177 1987000 750231 176083 49262
7182 1986000 751355 177868 47647
7187 1985000 752480 183384 46265
7192 1984000 753606 189748 45624
7197 1983000 754735 194025 45634
7202 1982000 755864 194592 46143
7207 1981000 756995 191741 47239
7212 1980000 758128 187173 48135
7217 1979000 759262 182925 48757
7222 1978000 760398 180515 49009
7227 1977000 761535 180597 48731
7232 1976000 762673 182988 48394
7237 1975000 763814 186877 47783
7242 1974000 764955 191093 47113
7247 1973000 766098 194463 46694
7252 1972000 767243 196145 46446
7257 1971000 768389 195867 46057
7262 1970000 769537 193945 46191
7267 1969000 770686 191100 46314
7272 1968000 771837 188191 46891
7277 1967000 772989 185969 47143
