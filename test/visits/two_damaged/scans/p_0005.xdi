# Sample.name: p
# Sample.spot: Z
# Scan.start_time: 2027-01-09T08:20:00
# Scan.points: 60
# Column.1: energy eV
# Column.2: i0
# Column.3: itrans
# Column.4: irefer
# Column.5: ifluor
7042 2014000 720451 482933 7866
7052 2012000 722621 484387 8177
7062 2010000 724796 485845 7858
7072 2008000 726977 487307 8027
7082 2006000 729163 488773 7987
7093 2003800 731576 490390 7927
7095 2003400 732015 490684 8000
7097 2003000 732455 490979 7972
7099 2002600 732894 491274 8085
7101 2002200 733334 491568 7826
7103 2001800 733775 491861 8136
7105 2001400 734215 492132 8083
7107 2001000 734656 492120 7945
7109 2000600 735097 488257 8067
7111 2000200 735538 443928 8112
7113 1999800 735980 331325 9342
7115 1999400 736421 299392 9362
7117 1999000 736863 290100 9482
7119 1998600 737305 269637 13654
7121 1998200 737748 232064 23276
7123 1997800 738190 197988 38346
7125 1997400 738633 179215 52401
7127 1997000 739076 167908 60250
7129 1996600 739520 160140 63182
7131 1996200 739963 157182 63324
7133 1995800 740407 160141 61733
7135 1995400 740851 167476 59456
7137 1995000 741295 174193 56330
7139 1994600 741740 174631 53636
7141 1994200 742185 172857 50849
7143 1993800 742630 171968 48777
7145 1993400 743075 172729 46819
7147 1993000 743520 175176 45328
7149 1992600 743966 178896 44479
7151 1992200 744412 183248 44072
7157 1991000 745751 193537 45838
7162 1990000 746869 193360 48509
7167 1989000 747988 186709 50345
7172 1988000 749109 179448 50232
7177 1987000 750231 176083 49162
7182 1986000 751355 177868 47734
7187 1985000 752480 183384 46212
7192 1984000 753606 189748 45593
7197 1983000 754735 194025 45561
7202 1982000 755864 194592 46219
7207 1981000 756995 191741 47217
7212 1980000 758128 187173 48221
7217 1979000 759262 182925 48673
7222 1978000 760398 180515 48652
7227 1977000 761535 180597 48987
7232 1976000 762673 182988 48647
7237 1975000 763814 186877 47776
7242 1974000 764955 191093 46995
7247 1973000 766098 194463 46534
7252 1972000 767243 196145 46153
7257 1971000 768389 195867 46177
7262 1970000 769537 193945 46138
7267 1969000 770686 191100 46742
7272 1968000 771837 188191 46915
7277 1967000 772989 185969 47181
