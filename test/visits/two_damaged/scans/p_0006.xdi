# Sample.name: p
# Sample.spot: A
# Scan.start_time: 2027-01-09T08:25:00
# Scan.points: 60
# Column.1: energy eV
# Column.2: i0
# Column.3: itrans
# Column.4: irefer
# Column.5: ifluor
7042 2014000 720451 482933 8227
7052 2012000 722621 484387 8116
7062 2010000 724796 485845 7904
7072 2008000 726977 487307 8248
7082 2006000 729163 488773 7861
7093 2003800 731576 490390 7936
7095 2003400 732015 490684 7948
7097 2003000 732455 490979 8053
7099 2002600 732894 491274 8036
7101 2002200 733334 491568 7838
7103 2001800 733775 491861 8058
7105 2001400 734215 492132 8156
7107 2001000 734656 492120 7831
7109 2000600 735097 488257 8159
7111 2000200 735538 443928 8225
7113 1999800 735980 331325 9465
7115 1999400 736421 299392 9826
7117 1999000 736863 290100 8429
7119 1998600 737305 269637 9848
7121 1998200 737748 232064 15426
7123 1997800 738190 197988 30291
7125 1997400 738633 179215 47140
7127 1997000 739076 167908 56953
7129 1996600 739520 160140 62683
7131 1996200 739963 157182 64430
7133 1995800 740407 160141 63947
7135 1995400 740851 167476 61928
7137 1995000 741295 174193 58773
7139 1994600 741740 174631 55862
7141 1994200 742185 172857 53123
7143 1993800 742630 171968 50582
7145 1993400 743075 172729 48216
7147 1993000 743520 175176 46094
7149 1992600 743966 178896 44709
7151 1992200 744412 183248 43782
7157 1991000 745751 193537 44660
7162 1990000 746869 193360 47638
7167 1989000 747988 186709 50009
7172 1988000 749109 179448 51192
7177 1987000 750231 176083 50422
7182 1986000 751355 177868 48814
7187 1985000 752480 183384 46845
7192 1984000 753606 189748 45438
7197 1983000 754735 194025 44966
7202 1982000 755864 194592 45098
7207 1981000 756995 191741 46255
7212 1980000 758128 187173 47467
7217 1979000 759262 182925 48744
7222 1978000 760398 180515 49241
7227 1977000 761535 180597 49587
7232 1976000 762673 182988 49510
7237 1975000 763814 186877 48722
7242 1974000 764955 191093 47896
7247 1973000 766098 194463 46761
7252 1972000 767243 196145 45945
7257 1971000 768389 195867 45684
7262 1970000 769537 193945 45548
7267 1969000 770686 191100 45724
7272 1968000 771837 188191 45977
7277 1967000 772989 185969 46621
