# Sample.name: p
# Sample.spot: Z
# Scan.start_time: 2027-01-09T08:00:00
# Scan.points: 60
# Column.1: energy eV
# Column.2: i0
# Column.3: itrans
# Column.4: irefer
# Column.5: ifluor
7042 2014000 720451 482933 8219
7052 2012000 722621 484387 8280
7062 2010000 724796 485845 8058
7072 2008000 726977 487307 7929
7082 2006000 729163 488773 7882
7093 2003800 731576 490390 7952
7095 2003400 732015 490684 7746
7097 2003000 732455 490979 8028
7099 2002600 732894 491274 8112
7101 2002200 733334 491568 7932
7103 2001800 733775 491861 8087
7105 2001400 734215 492132 7823
7107 2001000 734656 492120 8131
7109 2000600 735097 488257 7897
7111 2000200 735538 443928 8162
7113 1999800 735980 331325 9522
7115 1999400 736421 299392 9826
7117 1999000 736863 290100 8603
7119 1998600 737305 269637 9814
7121 1998200 737748 232064 15489
7123 1997800 738190 197988 30345
7125 1997400 738633 179215 47299
7127 1997000 739076 167908 57130
7129 1996600 739520 160140 62549
7131 1996200 739963 157182 64638
7133 1995800 740407 160141 64120
7135 1995400 740851 167476 61931
7137 1995000 741295 174193 58933
7139 1994600 741740 174631 55931
7141 1994200 742185 172857 52989
7143 1993800 742630 171968 50422
7145 1993400 743075 172729 48280
7147 1993000 743520 175176 45965
7149 1992600 743966 178896 44548
7151 1992200 744412 183248 43493
7157 1991000 745751 193537 44401
7162 1990000 746869 193360 47339
7167 1989000 747988 186709 50072
7172 1988000 749109 179448 51315
7177 1987000 750231 176083 50378
7182 1986000 751355 177868 48937
7187 1985000 752480 183384 46952
7192 1984000 753606 189748 45331
7197 1983000 754735 194025 44681
7202 1982000 755864 194592 45070
7207 1981000 756995 191741 46283
7212 1980000 758128 187173 47538
7217 1979000 759262 182925 48743
7222 1978000 760398 180515 49662
7227 1977000 761535 180597 49781
7232 1976000 762673 182988 49300
7237 1975000 763814 186877 48579
7242 1974000 764955 191093 47842
7247 1973000 766098 194463 46883
7252 1972000 767243 196145 46019
7257 1971000 768389 195867 45817
7262 1970000 769537 193945 45642
7267 1969000 770686 191100 45781
7272 1968000 771837 188191 46271
7277 1967000 772989 185969 46499
