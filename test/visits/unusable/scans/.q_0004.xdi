# Sample.name: q
# Sample.spot: A
# Scan.start_time: 2027-01-09T08:30:00
# Scan.points: 59
# Column.1: energy eV
# Column.2: i0
# Column.3: itrans
# Column.4: irefer
# Column.5: ifluor
7042 2014000 720451 482933 8028
7052 2012000 722621 484387 8116
7062 2010000 724796 485845 8004
7072 2008000 726977 487307 8038
7082 2006000 729163 488773 7838
7093 2003800 731576 490390 7952
7095 2003400 732015 490684 7855
7097 2003000 732455 490979 7839
7099 2002600 732894 491274 7793
7101 2002200 733334 491568 7964
7103 2001800 733775 491861 7979
7105 2001400 734215 492132 7887
7107 2001000 734656 492120 8036
7109 2000600 735097 488257 7635
7111 2000200 735538 443928 8113
7113 1999800 735980 331325 9722
7115 1999400 736421 299392 9963
7117 1999000 736863 290100 8457
7119 1998600 737305 269637 9874
7121 1998200 737748 232064 15422
7123 1997800 738190 197988 30453
7125 1997400 738633 179215 46950
7127 1997000 739076 167908 57092
7129 1996600 739520 160140 62716
7131 1996200 739963 157182 64679
7133 1995800 740407 160141 63837
7135 1995400 740851 167476 62023
7137 1995000 741295 174193 59064
7139 1994600 741740 174631 55888
7141 1994200 742185 172857 52864
7143 1993800 742630 171968 50731
7145 1993400 743075 172729 48088
7147 1993000 743520 175176 46018
7149 1992600 743966 178896 44565
7151 1992200 744412 183248 43715
7157 1991000 745751 193537 44311
7162 1990000 746869 193360 47385
7167 1989000 747988 186709 50486
7172 1988000 749109 179448 51166
7177 1987000 750231 176083 50593
7182 1986000 751355 177868 48953
7187 1985000 752480 183384 46639
7192 1984000 753606 189748 45389
7197 1983000 754735 194025 44872
7202 1982000 755864 194592 45072
7207 1981000 756995 191741 45937
7212 1980000 758128 187173 47669
7217 1979000 759262 182925 48857
7222 1978000 760398 180515 49452
7227 1977000 761535 180597 49486
7232 1976000 762673 182988 49409
7237 1975000 763814 186877 48611
7242 1974000 764955 191093 47778
7247 1973000 766098 194463 46813
7252 1972000 767243 196145 46040
7257 1971000 768389 195867 45541
7262 1970000 769537 193945 45501
7267 1969000 770686 191100 45630
7272 1968000 771837 188191 46079
7277 1967000 772989 185969 46867
