# Sample.name: q
# Sample.spot: A
# Scan.start_time: 2027-01-09T08:20:00
# Scan.points: 60
# Column.1: energy eV
# Column.2: i0
# Column.3: itrans
# Column.4: irefer
# Column.5: ifluor
7042 2014000 720451 482933 8322
7052 2012000 722621 484387 7839
7062 2010000 x 485845 7927
7072 2008000 726977 487307 7882
7082 2006000 729163 488773 7831
7093 2003800 731576 490390 7893
7095 2003400 732015 490684 7968
7097 2003000 732455 490979 8125
7099 2002600 732894 491274 8018
7101 2002200 733334 491568 7880
7103 2001800 733775 491861 8294
7105 2001400 734215 492132 7911
7107 2001000 734656 492120 7873
7109 2000600 735097 488257 7978
7111 2000200 735538 443928 8062
7113 1999800 735980 331325 9407
7115 1999400 736421 299392 9654
7117 1999000 736863 290100 8290
7119 1998600 737305 269637 9881
7121 1998200 737748 232064 15521
7123 1997800 738190 197988 30441
7125 1997400 738633 179215 47343
7127 1997000 739076 167908 57035
7129 1996600 739520 160140 62608
7131 1996200 739963 157182 64484
7133 1995800 740407 160141 63840
7135 1995400 740851 167476 61818
7137 1995000 741295 174193 58963
7139 1994600 741740 174631 55862
7141 1994200 742185 172857 53111
7143 1993800 742630 171968 50454
7145 1993400 743075 172729 48102
7147 1993000 743520 175176 46079
7149 1992600 743966 178896 44629
7151 1992200 744412 183248 43498
7157 1991000 745751 193537 44609
7162 1990000 746869 193360 47429
7167 1989000 747988 186709 50162
7172 1988000 749109 179448 51406
7177 1987000 750231 176083 50746
7182 1986000 751355 177868 48762
7187 1985000 752480 183384 46777
7192 1984000 753606 189748 45446
7197 1983000 754735 194025 44847
7202 1982000 755864 194592 45162
7207 1981000 756995 191741 46180
7212 1980000 758128 187173 47391
7217 1979000 759262 182925 48663
7222 1978000 760398 180515 49415
7227 1977000 761535 180597 49575
7232 1976000 762673 182988 49399
7237 1975000 763814 186877 48652
7242 1974000 764955 191093 47823
7247 1973000 766098 194463 46882
7252 1972000 767243 196145 46057
7257 1971000 768389 195867 45517
7262 1970000 769537 193945 45522
7267 1969000 770686 191100 45615
7272 1968000 771837 188191 46282
7277 1967000 772989 185969 46519
