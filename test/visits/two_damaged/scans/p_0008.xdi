# Sample.name: p
# Sample.spot: A
# Scan.start_time: 2027-01-09T08:35:00
# Scan.points: 60
# Column.1: energy eV
# Column.2: i0
# Column.3: itrans
# Column.4: irefer
# Column.5: ifluor
7042 2014000 720451 482933 7886
7052 2012000 722621 484387 8170
7062 2010000 724796 485845 8115
7072 2008000 726977 487307 7930
7082 2006000 729163 488773 8154
7093 2003800 731576 490390 7995
7095 2003400 732015 490684 8031
7097 2003000 732455 490979 8107
7099 2002600 732894 491274 7889
7101 2002200 733334 491568 7915
7103 2001800 733775 491861 8184
7105 2001400 734215 492132 8182
7107 2001000 734656 492120 7911
7109 2000600 735097 488257 8208
7111 2000200 735538 443928 7983
7113 1999800 735980 331325 9600
7115 1999400 736421 299392 9555
7117 1999000 736863 290100 9012
7119 1998600 737305 269637 12268
7121 1998200 737748 232064 20597
7123 1997800 738190 197988 35652
7125 1997400 738633 179215 50550
7127 1997000 739076 167908 58724
7129 1996600 739520 160140 62857
7131 1996200 739963 157182 63437
7133 1995800 740407 160141 62247
7135 1995400 740851 167476 60243
7137 1995000 741295 174193 57301
7139 1994600 741740 174631 54175
7141 1994200 742185 172857 51736
7143 1993800 742630 171968 49146
7145 1993400 743075 172729 47303
7147 1993000 743520 175176 45921
7149 1992600 743966 178896 44448
7151 1992200 744412 183248 44154
7157 1991000 745751 193537 45403
7162 1990000 746869 193360 48316
7167 1989000 747988 186709 50178
7172 1988000 749109 179448 50697
7177 1987000 750231 176083 49464
7182 1986000 751355 177868 48059
7187 1985000 752480 183384 46602
7192 1984000 753606 189748 45628
7197 1983000 754735 194025 45502
7202 1982000 755864 194592 46035
7207 1981000 756995 191741 46999
7212 1980000 758128 187173 47861
7217 1979000 759262 182925 48848
7222 1978000 760398 180515 49062
7227 1977000 761535 180597 49054
7232 1976000 762673 182988 48701
7237 1975000 763814 186877 47986
7242 1974000 764955 191093 47538
7247 1973000 766098 194463 46656
7252 1972000 767243 196145 46318
7257 1971000 768389 195867 46136
7262 1970000 769537 193945 46092
7267 1969000 770686 191100 46135
7272 1968000 771837 188191 46551
7277 1967000 772989 185969 47060
