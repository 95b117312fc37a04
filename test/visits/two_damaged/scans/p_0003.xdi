# Sample.name: p
# Sample.spot: Z
# Scan.start_time: 2027-01-09T08:10:00
# Scan.points: 60
# Column.1: energy eV
# Column.2: i0
# Column.3: itrans
# Column.4: irefer
# Column.5: ifluor
7042 2014000 720451 482933 8040
7052 2012000 722621 484387 7810
7062 2010000 724796 485845 8220
7072 2008000 726977 487307 7772
7082 2006000 729163 488773 7959
7093 2003800 731576 490390 7977
7095 2003400 732015 490684 8066
7097 2003000 732455 490979 8056
7099 2002600 732894 491274 8135
7101 2002200 733334 491568 8078
7103 2001800 733775 491861 8086
7105 2001400 734215 492132 8159
7107 2001000 734656 492120 8057
7109 2000600 735097 488257 8108
7111 2000200 735538 443928 8191
7113 1999800 735980 331325 9456
7115 1999400 736421 299392 9632
7117 1999000 736863 290100 8492
7119 1998600 737305 269637 9807
7121 1998200 737748 232064 15543
7123 1997800 738190 197988 30333
7125 1997400 738633 179215 47164
7127 1997000 739076 167908 57095
7129 1996600 739520 160140 62542
7131 1996200 739963 157182 64667
7133 1995800 740407 160141 64009
7135 1995400 740851 167476 61737
7137 1995000 741295 174193 59005
7139 1994600 741740 174631 55675
7141 1994200 742185 172857 52869
7143 1993800 742630 171968 50547
7145 1993400 743075 172729 48366
7147 1993000 743520 175176 46025
7149 1992600 743966 178896 44538
7151 1992200 744412 183248 43732
7157 1991000 745751 193537 44529
7162 1990000 746869 193360 47400
7167 1989000 747988 186709 50208
7172 1988000 749109 179448 51160
7177 1987000 750231 176083 50584
7182 1986000 751355 177868 48854
7187 1985000 752480 183384 46805
7192 1984000 753606 189748 45281
7197 1983000 754735 194025 44705
7202 1982000 755864 194592 45156
7207 1981000 756995 191741 46425
7212 1980000 758128 187173 47696
7217 1979000 759262 182925 48522
7222 1978000 760398 180515 49400
7227 1977000 761535 180597 49807
7232 1976000 762673 182988 49371
7237 1975000 763814 186877 48734
7242 1974000 764955 191093 47615
7247 1973000 766098 194463 46946
7252 1972000 767243 196145 46184
7257 1971000 768389 195867 45655
7262 1970000 769537 193945 45544
7267 1969000 770686 191100 45812
7272 1968000 771837 188191 46202
7277 1967000 772989 185969 46547
