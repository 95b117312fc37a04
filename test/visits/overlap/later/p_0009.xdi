# XDI/1.0
# Sample.name: p
# Sample.spot: C
# Scan.start_time: 2027-01-09T08:40:00
# Scan.points: 60
# Column.1: energy eV
# Column.2: i0
# Column.3: itrans
# Column.4: irefer
# Column.5: ifluor
# ///
# Sample.spot: D next, if this one fades
# Sample.name: q goes in after lunch
# ---
7042 2014000 720451 481690 7959
7052 2012000 722621 482985 8024
7062 2010000 724796 485781 8212
7072 2008000 726977 488053 8065
7082 2006000 729163 489841 8047
7093 2003800 731576 490359 8105
7095 2003400 732015 491688 7876
7097 2003000 732455 492392 8116
7099 2002600 732894 491078 8144
7101 2002200 733334 491437 7999
7103 2001800 733775 491324 8383
7105 2001400 734215 493032 7990
7107 2001000 734656 492116 8006
7109 2000600 735097 488332 8050
7111 2000200 735538 445365 8185
7113 1999800 735980 331042 9793
7115 1999400 736421 299210 9442
7117 1999000 736863 288729 8263
7119 1998600 737305 269558 9929
7121 1998200 737748 232172 15456
7123 1997800 738190 197526 30340
7125 1997400 738633 179158 47060
7127 1997000 739076 167612 57286
7129 1996600 739520 160263 62668
7131 1996200 739963 157114 64393
7133 1995800 740407 159808 63707
7135 1995400 740851 167235 61772
7137 1995000 741295 174145 58817
7139 1994600 741740 175011 55588
7141 1994200 742185 172705 52797
7143 1993800 742630 171942 50590
7145 1993400 743075 172478 48237
7147 1993000 743520 175097 46026
7149 1992600 743966 178503 44767
7151 1992200 744412 183263 43691
7157 1991000 745751 193457 44359
7162 1990000 746869 193104 47487
7167 1989000 747988 187118 50169
7172 1988000 749109 179594 51159
7177 1987000 750231 176260 50772
7182 1986000 751355 177164 48633
7187 1985000 752480 183416 46905
7192 1984000 753606 189499 45286
7197 1983000 754735 193784 44926
7202 1982000 755864 194702 45243
7207 1981000 756995 192339 46378
7212 1980000 758128 186814 47286
7217 1979000 759262 183076 48672
7222 1978000 760398 180257 49586
7227 1977000 761535 181068 49622
7232 1976000 762673 183148 49616
7237 1975000 763814 186406 48779
7242 1974000 764955 190546 47888
7247 1973000 766098 194969 46811
7252 1972000 767243 196668 45845
7257 1971000 768389 195885 45685
7262 1970000 769537 193664 45524
7267 1969000 770686 191040 45792
7272 1968000 771837 188078 46058
7277 1967000 772989 186338 46514
