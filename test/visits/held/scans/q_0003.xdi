# Sample.name: q
# Sample.spot: A
# Scan.start_time: 2027-01-09T08:40:00
# Scan.points: 60
# Column.1: energy eV
# Column.2: i0
# Column.3: itrans
# Column.4: irefer
# Column.5: ifluor
7042 2014000 720451 482841 6719.0
7052 2012000 722621 483178 6599.0
7062 2010000 724796 486751 6440.0
7072 2008000 726977 486341 6487.0
7082 2006000 729163 489026 6714.0
7093 2003800 731576 490647 6543.0
7095 2003400 732015 488824 6359.0
7097 2003000 732455 490825 6534.0
7099 2002600 732894 491316 6648.0
7101 2002200 733334 490851 6664.0
7103 2001800 733775 490754 6365.0
7105 2001400 734215 492162 6392.0
7107 2001000 734656 491542 6384.0
7109 2000600 735097 489209 6372.0
7111 2000200 735538 444254 6417.0
7113 1999800 735980 331615 6330.0
7115 1999400 736421 300190 6539.0
7117 1999000 736863 290976 6590.0
7119 1998600 737305 270515 6347.0
7121 1998200 737748 232175 6288.0
7123 1997800 738190 198056 6510.0
7125 1997400 738633 179330 6261.0
7127 1997000 739076 167885 6604.0
7129 1996600 739520 160568 6585.0
7131 1996200 739963 157207 6608.0
7133 1995800 740407 160065 6139.0
7135 1995400 740851 167225 6455.0
7137 1995000 741295 174488 6193.0
7139 1994600 741740 174771 6212.0
7141 1994200 742185 173555 6663.0
7143 1993800 742630 172141 6269.0
7145 1993400 743075 173489 6480.0
7147 1993000 743520 175674 6313.0
7149 1992600 743966 178502 6274.0
7151 1992200 744412 184057 6623.0
7157 1991000 745751 193228 6446.0
7162 1990000 746869 193234 6282.0
7167 1989000 747988 186825 6111.0
7172 1988000 749109 179283 5930.0
7177 1987000 750231 175898 6551.0
7182 1986000 751355 177497 6470.0
7187 1985000 752480 183469 5993.0
7192 1984000 753606 189973 6133.0
7197 1983000 754735 194260 6394.0
7202 1982000 755864 194977 6159.0
7207 1981000 756995 191758 6312.0
7212 1980000 758128 187467 6059.0
7217 1979000 759262 182534 6044.0
7222 1978000 760398 181192 6141.0
7227 1977000 761535 180992 6306.0
7232 1976000 762673 183338 6040.0
7237 1975000 763814 187660 5800.0
7242 1974000 764955 190368 5900.0
7247 1973000 766098 195402 5960.0
7252 1972000 767243 196256 5753.0
7257 1971000 768389 196073 5807.0
7262 1970000 769537 193304 5751.0
7267 1969000 770686 191861 5707.0
7272 1968000 771837 187788 5511.0
7277 1967000 772989 186241 5878.0
