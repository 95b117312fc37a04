# Sample.name: p
# Sample.spot: A
# Scan.start_time: 2027-01-09T08:10:00
# Scan.points: 60
# Column.1: energy eV
# Column.2: i0
# Column.3: itrans
# Column.4: irefer
# Column.5: ifluor
7042 2014000 720451 482841 2947.0
7052 2012000 722621 483178 2697.0
7062 2010000 724796 486751 2573.0
7072 2008000 726977 486341 2745.0
7082 2006000 729163 489026 2735.0
7093 2003800 731576 490647 2649.0
7095 2003400 732015 488824 2759.0
7097 2003000 732455 490825 2590.0
7099 2002600 732894 491316 2746.0
7101 2002200 733334 490851 2394.0
7103 2001800 733775 490754 2767.0
7105 2001400 734215 492162 2519.0
7107 2001000 734656 491542 2504.0
7109 2000600 735097 489209 2736.0
7111 2000200 735538 444254 2891.0
7113 1999800 735980 331615 4063.0
7115 1999400 736421 300190 4280.0
7117 1999000 736863 290976 2738.0
7119 1998600 737305 270515 4420.0
7121 1998200 737748 232175 10184.0
7123 1997800 738190 198056 25322.0
7125 1997400 738633 179330 41482.0
7127 1997000 739076 167885 51384.0
7129 1996600 739520 160568 57412.0
7131 1996200 739963 157207 59146.0
7133 1995800 740407 160065 58506.0
7135 1995400 740851 167225 56563.0
7137 1995000 741295 174488 53542.0
7139 1994600 741740 174771 49831.0
7141 1994200 742185 173555 47649.0
7143 1993800 742630 172141 44701.0
7145 1993400 743075 173489 42640.0
7147 1993000 743520 175674 40462.0
7149 1992600 743966 178502 38940.0
7151 1992200 744412 184057 38074.0
7157 1991000 745751 193228 38890.0
7162 1990000 746869 193234 41913.0
7167 1989000 747988 186825 44500.0
7172 1988000 749109 179283 45422.0
7177 1987000 750231 175898 44629.0
7182 1986000 751355 177497 43259.0
7187 1985000 752480 183469 41183.0
7192 1984000 753606 189973 39482.0
7197 1983000 754735 194260 39155.0
7202 1982000 755864 194977 39529.0
7207 1981000 756995 191758 40422.0
7212 1980000 758128 187467 41805.0
7217 1979000 759262 182534 42858.0
7222 1978000 760398 181192 43924.0
7227 1977000 761535 180992 43929.0
7232 1976000 762673 183338 43644.0
7237 1975000 763814 187660 42893.0
7242 1974000 764955 190368 41947.0
7247 1973000 766098 195402 41324.0
7252 1972000 767243 196256 40327.0
7257 1971000 768389 196073 39825.0
7262 1970000 769537 193304 39597.0
7267 1969000 770686 191861 39618.0
7272 1968000 771837 187788 40485.0
7277 1967000 772989 186241 40840.0
