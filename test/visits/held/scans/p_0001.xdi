# Sample.name: p
# Sample.spot: A
# Scan.start_time: 2027-01-09T08:00:00
# Scan.points: 60
# Column.1: energy eV
# Column.2: i0
# Column.3: itrans
# Column.4: irefer
# Column.5: ifluor
7042 2014000 720451 482841 11115.0
7052 2012000 722621 483178 11158.0
7062 2010000 724796 486751 11001.0
7072 2008000 726977 486341 11092.0
7082 2006000 729163 489026 10965.0
7093 2003800 731576 490647 10726.0
7095 2003400 732015 488824 10824.0
7097 2003000 732455 490825 10783.0
7099 2002600 732894 491316 10848.0
7101 2002200 733334 490851 10976.0
7103 2001800 733775 490754 10908.0
7105 2001400 734215 492162 10743.0
7107 2001000 734656 491542 11012.0
7109 2000600 735097 489209 11005.0
7111 2000200 735538 444254 10699.0
7113 1999800 735980 331615 12185.0
7115 1999400 736421 300190 12699.0
7117 1999000 736863 290976 11321.0
7119 1998600 737305 270515 12524.0
7121 1998200 737748 232175 18374.0
7123 1997800 738190 198056 33187.0
7125 1997400 738633 179330 49941.0
7127 1997000 739076 167885 59920.0
7129 1996600 739520 160568 65604.0
7131 1996200 739963 157207 67199.0
7133 1995800 740407 160065 67061.0
7135 1995400 740851 167225 64878.0
7137 1995000 741295 174488 61789.0
7139 1994600 741740 174771 58887.0
7141 1994200 742185 173555 55778.0
7143 1993800 742630 172141 53403.0
7145 1993400 743075 173489 51037.0
7147 1993000 743520 175674 49313.0
7149 1992600 743966 178502 47448.0
7151 1992200 744412 184057 46145.0
7157 1991000 745751 193228 47022.0
7162 1990000 746869 193234 49865.0
7167 1989000 747988 186825 52981.0
7172 1988000 749109 179283 53932.0
7177 1987000 750231 175898 53332.0
7182 1986000 751355 177497 51667.0
7187 1985000 752480 183469 49425.0
7192 1984000 753606 189973 48011.0
7197 1983000 754735 194260 47144.0
7202 1982000 755864 194977 48019.0
7207 1981000 756995 191758 48981.0
7212 1980000 758128 187467 50257.0
7217 1979000 759262 182534 51220.0
7222 1978000 760398 181192 52209.0
7227 1977000 761535 180992 52494.0
7232 1976000 762673 183338 52100.0
7237 1975000 763814 187660 51339.0
7242 1974000 764955 190368 50458.0
7247 1973000 766098 195402 49464.0
7252 1972000 767243 196256 48660.0
7257 1971000 768389 196073 48192.0
7262 1970000 769537 193304 48313.0
7267 1969000 770686 191861 48347.0
7272 1968000 771837 187788 48599.0
7277 1967000 772989 186241 49483.0
