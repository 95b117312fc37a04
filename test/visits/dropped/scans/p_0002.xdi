# Sample.name: p
# Sample.spot: A
# Scan.start_time: 2027-01-09T08:05:00
# Scan.points: 60
# Column.1: energy eV
# Column.2: i0
# Column.3: itrans
# Column.4: irefer
# Column.5: ifluor
7042 2014000 720451 482841 5890.0
7052 2012000 722621 483178 5946.0
7062 2010000 724796 486751 5612.0
7072 2008000 726977 486341 5403.0
7082 2006000 729163 489026 5720.0
7093 2003800 731576 490647 5462.0
7095 2003400 732015 488824 5613.0
7097 2003000 732455 490825 5376.0
7099 2002600 732894 491316 5432.0
7101 2002200 733334 490851 5506.0
7103 2001800 733775 490754 5690.0
7105 2001400 734215 492162 5737.0
7107 2001000 734656 491542 5625.0
7109 2000600 735097 489209 5420.0
7111 2000200 735538 444254 5478.0
7113 1999800 735980 331615 6856.0
7115 1999400 736421 300190 7016.0
7117 1999000 736863 290976 5901.0
7119 1998600 737305 270515 7403.0
7121 1998200 737748 232175 12863.0
7123 1997800 738190 198056 27901.0
7125 1997400 738633 179330 44667.0
7127 1997000 739076 167885 54593.0
7129 1996600 739520 160568 59936.0
7131 1996200 739963 157207 61814.0
7133 1995800 740407 160065 61065.0
7135 1995400 740851 167225 59169.0
7137 1995000 741295 174488 56469.0
7139 1994600 741740 174771 53098.0
7141 1994200 742185 173555 50824.0
7143 1993800 742630 172141 48006.0
7145 1993400 743075 173489 45487.0
7147 1993000 743520 175674 43591.0
7149 1992600 743966 178502 41785.0
7151 1992200 744412 184057 40938.0
7157 1991000 745751 193228 41897.0
7162 1990000 746869 193234 44591.0
7167 1989000 747988 186825 47243.0
7172 1988000 749109 179283 48413.0
7177 1987000 750231 175898 47705.0
7182 1986000 751355 177497 46204.0
7187 1985000 752480 183469 44061.0
7192 1984000 753606 189973 43024.0
7197 1983000 754735 194260 42021.0
7202 1982000 755864 194977 42366.0
7207 1981000 756995 191758 43478.0
7212 1980000 758128 187467 44775.0
7217 1979000 759262 182534 46013.0
7222 1978000 760398 181192 46509.0
7227 1977000 761535 180992 47018.0
7232 1976000 762673 183338 46511.0
7237 1975000 763814 187660 45744.0
7242 1974000 764955 190368 45011.0
7247 1973000 766098 195402 43841.0
7252 1972000 767243 196256 43387.0
7257 1971000 768389 196073 43047.0
7262 1970000 769537 193304 42820.0
7267 1969000 770686 191861 43115.0
7272 1968000 771837 187788 43192.0
7277 1967000 772989 186241 43384.0
