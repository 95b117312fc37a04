# Sample.name: p
# Sample.spot: A
# Scan.start_time: 2027-01-09T08:15:00
# Scan.points: 60
# Column.1: energy eV
# Column.2: i0
# Column.3: itrans
# Column.4: irefer
# Column.5: ifluor
7042 2014000 720451 482841 10665.0
7052 2012000 722621 483178 11048.0
7062 2010000 724796 486751 10767.0
7072 2008000 726977 486341 10539.0
7082 2006000 729163 489026 11095.0
7093 2003800 731576 490647 10655.0
7095 2003400 732015 488824 10786.0
7097 2003000 732455 490825 10657.0
7099 2002600 732894 491316 10917.0
7101 2002200 733334 490851 10835.0
7103 2001800 733775 490754 10924.0
7105 2001400 734215 492162 10676.0
7107 2001000 734656 491542 10747.0
7109 2000600 735097 489209 10906.0
7111 2000200 735538 444254 10828.0
7113 1999800 735980 331615 12165.0
7115 1999400 736421 300190 12658.0
7117 1999000 736863 290976 11474.0
7119 1998600 737305 270515 12626.0
7121 1998200 737748 232175 18251.0
7123 1997800 738190 198056 33264.0
7125 1997400 738633 179330 49932.0
7127 1997000 739076 167885 60526.0
7129 1996600 739520 160568 65444.0
7131 1996200 739963 157207 67663.0
7133 1995800 740407 160065 66859.0
7135 1995400 740851 167225 64575.0
7137 1995000 741295 174488 61455.0
7139 1994600 741740 174771 58879.0
7141 1994200 742185 173555 55861.0
7143 1993800 742630 172141 53405.0
7145 1993400 743075 173489 51120.0
7147 1993000 743520 175674 48953.0
7149 1992600 743966 178502 47405.0
7151 1992200 744412 184057 46463.0
7157 1991000 745751 193228 47348.0
7162 1990000 746869 193234 50060.0
7167 1989000 747988 186825 52891.0
7172 1988000 749109 179283 54193.0
7177 1987000 750231 175898 53472.0
7182 1986000 751355 177497 51536.0
7187 1985000 752480 183469 49692.0
7192 1984000 753606 189973 48291.0
7197 1983000 754735 194260 47630.0
7202 1982000 755864 194977 47846.0
7207 1981000 756995 191758 49008.0
7212 1980000 758128 187467 50303.0
7217 1979000 759262 182534 51545.0
7222 1978000 760398 181192 52365.0
7227 1977000 761535 180992 52853.0
7232 1976000 762673 183338 52534.0
7237 1975000 763814 187660 51507.0
7242 1974000 764955 190368 50642.0
7247 1973000 766098 195402 49647.0
7252 1972000 767243 196256 48970.0
7257 1971000 768389 196073 48495.0
7262 1970000 769537 193304 48485.0
7267 1969000 770686 191861 48636.0
7272 1968000 771837 187788 49032.0
7277 1967000 772989 186241 49893.0
