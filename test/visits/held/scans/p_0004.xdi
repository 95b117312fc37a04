# Sample.name: p
# Sample.spot: A
# Scan.start_time: 2027-01-09T08:15:00
# Scan.points: 60
# Column.1: energy eV
# Column.2: i0
# Column.3: itrans
# Column.4: irefer
# Column.5: ifluor
7042 2014000 720451 482841 6663.0
7052 2012000 722621 483178 6487.0
7062 2010000 724796 486751 6608.0
7072 2008000 726977 486341 6623.0
7082 2006000 729163 489026 6704.0
7093 2003800 731576 490647 6645.0
7095 2003400 732015 488824 6884.0
7097 2003000 732455 490825 6885.0
7099 2002600 732894 491316 6753.0
7101 2002200 733334 490851 6752.0
7103 2001800 733775 490754 7023.0
7105 2001400 734215 492162 6802.0
7107 2001000 734656 491542 6834.0
7109 2000600 735097 489209 6850.0
7111 2000200 735538 444254 7009.0
7113 1999800 735980 331615 8466.0
7115 1999400 736421 300190 8467.0
7117 1999000 736863 290976 7086.0
7119 1998600 737305 270515 8343.0
7121 1998200 737748 232175 14271.0
7123 1997800 738190 198056 29398.0
7125 1997400 738633 179330 45727.0
7127 1997000 739076 167885 55609.0
7129 1996600 739520 160568 61460.0
7131 1996200 739963 157207 63725.0
7133 1995800 740407 160065 62864.0
7135 1995400 740851 167225 60749.0
7137 1995000 741295 174488 57754.0
7139 1994600 741740 174771 54738.0
7141 1994200 742185 173555 51813.0
7143 1993800 742630 172141 49412.0
7145 1993400 743075 173489 46926.0
7147 1993000 743520 175674 44694.0
7149 1992600 743966 178502 43318.0
7151 1992200 744412 184057 42476.0
7157 1991000 745751 193228 43458.0
7162 1990000 746869 193234 46431.0
7167 1989000 747988 186825 49082.0
7172 1988000 749109 179283 50102.0
7177 1987000 750231 175898 49817.0
7182 1986000 751355 177497 47799.0
7187 1985000 752480 183469 45943.0
7192 1984000 753606 189973 44280.0
7197 1983000 754735 194260 43841.0
7202 1982000 755864 194977 44222.0
7207 1981000 756995 191758 45379.0
7212 1980000 758128 187467 46357.0
7217 1979000 759262 182534 47892.0
7222 1978000 760398 181192 48407.0
7227 1977000 761535 180992 49144.0
7232 1976000 762673 183338 48635.0
7237 1975000 763814 187660 47718.0
7242 1974000 764955 190368 46903.0
7247 1973000 766098 195402 46513.0
7252 1972000 767243 196256 45294.0
7257 1971000 768389 196073 44586.0
7262 1970000 769537 193304 44692.0
7267 1969000 770686 191861 45108.0
7272 1968000 771837 187788 45649.0
7277 1967000 772989 186241 46326.0
