# Sample.name: p
# Sample.spot: A
# Scan.start_time: 2027-01-09T08:05:00
# Scan.points: 60
# Column.1: mono eV
# Column.2: I0
# Column.3: It
# Column.4: Iref
# Column.5: roi1
# Column.6: roi2
# Column.7: roi3
7042 2014000 720451 482841 4144 0 4983
7052 2012000 722621 483178 4196 0 5165
7062 2010000 724796 486751 4324 0 4655
7072 2008000 726977 486341 4466 0 4777
7082 2006000 729163 489026 4170 0 4965
7093 2003800 731576 490647 4223 0 4929
7095 2003400 732015 488824 4522 0 4810
7097 2003000 732455 490825 4184 0 4969
7099 2002600 732894 491316 4431 0 4910
7101 2002200 733334 490851 4282 0 4886
7103 2001800 733775 490754 4379 0 4897
7105 2001400 734215 492162 4306 0 5114
7107 2001000 734656 491542 4191 0 5032
7109 2000600 735097 489209 4179 0 4913
7111 2000200 735538 444254 4639 0 4790
7113 1999800 735980 331615 6075 0 6532
7115 1999400 736421 300190 6038 0 6433
7117 1999000 736863 290976 4667 0 5409
7119 1998600 737305 270515 5839 0 6713
7121 1998200 737748 232175 11862 0 12237
7123 1997800 738190 198056 26797 0 27122
7125 1997400 738633 179330 43741 0 43516
7127 1997000 739076 167885 53452 0 53842
7129 1996600 739520 160568 59144 0 59519
7131 1996200 739963 157207 60766 0 61239
7133 1995800 740407 160065 60293 0 60619
7135 1995400 740851 167225 58386 0 58652
7137 1995000 741295 174488 55446 0 55602
7139 1994600 741740 174771 52244 0 52572
7141 1994200 742185 173555 49443 0 49603
7143 1993800 742630 172141 47204 0 47174
7145 1993400 743075 173489 44327 0 44903
7147 1993000 743520 175674 42777 0 42654
7149 1992600 743966 178502 40915 0 41207
7151 1992200 744412 184057 39965 0 40348
7157 1991000 745751 193228 40813 0 41054
7162 1990000 746869 193234 44044 0 44232
7167 1989000 747988 186825 46850 0 46800
7172 1988000 749109 179283 48062 0 48018
7177 1987000 750231 175898 47590 0 47149
7182 1986000 751355 177497 45929 0 45982
7187 1985000 752480 183469 44238 0 44227
7192 1984000 753606 189973 43983 0 43874
7197 1983000 754735 194260 44754 0 44874
7202 1982000 755864 194977 47739 0 47464
7207 1981000 756995 191758 50444 0 50347
7212 1980000 758128 187467 53655 0 53400
7217 1979000 759262 182534 55314 0 55168
7222 1978000 760398 181192 55728 0 55237
7227 1977000 761535 180992 54485 0 53833
7232 1976000 762673 183338 51950 0 51511
7237 1975000 763814 187660 49208 0 48544
7242 1974000 764955 190368 46634 0 46398
7247 1973000 766098 195402 44850 0 44335
7252 1972000 767243 196256 43526 0 42830
7257 1971000 768389 196073 42821 0 42225
7262 1970000 769537 193304 42646 0 41764
7267 1969000 770686 191861 42724 0 42067
7272 1968000 771837 187788 43162 0 42473
7277 1967000 772989 186241 43721 0 42852
