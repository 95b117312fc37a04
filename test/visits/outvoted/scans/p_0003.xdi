# Sample.name: p
# Sample.spot: A
# Scan.start_time: 2027-01-09T08:10:00
# Scan.points: 60
# Column.1: mono eV
# Column.2: I0
# Column.3: It
# Column.4: Iref
# Column.5: roi1
# Column.6: roi2
# Column.7: roi3
7042 2014000 720451 482841 9567 0 2319
7052 2012000 722621 483178 9242 0 2532
7062 2010000 724796 486751 9169 0 2358
7072 2008000 726977 486341 9335 0 2697
7082 2006000 729163 489026 9133 0 2629
7093 2003800 731576 490647 9519 0 2357
7095 2003400 732015 488824 9097 0 2664
7097 2003000 732455 490825 9038 0 2545
7099 2002600 732894 491316 8976 0 2900
7101 2002200 733334 490851 8866 0 2659
7103 2001800 733775 490754 9199 0 2475
7105 2001400 734215 492162 9241 0 2692
7107 2001000 734656 491542 9061 0 2638
7109 2000600 735097 489209 9034 0 2722
7111 2000200 735538 444254 9138 0 2752
7113 1999800 735980 331615 10822 0 4052
7115 1999400 736421 300190 10743 0 4061
7117 1999000 736863 290976 9409 0 2896
7119 1998600 737305 270515 10982 0 4787
7121 1998200 737748 232175 16592 0 10244
7123 1997800 738190 198056 31344 0 25358
7125 1997400 738633 179330 48227 0 41755
7127 1997000 739076 167885 58218 0 51482
7129 1996600 739520 160568 63865 0 57305
7131 1996200 739963 157207 65684 0 59201
7133 1995800 740407 160065 64893 0 58663
7135 1995400 740851 167225 63044 0 56818
7137 1995000 741295 174488 60152 0 53953
7139 1994600 741740 174771 56611 0 50536
7141 1994200 742185 173555 54119 0 47695
7143 1993800 742630 172141 51558 0 45306
7145 1993400 743075 173489 49175 0 43023
7147 1993000 743520 175674 47295 0 40883
7149 1992600 743966 178502 45557 0 39392
7151 1992200 744412 184057 44837 0 38477
7157 1991000 745751 193228 45755 0 39029
7162 1990000 746869 193234 48556 0 42308
7167 1989000 747988 186825 51337 0 44711
7172 1988000 749109 179283 52608 0 46356
7177 1987000 750231 175898 51984 0 45373
7182 1986000 751355 177497 50509 0 44158
7187 1985000 752480 183469 48929 0 42506
7192 1984000 753606 189973 48493 0 42112
7197 1983000 754735 194260 49430 0 43244
7202 1982000 755864 194977 52029 0 45853
7207 1981000 756995 191758 54798 0 49123
7212 1980000 758128 187467 57932 0 51708
7217 1979000 759262 182534 59670 0 53486
7222 1978000 760398 181192 59905 0 53921
7227 1977000 761535 180992 58327 0 52246
7232 1976000 762673 183338 56033 0 49832
7237 1975000 763814 187660 53291 0 47316
7242 1974000 764955 190368 50635 0 45146
7247 1973000 766098 195402 48798 0 43058
7252 1972000 767243 196256 47624 0 41829
7257 1971000 768389 196073 46872 0 41036
7262 1970000 769537 193304 46688 0 40896
7267 1969000 770686 191861 46603 0 40999
7272 1968000 771837 187788 46987 0 41428
7277 1967000 772989 186241 47763 0 41819
