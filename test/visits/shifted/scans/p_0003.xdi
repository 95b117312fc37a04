# Sample.name: p
# Sample.spot: A
# Scan.start_time: 2027-01-09T08:15:00
# Scan.points: 90
# Column.1: energy eV
# Column.2: i0
# Column.3: itrans
# Column.4: irefer
# Column.5: ifluor
7042 2014000 720451 482933 8260
7052 2012000 722621 484387 8293
7062 2010000 724796 485845 8149
7072 2008000 726977 487307 8127
7082 2006000 729163 488773 8068
7093 2003800 731576 490390 7986
7094 2003600 731795 490537 7849
7095 2003400 732015 490684 8083
7096 2003200 732235 490832 8046
7097 2003000 732455 490979 7854
7098 2002800 732674 491126 8024
7099 2002600 732894 491274 7949
7100 2002400 733114 491421 8037
7101 2002200 733334 491568 8265
7102 2002000 733555 491713 8218
7103 2001800 733775 491855 7891
7104 2001600 733995 491984 8162
7105 2001400 734215 492066 8088
7106 2001200 734436 491972 8035
7107 2001000 734656 491231 8042
7108 2000800 734876 488110 7996
7109 2000600 735097 476845 7826
7110 2000400 735318 443795 7890
7111 2000200 735538 383509 8502
7112 2000000 735759 331225 9540
7113 1999800 735980 307665 10408
7114 1999600 736200 299302 9640
7115 1999400 736421 294963 8476
7116 1999200 736642 290013 8203
7117 1999000 736863 282084 8847
7118 1998800 737084 269556 9782
7119 1998600 737305 252137 11703
7120 1998400 737527 231995 15548
7121 1998200 737748 213000 21775
7122 1998000 737969 197929 30300
7123 1997800 738190 187048 39296
7124 1997600 738412 179162 47089
7125 1997400 738633 173010 52943
7126 1997200 738855 167858 57124
7127 1997000 739076 163504 60172
7128 1996800 739298 160092 62538
7129 1996600 739520 157892 63995
7130 1996400 739742 157135 64517
7131 1996200 739963 157904 64326
7132 1996000 740185 160093 63952
7133 1995800 740407 163419 63058
7134 1995600 740629 167426 61947
7135 1995400 740851 171370 60392
7136 1995200 741073 174141 59080
7137 1995000 741295 175031 57272
7138 1994800 741518 174579 55533
7139 1994600 741740 173675 54298
7140 1994400 741962 172805 53043
7141 1994200 742185 172181 51974
7142 1994000 742407 171917 50414
7143 1993800 742630 172075 49372
7144 1993600 742852 172677 48322
7145 1993400 743075 173708 46877
7146 1993200 743298 175124 46161
7147 1993000 743520 176861 45287
7148 1992800 743743 178842 44611
7149 1992600 743966 180983 43911
7150 1992400 744189 183193 43602
7151 1992200 744412 185387 43442
7152 1992000 744635 187479 43370
7157 1991000 745751 194156 45005
7162 1990000 746869 192320 47959
7167 1989000 747988 185062 50524
7172 1988000 749109 178323 51318
7177 1987000 750231 175990 50414
7182 1986000 751355 178699 48294
7187 1985000 752480 184637 46498
7192 1984000 753606 190792 45167
7197 1983000 754735 194395 44992
7202 1982000 755864 194197 45301
7207 1981000 756995 190841 46575
7212 1980000 758128 186182 47590
7217 1979000 759262 182208 49011
7222 1978000 760398 180273 49649
7227 1977000 761535 180855 49561
7232 1976000 762673 183626 49006
7237 1975000 763814 187677 48320
7242 1974000 764955 191811 47552
7247 1973000 766098 194894 46691
7252 1972000 767243 196185 45950
7257 1971000 768389 195537 45732
7262 1970000 769537 193365 45392
7267 1969000 770686 190440 46015
7272 1968000 771837 187616 46121
7277 1967000 772989 185600 46836
