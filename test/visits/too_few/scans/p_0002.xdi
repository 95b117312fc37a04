# Sample.name: p
# Sample.spot: A
# Scan.start_time: 2027-01-09T08:05:00
# Scan.points: 60
# Column.1: mono eV
# Column.2: I0
# Column.3: It
# Column.4: Iref
# Column.5: roi1
# Column.6: roi2
# Column.7: roi3
# Column.8: roi4
7042 2014000 720451 484073 10237 0 10594 nan
7052 2012000 722621 485501 10144 0 11009 nan
7062 2010000 724796 485195 10314 0 10764 nan
7072 2008000 726977 489548 10424 0 10582 nan
7082 2006000 729163 488913 10264 0 10844 nan
7093 2003800 731576 492608 10307 0 10747 nan
7095 2003400 732015 489605 10311 0 10917 nan
7097 2003000 732455 490780 10663 0 10800 nan
7099 2002600 732894 489943 10268 0 10989 nan
7101 2002200 733334 492064 10329 0 11093 nan
7103 2001800 733775 491470 10585 0 10756 nan
7105 2001400 734215 492413 10562 0 10674 nan
7107 2001000 734656 492847 10594 0 10866 nan
7109 2000600 735097 488115 10580 0 10791 nan
7111 2000200 735538 445045 10457 0 10760 nan
7113 1999800 735980 331560 12002 0 12505 nan
7115 1999400 736421 298975 12101 0 12412 nan
7117 1999000 736863 290066 10802 0 11312 nan
7119 1998600 737305 269858 12542 0 12532 nan
7121 1998200 737748 231050 17946 0 18246 nan
7123 1997800 738190 197965 32686 0 33329 nan
7125 1997400 738633 179426 49617 0 50112 nan
7127 1997000 739076 167854 59762 0 59737 nan
7129 1996600 739520 160307 65104 0 65379 nan
7131 1996200 739963 157303 67012 0 67314 nan
7133 1995800 740407 160253 66205 0 66505 nan
7135 1995400 740851 166799 64625 0 64617 nan
7137 1995000 741295 174185 61308 0 61780 nan
7139 1994600 741740 174570 58313 0 58480 nan
7141 1994200 742185 172624 55621 0 55800 nan
7143 1993800 742630 171276 53053 0 53352 nan
7145 1993400 743075 172806 50405 0 50817 nan
7147 1993000 743520 175395 48717 0 48800 nan
7149 1992600 743966 178013 47032 0 47281 nan
7151 1992200 744412 183784 46028 0 46412 nan
7157 1991000 745751 193679 46558 0 47101 nan
7162 1990000 746869 193103 50200 0 50472 nan
7167 1989000 747988 185858 52455 0 52997 nan
7172 1988000 749109 179789 53671 0 54174 nan
7177 1987000 750231 176940 53445 0 53442 nan
7182 1986000 751355 177633 51517 0 51644 nan
7187 1985000 752480 183576 49317 0 49976 nan
7192 1984000 753606 189895 47905 0 48063 nan
7197 1983000 754735 193847 47428 0 47817 nan
7202 1982000 755864 194505 47763 0 48293 nan
7207 1981000 756995 191630 48980 0 48903 nan
7212 1980000 758128 187334 49883 0 50599 nan
7217 1979000 759262 182454 51200 0 65535 nan
7222 1978000 760398 179973 52213 0 65535 nan
7227 1977000 761535 180585 52011 0 65535 nan
7232 1976000 762673 183154 52043 0 65535 nan
7237 1975000 763814 186603 51465 0 65535 nan
7242 1974000 764955 190911 50561 0 65535 nan
7247 1973000 766098 194868 49672 0 65535 nan
7252 1972000 767243 196326 48862 0 65535 nan
7257 1971000 768389 195457 48558 0 65535 nan
7262 1970000 769537 193982 48502 0 65535 nan
7267 1969000 770686 191226 48550 0 65535 nan
7272 1968000 771837 188111 48915 0 65535 nan
7277 1967000 772989 185981 49320 0 49699 nan
