# Sample.name: p
# Sample.spot: A
# Scan.start_time: 2027-01-09T08:00:00
# Scan.points: 60
# Column.1: mono eV
# Column.2: I0
# Column.3: It
# Column.4: Iref
# Column.5: roi1
# Column.6: roi2
# Column.7: roi3
# Column.8: roi4
7042 2014000 720451 484073 6537 0 9824 nan
7052 2012000 722621 485501 6780 0 9949 nan
7062 2010000 724796 485195 6640 0 9928 nan
7072 2008000 726977 489548 6469 0 10012 nan
7082 2006000 729163 488913 6671 0 9879 nan
7093 2003800 731576 492608 6119 0 9665 nan
7095 2003400 732015 489605 6779 0 9910 nan
7097 2003000 732455 490780 6508 0 10017 nan
7099 2002600 732894 489943 6736 0 9678 nan
7101 2002200 733334 492064 6399 0 9984 nan
7103 2001800 733775 491470 6305 0 9661 nan
7105 2001400 734215 492413 6622 0 9582 nan
7107 2001000 734656 492847 6491 0 9809 nan
7109 2000600 735097 488115 6350 0 9815 nan
7111 2000200 735538 445045 6685 0 9830 nan
7113 1999800 735980 331560 8280 0 11459 nan
7115 1999400 736421 298975 8258 0 11718 nan
7117 1999000 736863 290066 6877 0 10186 nan
7119 1998600 737305 269858 8197 0 11473 nan
7121 1998200 737748 231050 13993 0 17033 nan
7123 1997800 738190 197965 29135 0 32285 nan
7125 1997400 738633 179426 45497 0 49091 nan
7127 1997000 739076 167854 55754 0 59096 nan
7129 1996600 739520 160307 61269 0 64729 nan
7131 1996200 739963 157303 63023 0 66205 nan
7133 1995800 740407 160253 62724 0 65945 nan
7135 1995400 740851 166799 60113 0 63787 nan
7137 1995000 741295 174185 57398 0 60544 nan
7139 1994600 741740 174570 54290 0 57937 nan
7141 1994200 742185 172624 51336 0 54977 nan
7143 1993800 742630 171276 49545 0 52269 nan
7145 1993400 743075 172806 46625 0 50134 nan
7147 1993000 743520 175395 44410 0 48226 nan
7149 1992600 743966 178013 42739 0 46754 nan
7151 1992200 744412 183784 42120 0 45521 nan
7157 1991000 745751 193679 42828 0 46365 nan
7162 1990000 746869 193103 45697 0 48980 nan
7167 1989000 747988 185858 48656 0 52029 nan
7172 1988000 749109 179789 49780 0 53223 nan
7177 1987000 750231 176940 48799 0 52518 nan
7182 1986000 751355 177633 47093 0 50658 nan
7187 1985000 752480 183576 45313 0 48836 nan
7192 1984000 753606 189895 43608 0 47503 nan
7197 1983000 754735 193847 43252 0 65535 nan
7202 1982000 755864 194505 43280 0 65535 nan
7207 1981000 756995 191630 44565 0 65535 nan
7212 1980000 758128 187334 45653 0 65535 nan
7217 1979000 759262 182454 46950 0 65535 nan
7222 1978000 760398 179973 47351 0 65535 nan
7227 1977000 761535 180585 47874 0 65535 nan
7232 1976000 762673 183154 47623 0 65535 nan
7237 1975000 763814 186603 47176 0 65535 nan
7242 1974000 764955 190911 45866 0 65535 nan
7247 1973000 766098 194868 45285 0 65535 nan
7252 1972000 767243 196326 44395 0 65535 nan
7257 1971000 768389 195457 43743 0 47704 nan
7262 1970000 769537 193982 43890 0 47469 nan
7267 1969000 770686 191226 43930 0 47659 nan
7272 1968000 771837 188111 44226 0 48187 nan
7277 1967000 772989 185981 44938 0 48893 nan
