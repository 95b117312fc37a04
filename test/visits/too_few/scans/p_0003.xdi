# Sample.name: p
# Sample.spot: A
# Scan.start_time: 2027-01-09T08:10:00
# Scan.points: 60
# Column.1: mono eV
# Column.2: I0
# Column.3: It
# Column.4: Iref
# Column.5: roi1
# Column.6: roi2
# Column.7: roi3
# Column.8: roi4
7042 2014000 720451 484073 11745 0 11744 nan
7052 2012000 722621 485501 11430 0 12206 nan
7062 2010000 724796 485195 11139 0 12099 nan
7072 2008000 726977 489548 11209 0 12035 nan
7082 2006000 729163 488913 11488 0 12004 nan
7093 2003800 731576 492608 11106 0 11710 nan
7095 2003400 732015 489605 11094 0 11672 nan
7097 2003000 732455 490780 11452 0 11872 nan
7099 2002600 732894 489943 11400 0 11913 nan
7101 2002200 733334 492064 11290 0 12089 nan
7103 2001800 733775 491470 11396 0 11862 nan
7105 2001400 734215 492413 11533 0 11766 nan
7107 2001000 734656 492847 11008 0 11854 nan
7109 2000600 735097 488115 11318 0 12181 nan
7111 2000200 735538 445045 11471 0 11718 nan
7113 1999800 735980 331560 12543 0 13356 nan
7115 1999400 736421 298975 12748 0 13542 nan
7117 1999000 736863 290066 11928 0 12266 nan
7119 1998600 737305 269858 13105 0 13660 nan
7121 1998200 737748 231050 18845 0 18989 nan
7123 1997800 738190 197965 33952 0 34224 nan
7125 1997400 738633 179426 50390 0 50760 nan
7127 1997000 739076 167854 60239 0 60993 nan
7129 1996600 739520 160307 65899 0 66838 nan
7131 1996200 739963 157303 67627 0 68481 nan
7133 1995800 740407 160253 67130 0 67601 nan
7135 1995400 740851 166799 64887 0 65857 nan
7137 1995000 741295 174185 62099 0 62690 nan
7139 1994600 741740 174570 58906 0 59555 nan
7141 1994200 742185 172624 56310 0 56884 nan
7143 1993800 742630 171276 53875 0 54474 nan
7145 1993400 743075 172806 51436 0 51799 nan
7147 1993000 743520 175395 49341 0 50218 nan
7149 1992600 743966 178013 47723 0 48825 nan
7151 1992200 744412 183784 46744 0 47398 nan
7157 1991000 745751 193679 47813 0 48184 nan
7162 1990000 746869 193103 50610 0 51226 nan
7167 1989000 747988 185858 53127 0 53890 nan
7172 1988000 749109 179789 54420 0 55355 nan
7177 1987000 750231 176940 53794 0 54350 nan
7182 1986000 751355 177633 51950 0 52299 nan
7187 1985000 752480 183576 49854 0 50660 nan
7192 1984000 753606 189895 48626 0 48978 nan
7197 1983000 754735 193847 47862 0 65535 nan
7202 1982000 755864 194505 48433 0 65535 nan
7207 1981000 756995 191630 49316 0 65535 nan
7212 1980000 758128 187334 50509 0 65535 nan
7217 1979000 759262 182454 51925 0 65535 nan
7222 1978000 760398 179973 52680 0 65535 nan
7227 1977000 761535 180585 52961 0 65535 nan
7232 1976000 762673 183154 52442 0 65535 nan
7237 1975000 763814 186603 51774 0 65535 nan
7242 1974000 764955 190911 51116 0 65535 nan
7247 1973000 766098 194868 49817 0 65535 nan
7252 1972000 767243 196326 49346 0 65535 nan
7257 1971000 768389 195457 48771 0 49368 nan
7262 1970000 769537 193982 48476 0 49160 nan
7267 1969000 770686 191226 48937 0 49177 nan
7272 1968000 771837 188111 49001 0 49795 nan
7277 1967000 772989 185981 49623 0 50309 nan
