# Sample.name: p
# Sample.spot: A
# Scan.start_time: 2027-01-09T08:00:00
# Scan.points: 60
# Column.1: mono eV
# Column.2: I0
# Column.3: It
# Column.4: Iref
# Column.5: roi1
# Column.6: roi2
# Column.7: roi3
7042 2014000 720451 482841 3167 11183 7181
7052 2012000 722621 483178 3110 11098 7632
7062 2010000 724796 486751 3152 11001 7384
7072 2008000 726977 486341 2821 11069 7589
7082 2006000 729163 489026 2967 10807 7323
7093 2003800 731576 490647 3083 11087 7311
7095 2003400 732015 488824 2860 11090 7314
7097 2003000 732455 490825 3291 11178 7271
7099 2002600 732894 491316 3304 10937 7285
7101 2002200 733334 490851 2971 10988 7298
7103 2001800 733775 490754 3274 11396 7752
7105 2001400 734215 492162 3304 11237 7469
7107 2001000 734656 491542 3133 11224 7342
7109 2000600 735097 489209 2916 11110 7563
7111 2000200 735538 444254 3628 10910 7263
7113 1999800 735980 331615 4792 12643 8925
7115 1999400 736421 300190 4760 12666 8814
7117 1999000 736863 290976 3552 11213 7653
7119 1998600 737305 270515 4882 13013 8850
7121 1998200 737748 232175 10676 18502 14992
7123 1997800 738190 198056 25408 33885 29558
7125 1997400 738633 179330 42043 49662 46243
7127 1997000 739076 167885 52049 60179 56435
7129 1996600 739520 160568 58082 65761 61738
7131 1996200 739963 157207 59507 67456 63779
7133 1995800 740407 160065 58992 67026 63198
7135 1995400 740851 167225 57110 64738 61264
7137 1995000 741295 174488 54110 61823 58063
7139 1994600 741740 174771 50914 58852 54804
7141 1994200 742185 173555 48186 55567 52243
7143 1993800 742630 172141 45580 53428 49794
7145 1993400 743075 173489 43006 51304 47421
7147 1993000 743520 175674 41324 48999 45492
7149 1992600 743966 178502 39570 47258 43897
7151 1992200 744412 184057 38707 46845 42842
7157 1991000 745751 193228 39583 47514 43580
7162 1990000 746869 193234 42224 50380 46439
7167 1989000 747988 186825 45327 53093 49168
7172 1988000 749109 179283 46390 54284 50156
7177 1987000 750231 175898 45570 53516 49652
7182 1986000 751355 177497 43959 51912 48142
7187 1985000 752480 183469 42432 49948 45798
7192 1984000 753606 189973 40420 48450 44154
7197 1983000 754735 194260 39725 47794 43811
7202 1982000 755864 194977 40060 48002 44521
7207 1981000 756995 191758 41132 49121 45318
7212 1980000 758128 187467 42629 50594 46564
7217 1979000 759262 182534 43753 51782 47766
7222 1978000 760398 181192 45066 52591 48233
7227 1977000 761535 180992 45033 52655 48478
7232 1976000 762673 183338 44542 52385 48235
7237 1975000 763814 187660 43734 51619 47991
7242 1974000 764955 190368 42830 50589 46740
7247 1973000 766098 195402 41898 49842 45862
7252 1972000 767243 196256 41129 49074 45198
7257 1971000 768389 196073 40883 48760 44565
7262 1970000 769537 193304 40732 48447 44567
7267 1969000 770686 191861 40927 48654 44267
7272 1968000 771837 187788 41270 49165 44851
7277 1967000 772989 186241 41934 49383 45500
