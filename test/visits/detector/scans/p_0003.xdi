# Sample.name: p
# Sample.spot: A
# Scan.start_time: 2027-01-09T08:10:00
# Scan.points: 60
# Column.1: mono eV
# Column.2: I0
# Column.3: It
# Column.4: Iref
# Column.5: roi1
# Column.6: roi2
# Column.7: roi3
# Column.8: roi4
# Column.9: roi8
# Column.10: roi9
# Column.11: roi10
# Column.12: icr1
# Column.13: icr2
# Column.14: icr3
# Column.15: icr4
# Column.16: icr8
# Column.17: icr9
# Column.18: icr10
# Column.19: ocr1
# Column.20: ocr2
# Column.21: ocr3
# Column.22: ocr4
# Column.23: ocr8
# Column.24: ocr9
# Column.25: ocr10
7042 2014000 720451 484073 6111 0 11649 0 4053 5210 5605 65600 0 59264 0 65728 60800 67008 65600 0 59264 0 65728 60800 67008
7052 2012000 722621 485501 6240 0 11323 0 3721 5023 5416 57728 0 59200 0 64448 58368 62848 57728 0 59200 0 64448 58368 62848
7062 2010000 724796 485195 6047 0 10753 0 4016 5172 5547 61376 0 66432 0 62848 61760 67456 61376 0 66432 0 62848 61760 67456
7072 2008000 726977 489548 5864 0 11262 0 3935 4776 5411 58496 0 61184 0 70016 65664 59584 58496 0 61184 0 70016 65664 59584
7082 2006000 729163 488913 6026 0 10785 0 3876 4949 5855 66688 0 58304 0 66176 66752 65088 66688 0 58304 0 66176 66752 65088
7093 2003800 731576 492608 5820 0 11539 0 3859 5033 5582 61120 0 64640 0 69824 58816 69120 61120 0 64640 0 69824 58816 69120
7095 2003400 732015 489605 5925 0 11174 0 3874 4956 5239 62208 0 57600 0 67008 67072 66624 62208 0 57600 0 67008 67072 66624
7097 2003000 732455 490780 6224 0 10784 0 3872 4882 5587 65536 0 59456 0 69184 66176 58880 65536 0 59456 0 69184 66176 58880
7099 2002600 732894 489943 6208 0 10891 0 3942 5419 5474 65088 0 69312 0 69568 58624 68480 65088 0 69312 0 69568 58624 68480
7101 2002200 733334 492064 6119 0 11692 0 3938 5139 5500 59968 0 64000 0 58688 68032 67136 59968 0 64000 0 58688 68032 67136
7103 2001800 733775 491470 6141 0 10876 0 3886 5205 5224 61632 0 57664 0 67328 59136 64576 61632 0 57664 0 67328 59136 64576
7105 2001400 734215 492413 6142 0 10435 0 3945 5060 5591 62784 0 62720 0 69824 59456 61760 62784 0 62720 0 69824 59456 61760
7107 2001000 734656 492847 5829 0 10789 0 3913 4633 5604 65536 0 69376 0 59392 57728 58752 65536 0 69376 0 59392 57728 58752
7109 2000600 735097 488115 6400 0 11147 0 3937 5106 5547 57664 0 67840 0 59712 66368 63488 57664 0 67840 0 59712 66368 63488
7111 2000200 735538 445045 6305 0 11410 0 3910 5247 5469 67264 0 66624 0 68544 57984 66688 67264 0 66624 0 68544 57984 66688
7113 1999800 735980 331560 7485 0 13811 0 4649 4879 7113 62848 0 63505 0 65780 69056 62725 62848 0 62528 0 64768 69056 61760
7115 1999400 736421 298975 7624 0 13449 0 4647 5057 7059 61952 0 66112 0 58500 58240 71370 61952 0 66112 0 57600 58240 70272
7117 1999000 736863 290066 6520 0 11778 0 4062 5221 6282 67968 0 57664 0 59200 70080 59648 67968 0 57664 0 59200 70080 59648
7119 1998600 737305 269858 7951 0 13431 0 4602 5141 7005 67136 0 65344 0 68250 62784 59800 67136 0 65344 0 67200 62784 58880
7121 1998200 737748 231050 13503 0 22181 0 7247 5127 12300 64350 0 61050 0 70618 62016 62634 62400 0 59200 0 67456 62016 60736
7123 1997800 738190 197965 26639 0 42509 0 12948 5137 23293 71468 0 67340 0 81525 66816 65178 67264 0 61568 0 69568 66816 58752
7125 1997400 738633 179426 40260 0 62929 0 18304 5545 34359 75528 0 75600 0 82902 65152 70908 67136 0 64512 0 64704 65152 59712
7127 1997000 739076 167854 47856 0 73498 0 20864 4929 40426 77256 0 82992 0 80736 60736 83266 66816 0 68096 0 59392 60736 67456
7129 1996600 739520 160307 52156 0 78734 0 22211 4976 43197 73275 0 82320 0 86220 60480 78246 62528 0 65856 0 61312 60480 61824
7131 1996200 739963 157303 53540 0 80742 0 22661 5124 44029 74850 0 85760 0 90454 67264 79376 63872 0 68608 0 63616 67264 61952
7133 1995800 740407 160253 52997 0 79969 0 22707 4986 44017 80250 0 85760 0 95940 63936 86022 68480 0 68608 0 68224 63936 67968
7135 1995400 740851 166799 51225 0 77520 0 22157 5029 42756 81525 0 79440 0 94874 62016 81000 69568 0 63552 0 68224 62016 64000
7137 1995000 741295 174185 49267 0 74439 0 21314 5030 41310 69190 0 75129 0 82280 67328 81040 59840 0 60864 0 59840 67328 64832
7139 1994600 741740 174570 46718 0 71522 0 20406 5023 39392 68820 0 72540 0 84216 57856 83819 59520 0 59520 0 61952 57856 67904
7141 1994200 742185 172624 45162 0 68783 0 19846 5061 38266 77015 0 81466 0 79390 66496 71838 67520 0 67712 0 59776 66496 58944
7143 1993800 742630 171276 42481 0 66235 0 19147 5051 36729 79351 0 81472 0 76356 60096 77532 69568 0 68608 0 58176 60096 63616
7145 1993400 743075 172806 41063 0 63121 0 18448 4613 35713 75744 0 77444 0 83498 59904 73843 67328 0 65216 0 64384 59904 61376
7147 1993000 743520 175395 39089 0 61071 0 17962 4769 34632 76392 0 73500 0 88150 60416 71516 67904 0 62720 0 68800 60416 60224
7149 1992600 743966 178013 38561 0 59166 0 17596 5320 33969 69438 0 76950 0 82377 63168 77292 62592 0 65664 0 65088 63168 65088
7151 1992200 744412 183784 37682 0 58523 0 17136 4777 33659 67237 0 75776 0 77598 61888 75848 60608 0 65536 0 61312 61888 63872
7157 1991000 745751 193679 38381 0 58972 0 17433 4998 36471 74550 0 76725 0 79623 60864 81235 67200 0 65472 0 62912 60864 67520
7162 1990000 746869 193103 40393 0 62871 0 18254 4833 39974 66528 0 79275 0 89059 68416 73600 59136 0 67648 0 68672 68416 58880
7167 1989000 747988 185858 42441 0 65858 0 18982 5347 44193 78329 0 79648 0 84756 68992 84378 68672 0 67072 0 64576 68992 65856
7172 1988000 749109 179789 43383 0 66562 0 19311 4849 46866 74533 0 76760 0 88145 69440 76944 65344 0 64640 0 66368 69440 58624
7177 1987000 750231 176940 42696 0 66076 0 19288 5309 48425 75409 0 69236 0 91476 60288 91375 66112 0 58304 0 69696 60288 68800
7182 1986000 751355 177633 41869 0 63728 0 18846 4734 48389 65016 0 69388 0 78767 58496 88368 57792 0 58432 0 60736 58496 67328
7187 1985000 752480 183576 40074 0 61725 0 18117 5103 46617 75096 0 80250 0 87822 60288 87565 66752 0 68480 0 68544 60288 67520
7192 1984000 753606 189895 38825 0 59991 0 17672 5538 43795 70488 0 77400 0 76670 66560 85444 62656 0 66048 0 59840 66560 66688
7197 1983000 754735 193847 38383 0 59297 0 17578 5001 41369 71784 0 78825 0 79704 62336 78000 63808 0 67264 0 62976 62336 62400
7202 1982000 755864 194505 38637 0 59785 0 17527 5431 38744 75816 0 80625 0 82410 59456 81133 67392 0 68800 0 64320 59456 65728
7207 1981000 756995 191630 39761 0 61237 0 18114 5083 37232 75960 0 68700 0 75440 64768 80340 67520 0 58624 0 58880 64768 65920
7212 1980000 758128 187334 40726 0 62040 0 18252 5190 36097 73008 0 72732 0 77273 59648 71448 64896 0 61248 0 59584 59648 58624
7217 1979000 759262 182454 41763 0 63338 0 18788 5078 36280 74880 0 77064 0 76277 61760 81928 66560 0 64896 0 58816 61760 68096
7222 1978000 760398 179973 42421 0 65090 0 18794 5087 36028 66672 0 80940 0 86604 58496 81697 59264 0 68160 0 65984 58496 67904
7227 1977000 761535 180585 42092 0 64647 0 18867 4923 35971 77088 0 77900 0 78708 64768 77924 67584 0 65600 0 59968 64768 64768
7232 1976000 762673 183154 41893 0 64024 0 18887 5517 35457 74971 0 76988 0 86268 61312 78540 65728 0 64832 0 65728 61312 65280
7237 1975000 763814 186603 41826 0 63255 0 18564 4961 34946 68112 0 71516 0 84924 68352 71225 60544 0 60224 0 64704 68352 59200
7242 1974000 764955 190911 41037 0 62372 0 18387 5304 34146 69768 0 77444 0 79846 61376 81466 62016 0 65216 0 61568 61376 67712
7247 1973000 766098 194868 40287 0 61599 0 17982 5021 34135 77976 0 73200 0 87399 65152 75620 69312 0 62464 0 67392 65152 63680
7252 1972000 767243 196326 39683 0 60973 0 17852 5166 33530 69768 0 80325 0 77818 69952 81320 62016 0 68544 0 60736 69952 68480
7257 1971000 768389 195457 39331 0 60217 0 17923 5219 33084 66240 0 74400 0 75522 68416 73416 58880 0 63488 0 58944 68416 61824
7262 1970000 769537 193982 39025 0 60172 0 17848 4856 33027 66816 0 81450 0 88068 69184 71212 59392 0 69504 0 68736 69184 59968
7267 1969000 770686 191226 39175 0 59701 0 17741 5413 33243 76248 0 72150 0 80278 68352 82004 67776 0 61568 0 62656 68352 69056
7272 1968000 771837 188111 39657 0 60835 0 17967 5083 33427 69912 0 80025 0 86182 61952 77900 62144 0 68288 0 67264 61952 65600
7277 1967000 772989 185981 40350 0 61505 0 18077 5149 33805 71712 0 74625 0 82917 63168 80788 63744 0 63680 0 63936 63168 68032
