# Sample.name: p
# Sample.spot: A
# Scan.start_time: 2027-01-09T08:05:00
# Scan.points: 60
# Column.1: mono eV
# Column.2: I0
# Column.3: It
# Column.4: Iref
# Column.5: roi1
# Column.6: roi2
# Column.7: roi3
# Column.8: roi4
# Column.9: roi8
# Column.10: roi9
# Column.11: roi10
# Column.12: icr1
# Column.13: icr2
# Column.14: icr3
# Column.15: icr4
# Column.16: icr8
# Column.17: icr9
# Column.18: icr10
# Column.19: ocr1
# Column.20: ocr2
# Column.21: ocr3
# Column.22: ocr4
# Column.23: ocr8
# Column.24: ocr9
# Column.25: ocr10
7042 2014000 720451 484073 9430 3833 14006 5179 4289 11060 9925 67072 58816 67328 60544 65856 58304 58624 67072 58816 67328 60544 65856 58304 58624
7052 2012000 722621 485501 9168 3586 13288 5087 4462 10775 9811 67840 58752 59840 58240 62912 60736 64768 67840 58752 59840 58240 62912 60736 64768
7062 2010000 724796 485195 9755 3782 12983 5283 4318 11386 9807 63552 64256 63360 65856 57792 60224 63552 63552 64256 63360 65856 57792 60224 63552
7072 2008000 726977 489548 9305 3758 13223 4900 4229 10716 9845 59264 60032 66752 64256 60160 63552 64448 59264 60032 66752 64256 60160 63552 64448
7082 2006000 729163 488913 9594 3793 13601 5113 4226 10985 9639 62848 65664 68928 61248 66368 64640 60416 62848 65664 68928 61248 66368 64640 60416
7093 2003800 731576 492608 9466 3801 13546 5062 4267 10976 9658 63680 62784 67584 64448 65472 63488 57728 63680 62784 67584 64448 65472 63488 57728
7095 2003400 732015 489605 9722 3720 12820 5161 4340 11310 9550 69760 61440 58240 62336 58304 60544 58240 69760 61440 58240 62336 58304 60544 58240
7097 2003000 732455 490780 9865 3735 13348 4988 4167 10957 9847 70080 58816 57984 68224 61312 57664 66880 70080 58816 57984 68224 61312 57664 66880
7099 2002600 732894 489943 9709 4039 13212 5099 4227 10918 9953 66496 58048 69376 63488 59520 59264 58368 66496 58048 69376 63488 59520 59264 58368
7101 2002200 733334 492064 9652 3628 13244 5067 4295 11127 9915 65216 57792 66240 58816 69632 69760 58688 65216 57792 66240 58816 69632 69760 58688
7103 2001800 733775 491470 9516 3826 13032 4870 4377 11454 9865 67328 61952 61184 70144 65856 62912 62336 67328 61952 61184 70144 65856 62912 62336
7105 2001400 734215 492413 9631 3896 13066 4955 4519 11223 9699 63680 59712 66368 61568 61440 69440 62208 63680 59712 66368 61568 61440 69440 62208
7107 2001000 734656 492847 9585 3773 13402 5085 4270 11285 9657 63808 70272 58624 58944 59264 60032 64640 63808 70272 58624 58944 59264 60032 64640
7109 2000600 735097 488115 9588 3646 13237 5064 4239 11183 9793 63168 61056 69376 68288 63872 63616 65024 63168 61056 69376 68288 63872 63616 65024
7111 2000200 735538 445045 9699 3906 13318 5189 4199 11360 9737 70016 69056 58688 64704 68160 67456 66240 70016 69056 58688 64704 68160 67456 66240
7113 1999800 735980 331560 10991 5174 15716 6410 5106 13147 11397 70460 66688 69312 60385 63050 63616 68928 69376 66688 69312 59456 62080 63616 68928
7115 1999400 736421 298975 11063 5146 15544 6452 5102 13226 11419 66430 68096 66432 65585 62400 66944 64064 65408 68096 66432 64576 61440 66944 64064
7117 1999000 736863 290066 9981 4137 14008 5542 4489 11517 10114 63360 64128 69376 58240 67072 64960 65216 63360 64128 69376 58240 67072 64960 65216
7119 1998600 737305 269858 11179 5089 16394 6625 5271 13477 11118 64155 65408 68736 60710 64675 66368 60480 63168 65408 68736 59776 63680 66368 60480
7121 1998200 737748 231050 16226 9700 24303 11859 7763 19813 16042 66799 67600 62985 67796 67737 65325 64545 63808 66560 62016 63808 64704 64320 63552
7123 1997800 738190 197965 28248 20142 46476 23264 13549 35975 28021 77672 65348 65688 71175 67452 68816 72012 68096 61504 61824 60736 59136 64768 67776
7125 1997400 738633 179426 39165 30997 68548 33860 19052 53326 41077 86240 75240 72136 81589 79600 63280 64540 68992 66880 65024 62912 63680 57856 59008
7127 1997000 739076 167854 44718 37230 80424 39401 21902 62371 48117 77952 66822 79862 80784 85092 74232 71568 59392 57792 70016 58752 64832 65984 63616
7129 1996600 739520 160307 47763 40532 87041 42225 23235 67491 51812 83850 81525 72668 84150 93525 67014 72051 62400 69568 62848 59840 68800 58752 63168
7131 1996200 739963 157303 48392 41719 89110 43104 23923 69334 53381 79692 80250 75406 96824 90045 67233 72927 58624 68480 65216 68096 66240 58944 63936
7133 1995800 740407 160253 48339 41420 88695 42961 23596 68479 52517 89784 81000 73778 92729 78300 78110 73146 66048 69120 63808 65216 57600 68480 64128
7135 1995400 740851 166799 47220 40053 86123 41790 23280 66539 51349 82560 71550 71558 94140 77658 67160 68109 61440 61056 61888 66944 57792 58880 59712
7137 1995000 741295 174185 45595 38474 83063 40254 22410 64176 49010 82365 74518 71540 94518 80580 78192 67464 62016 64448 62720 67968 60672 69504 59968
7139 1994600 741740 174570 44217 36813 78670 38634 21467 60907 46836 80427 70080 67306 94830 85428 71208 73224 62016 61440 59008 69760 65088 63296 65088
7141 1994200 742185 172624 42588 35035 75636 37125 20629 58928 45050 75768 71394 67536 91160 83996 77816 70361 59136 62592 60032 67840 64768 70144 63424
7143 1993800 742630 171276 41051 33685 72059 36092 19987 56151 43209 76626 65448 72576 91896 79868 76183 71355 60544 58176 64512 70016 62336 68672 64320
7145 1993400 743075 172806 39781 31944 69829 34868 19211 54218 41997 83040 77544 71852 89723 83673 76930 63140 66432 68928 64768 69184 66112 70336 57728
7147 1993000 743520 175395 38337 30797 66567 33508 18775 52284 40359 76960 64255 67024 77982 86240 64470 67550 61568 57920 60416 60864 68992 58944 61760
7149 1992600 743966 178013 37217 29830 64336 32310 18336 50585 38908 72917 73982 67450 83394 86584 76650 66430 59072 66688 60800 65088 70144 70080 60736
7151 1992200 744412 183784 36612 29052 63391 31946 17854 49172 38095 72759 75757 76325 75006 83582 74340 73990 58944 68288 68800 59264 67712 67968 67648
7157 1991000 745751 193679 37352 29784 64556 32468 18183 50005 38772 71179 66101 72988 82053 83503 64470 72240 57664 59584 65792 64832 67648 58944 66048
7162 1990000 746869 193103 39290 31474 68361 34286 19085 53795 41271 72320 74520 64184 78186 84640 71400 63630 57856 66240 57856 60288 67712 65280 58176
7167 1989000 747988 185858 40867 33260 71638 36010 19704 55838 43162 73305 69840 67464 89376 78064 67805 67379 57920 62080 59968 68096 60928 61120 60736
7172 1988000 749109 179789 41305 34039 72842 36845 20347 56906 44447 81836 71928 74016 89930 84296 68941 68302 63872 63936 65792 67712 65792 62144 61568
7177 1987000 750231 176940 40938 33375 72279 36974 19978 56332 44378 84624 71712 74664 86530 77982 75047 76396 66048 63744 66368 65152 60864 67648 68864
7182 1986000 751355 177633 40197 32345 69761 36850 19597 54315 44275 76869 77328 69192 91630 77031 76112 72988 60736 68736 61504 68992 60864 68608 65792
7187 1985000 752480 183576 38966 0 67640 36849 18924 52988 45019 81040 0 75899 87978 74000 72240 64326 64832 0 68416 65472 59200 66048 57984
7192 1984000 753606 189895 38271 0 65701 38350 18226 51373 46474 76709 0 68444 83868 75520 64610 70416 62144 0 61696 61696 60416 59072 62592
7197 1983000 754735 193847 37695 0 65014 40409 18338 50925 49445 83187 0 69580 94340 75524 73570 66600 67392 0 62720 67840 61184 67264 59200
7202 1982000 755864 194505 38192 0 65277 42920 18278 51086 52744 81370 0 68586 98644 73120 68180 68693 65920 0 61824 69376 58496 62336 60224
7207 1981000 756995 191630 38318 0 66903 45132 18718 52752 55754 72400 0 71568 96906 78080 70350 66822 57920 0 64512 66688 62464 64320 57792
7212 1980000 758128 187334 39539 0 68360 46016 19038 53940 57749 87920 0 68657 93670 81000 70560 71706 70336 0 61888 63104 64000 64512 62016
7217 1979000 759262 182454 39905 0 69725 45923 19567 54414 57549 83268 0 73728 99465 76302 65462 75554 65792 0 65536 67008 60288 59008 65344
7222 1978000 760398 179973 40315 0 70198 44790 19753 55499 55365 86589 0 66888 95325 80838 70361 70818 68416 0 59456 65600 63872 63424 61248
7227 1977000 761535 180585 40715 0 70481 42724 19561 55373 52680 86265 0 77472 94003 88232 76254 71832 68160 0 68864 66112 68864 68736 62976
7232 1976000 762673 183154 40291 0 70291 40293 19723 55197 49478 77355 0 66672 87665 82215 72917 73152 61120 0 59264 63040 64960 65728 65024
7237 1975000 763814 186603 39755 0 69055 37749 19464 54422 46380 73386 0 76392 79518 75897 69793 64184 57984 0 67904 58496 59968 62912 57856
7242 1974000 764955 190911 39472 0 68835 36011 19064 53796 43603 80800 0 67095 85595 82296 76609 67379 64640 0 60480 64448 65024 69056 60736
7247 1973000 766098 194868 39030 0 67971 34399 18959 53241 41476 79680 0 64752 81900 82720 63980 65817 63744 0 58368 62400 66176 58496 59328
7252 1972000 767243 196326 38581 0 66566 33321 18665 52041 40831 75360 0 67024 77356 85920 68530 67410 60288 0 60416 59648 68736 62656 61632
7257 1971000 768389 195457 38012 0 65563 33101 18373 51644 39987 78880 0 75402 80842 77440 67690 64120 63104 0 67968 62336 61952 61888 58624
7262 1970000 769537 193982 38021 0 65440 32975 18425 51359 39596 80640 0 65675 89052 80640 72380 76230 64512 0 59200 69504 64512 66176 69696
7267 1969000 770686 191226 38213 0 66208 33004 18356 52002 39665 73520 0 71284 74456 80480 69160 73430 58816 0 64256 58112 64384 63232 67136
7272 1968000 771837 188111 38465 0 66755 33368 18709 52302 40370 80560 0 69509 81257 83440 72100 69020 64448 0 62656 62656 66752 65920 63104
7277 1967000 772989 185981 38830 0 66891 33504 18752 52998 40490 75840 0 65036 83498 86560 73150 67550 60672 0 58624 64384 69248 66880 61760
