# Sample.name: p
# Sample.spot: A
# Scan.start_time: 2027-01-09T08:00:00
# Scan.points: 60
# Column.1: mono eV
# Column.2: I0
# Column.3: It
# Column.4: Iref
# Column.5: roi1
# Column.6: roi2
# Column.7: roi3
# Column.8: roi4
# Column.9: roi8
# Column.10: roi9
# Column.11: roi10
# Column.12: icr1
# Column.13: icr2
# Column.14: icr3
# Column.15: icr4
# Column.16: icr8
# Column.17: icr9
# Column.18: icr10
# Column.19: ocr1
# Column.20: ocr2
# Column.21: ocr3
# Column.22: ocr4
# Column.23: ocr8
# Column.24: ocr9
# Column.25: ocr10
7042 2014000 720451 484073 9229 4232 13537 7112 1971 3982 6408 57728 69632 57792 66880 67712 61952 63488 57728 69632 57792 66880 67712 61952 63488
7052 2012000 722621 485501 9546 4471 13015 7109 2041 3740 6609 64960 64256 65408 67904 64128 59328 67264 64960 64256 65408 67904 64128 59328 67264
7062 2010000 724796 485195 9504 4156 13332 6930 2219 4124 6922 60800 68864 65344 66688 68736 59712 60928 60800 68864 65344 66688 68736 59712 60928
7072 2008000 726977 489548 9455 4482 13537 6849 2063 3891 6714 59520 64960 58176 66560 62656 62848 62208 59520 64960 58176 66560 62656 62848 62208
7082 2006000 729163 488913 9457 4581 13630 6859 2177 4187 6682 65152 66048 60096 66624 58688 61888 70272 65152 66048 60096 66624 58688 61888 70272
7093 2003800 731576 492608 9094 4195 13877 6844 2236 4142 6731 63232 59904 69376 61440 69568 65728 63424 63232 59904 69376 61440 69568 65728 63424
7095 2003400 732015 489605 9130 4163 13897 6919 2260 4027 6478 61696 63488 67520 66048 70272 58624 69248 61696 63488 67520 66048 70272 58624 69248
7097 2003000 732455 490780 9444 4221 13678 7189 2170 3960 6516 70272 65408 65344 59776 61504 66432 64320 70272 65408 65344 59776 61504 66432 64320
7099 2002600 732894 489943 9266 4221 13194 7033 2202 4125 6586 70336 68544 69760 65024 58304 58048 62080 70336 68544 69760 65024 58304 58048 62080
7101 2002200 733334 492064 9527 4279 13653 6616 2229 3862 7014 63616 69504 59520 69632 68160 59584 69312 63616 69504 59520 69632 68160 59584 69312
7103 2001800 733775 491470 9509 4070 13853 6846 2084 4206 6708 59072 67072 62208 57856 62016 63424 59008 59072 67072 62208 57856 62016 63424 59008
7105 2001400 734215 492413 9452 4309 13743 6962 2106 4144 6746 60992 66048 66304 68288 57664 64704 68544 60992 66048 66304 68288 57664 64704 68544
7107 2001000 734656 492847 9370 4149 13646 6790 2106 4413 6826 59968 67776 69568 58176 68736 67584 63296 59968 67776 69568 58176 68736 67584 63296
7109 2000600 735097 488115 9678 4098 13407 7076 2216 3757 6680 63168 66624 66240 59072 64320 57856 68864 63168 66624 66240 59072 64320 57856 68864
7111 2000200 735538 445045 9517 4286 14088 7082 2239 4218 6871 59072 69376 68736 65024 66048 63488 67520 59072 69376 68736 65024 66048 63488 67520
7113 1999800 735980 331560 11347 5307 16368 8351 3021 6151 7836 62656 58048 69760 61504 66816 61815 67584 62656 58048 69760 61504 66816 60864 67584
7115 1999400 736421 298975 11109 5586 16482 8283 3014 6009 8054 58880 67776 57600 63830 58752 68185 59072 58880 67776 57600 62848 58752 67136 59072
7117 1999000 736863 290066 9805 4697 14336 7425 2449 4664 7033 67840 68224 61696 59328 61440 67712 59520 67840 68224 61696 59328 61440 67712 59520
7119 1998600 737305 269858 11421 5697 16250 8528 3169 6295 8331 65472 60544 59328 70525 65280 60060 66496 65472 60544 59328 69440 65280 59136 66496
7121 1998200 737748 231050 16949 10074 25284 13707 5821 12289 13439 61165 70026 69875 66866 59345 64856 66528 60224 67904 68800 63872 58432 61952 64512
7123 1997800 738190 197965 30950 20745 46708 26117 12972 27104 24576 69498 65076 74732 72648 67782 78913 69930 67392 61248 70336 64576 65728 69184 63936
7125 1997400 738633 179426 46376 31191 68828 38243 20390 41340 36247 69412 67824 71639 82698 68068 73944 73704 66304 60288 64576 68736 64064 59904 63744
7127 1997000 739076 167854 55202 37636 80702 44294 24836 48289 42385 74052 72594 77453 74601 69276 83747 73381 69696 62784 67904 58944 64256 64576 60992
7129 1996600 739520 160307 59513 40892 87406 47273 27392 52003 46030 72588 70950 78884 88810 69966 79980 83694 67328 60544 68224 68480 64896 59520 68672
7131 1996200 739963 157303 61189 41997 89682 48831 28268 53469 46559 73554 75450 73852 89557 62721 82388 73233 68224 64384 63872 69056 58176 61312 59328
7133 1995800 740407 160253 60789 41734 89394 48484 28022 53144 46132 69483 76425 75554 87897 65481 87548 85004 64448 65216 65344 67776 60736 65152 68864
7135 1995400 740851 166799 59142 40290 86313 46855 27137 51802 45499 73347 68850 70300 80842 69207 77520 77610 68032 58752 60800 62336 64192 58368 63680
7137 1995000 741295 174185 57224 38951 83846 45450 25769 49658 43556 61744 77774 71175 80770 65412 92064 74151 58112 67264 62400 63040 60672 70144 61632
7139 1994600 741740 174570 53988 37199 79906 43641 24564 47365 41935 64804 72635 70344 80838 66640 84743 74328 60992 63680 62528 63872 62720 65344 62592
7141 1994200 742185 172624 51224 35382 76448 41854 23294 45329 39728 63444 65700 64800 79680 63036 84050 73568 59712 57600 57600 63744 59328 65600 61952
7143 1993800 742630 171276 49189 33750 72727 40793 22310 43534 38404 63444 72288 70056 84135 63988 81567 70650 59712 64256 62272 68160 60224 64448 60288
7145 1993400 743075 172806 46780 32477 70245 39691 21142 41857 37044 72148 66888 75615 76050 71604 86000 68006 67904 59456 68160 62400 67392 68800 58816
7147 1993000 743520 175395 45684 31179 67642 38229 20181 40855 35365 63181 64539 66456 77376 72012 71732 70818 60352 58176 59904 63488 67776 58112 61248
7149 1992600 743966 178013 43989 29979 65750 37716 19693 39587 34615 67737 73840 65940 79464 60568 81666 77891 64704 66560 60288 66048 57856 67008 68288
7151 1992200 744412 183784 43163 29401 64611 38062 19130 38556 34192 67469 73769 71890 73535 67536 77220 77599 64448 66496 65728 61120 64512 63360 68032
7157 1991000 745751 193679 44014 29975 65209 39973 19615 39575 34272 65325 73201 69864 86031 70082 78000 76886 62400 65984 62976 69696 66944 64000 66496
7162 1990000 746869 193103 47059 31631 69269 44321 20727 41125 36523 70886 71280 73698 73629 63444 76080 74592 67712 63360 66432 58176 59712 60864 64512
7167 1989000 747988 185858 48985 33763 72372 48375 21915 43324 38021 64124 67176 65664 76272 73780 79137 76725 60352 59712 58368 58112 69440 62528 65472
7172 1988000 749109 179789 49944 34242 74184 51508 22665 44234 38746 69632 76608 66312 88150 73168 88452 73275 65536 68096 58944 65600 68864 69888 62528
7177 1987000 750231 176940 49152 34052 73196 53011 22250 43698 38461 73168 74664 65952 89001 68952 77841 75525 68864 66368 58624 65472 64896 61504 64448
7182 1986000 751355 177633 47488 32634 71585 53116 21644 42410 37113 66232 75744 76964 86774 70788 85520 73800 62336 67328 69376 64576 66624 68416 62976
7187 1985000 752480 183576 46147 31294 68705 51216 20290 41407 36260 68340 71784 71639 86700 63172 72285 70078 65280 63808 64576 65280 59456 58560 60608
7192 1984000 753606 189895 44860 30361 67472 48647 19854 39667 34897 66732 66314 76609 83747 74732 73944 72150 63744 59776 69056 64576 70336 59904 62400
7197 1983000 754735 193847 44473 30116 65795 45564 19912 39159 34576 69412 74905 72704 80524 73499 73944 77256 66304 67520 65536 62848 70208 59904 66816
7202 1982000 755864 194505 45013 30681 66908 42947 19740 39738 34702 68809 75899 67876 75120 63444 71811 74814 65728 68416 61184 60096 59712 58176 64704
7207 1981000 756995 191630 45764 30930 68154 41283 20323 40520 35617 66062 64800 75047 84293 63444 72996 70152 63104 57600 67648 68288 59712 59136 60672
7212 1980000 758128 187334 47147 31663 69580 40191 20788 41459 36663 69077 76104 76822 78842 73304 86640 79624 65984 67648 69248 63872 68992 69312 68864
7217 1979000 759262 182454 47650 32631 71189 39831 21411 42618 37154 70720 74736 66314 80580 62628 77760 73800 66560 66432 59776 65280 58944 62208 62976
7222 1978000 760398 179973 48313 33197 72096 39678 21856 42841 37687 74664 75168 72864 76709 72760 88533 76800 70272 66816 64768 62144 68480 69952 65536
7227 1977000 761535 180585 48330 33369 72065 39537 21723 42916 37822 67388 71712 67536 74339 65416 79542 70125 63424 63744 60032 60224 61568 62848 59840
7232 1976000 762673 183154 48084 32745 72738 39567 21761 43059 37791 74392 73872 66811 70824 65484 82880 73575 70016 65664 60224 58112 61632 66304 62784
7237 1975000 763814 186603 47307 32654 71829 38744 21542 42591 36843 66504 70128 65107 79794 62016 84720 71100 62592 62336 58688 65472 58368 67776 60672
7242 1974000 764955 190911 46525 31700 70372 38271 21004 41795 36522 66028 71856 65817 85176 67660 86080 71850 62144 63872 59328 69888 63680 68864 61312
7247 1973000 766098 194868 46699 31248 69094 37838 20499 40905 36070 68608 67680 75899 76538 62900 72160 79772 65536 60160 68416 63616 59200 57728 68992
7252 1972000 767243 196326 45788 30624 68039 37273 20403 40826 35480 72561 70344 64894 69685 67796 83582 68450 69312 62528 58496 57920 63808 67712 59200
7257 1971000 768389 195457 45824 30742 67527 36948 20138 40350 35148 65325 72917 74266 82544 74256 74813 66600 62400 65728 66944 68608 69888 60608 57600
7262 1970000 769537 193982 45419 30690 66966 36546 20030 40115 35220 63315 69438 75189 72303 66164 84767 68302 60480 62592 67776 60096 62272 68672 59072
7267 1969000 770686 191226 45429 30406 67407 37001 20121 40252 35405 70216 73800 66314 71610 72556 71574 72890 67072 65600 59776 59520 68288 57984 63040
7272 1968000 771837 188111 45978 30731 68303 37300 20365 40555 35766 73566 65232 76325 78232 61676 81212 68524 70272 57984 68800 65024 58048 65792 59264
7277 1967000 772989 185981 46288 31042 69046 37624 20588 41135 36250 64588 67032 74763 82544 68884 80659 77478 61696 59584 67392 68608 64832 65344 67008
