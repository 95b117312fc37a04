# Sample.name: p
# Sample.spot: A
# Scan.start_time: 2027-01-09T08:00:00
# Scan.points: 60
# Column.1: energy eV
# Column.2: i0
# Column.3: itrans
# Column.4: irefer
# Column.5: ifluor
7042 2014000 720451 482933 8102
7052 2012000 722621 484387 7986
7062 2010000 724796 485845 8032
7072 2008000 726977 487307 8164
7082 2006000 729163 488773 7868
7093 2003800 731576 490390 8072
7095 2003400 732015 490684 8132
7097 2003000 732455 490979 7979
7099 2002600 732894 491274 7976
7101 2002200 733334 491568 7872
7103 2001800 733775 491861 8025
7105 2001400 734215 492132 7998
7107 2001000 734656 492120 8087
7109 2000600 735097 488257 8028
7111 2000200 735538 443928 8146
7113 1999800 735980 331325 9580
7115 1999400 736421 299392 9657
7117 1999000 736863 290100 8446
7119 1998600 737305 269637 9754
7121 1998200 737748 232064 15338
7123 1997800 738190 197988 30482
7125 1997400 738633 179215 47127
7127 1997000 739076 167908 56958
7129 1996600 739520 160140 62542
7131 1996200 739963 157182 64429
7133 1995800 740407 160141 63885
7135 1995400 740851 167476 61862
7137 1995000 741295 174193 58871
7139 1994600 741740 174631 55823
7141 1994200 742185 172857 52895
7143 1993800 742630 171968 50537
7145 1993400 743075 172729 48099
7147 1993000 743520 175176 46166
7149 1992600 743966 178896 44581
7151 1992200 744412 183248 43554
7157 1991000 745751 193537 44376
7162 1990000 746869 193360 47590
7167 1989000 747988 186709 50253
7172 1988000 749109 179448 51323
7177 1987000 750231 176083 50675
7182 10 751355 177868 48761
7187 10 752480 183384 47031
7192 10 753606 189748 45447
7197 10 754735 194025 44654
7202 10 755864 194592 45388
7207 10 756995 191741 46311
7212 10 758128 187173 47417
7217 10 759262 182925 48737
7222 10 760398 180515 49534
7227 10 761535 180597 49828
7232 10 762673 182988 49456
7237 10 763814 186877 48628
7242 10 764955 191093 47654
7247 10 766098 194463 46919
7252 10 767243 196145 46000
7257 10 768389 195867 45737
7262 10 769537 193945 45246
7267 10 770686 191100 45975
7272 10 771837 188191 46010
7277 10 772989 185969 46707
