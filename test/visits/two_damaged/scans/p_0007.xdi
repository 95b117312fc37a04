# Sample.name: p
# Sample.spot: A
# Scan.start_time: 2027-01-09T08:30:00
# Scan.points: 60
# Column.1: energy eV
# Column.2: i0
# Column.3: itrans
# Column.4: irefer
# Column.5: ifluor
7042 2014000 720451 482933 8050
7052 2012000 722621 484387 7894
7062 2010000 724796 485845 7640
7072 2008000 726977 487307 8086
7082 2006000 729163 488773 8126
7093 2003800 731576 490390 8372
7095 2003400 732015 490684 8125
7097 2003000 732455 490979 8106
7099 2002600 732894 491274 7960
7101 2002200 733334 491568 8159
7103 2001800 733775 491861 7869
7105 2001400 734215 492132 8225
7107 2001000 734656 492120 7798
7109 2000600 735097 488257 8095
7111 2000200 735538 443928 8085
7113 1999800 735980 331325 9514
7115 1999400 736421 299392 9674
7117 1999000 736863 290100 8387
7119 1998600 737305 269637 9896
7121 1998200 737748 232064 15631
7123 1997800 738190 197988 30512
7125 1997400 738633 179215 47120
7127 1997000 739076 167908 57071
7129 1996600 739520 160140 62551
7131 1996200 739963 157182 64510
7133 1995800 740407 160141 64013
7135 1995400 740851 167476 61886
7137 1995000 741295 174193 58840
7139 1994600 741740 174631 55692
7141 1994200 742185 172857 52962
7143 1993800 742630 171968 50572
7145 1993400 743075 172729 47912
7147 1993000 743520 175176 46115
7149 1992600 743966 178896 44738
7151 1992200 744412 183248 43437
7157 1991000 745751 193537 44546
7162 1990000 746869 193360 47420
7167 1989000 747988 186709 50422
7172 1988000 749109 179448 51058
7177 1987000 750231 176083 50619
7182 1986000 751355 177868 48844
7187 1985000 752480 183384 46970
7192 1984000 753606 189748 45452
7197 1983000 754735 194025 44584
7202 1982000 755864 194592 45126
7207 1981000 756995 191741 46220
7212 1980000 758128 187173 47584
7217 1979000 759262 182925 48601
7222 1978000 760398 180515 49543
7227 1977000 761535 180597 49684
7232 1976000 762673 182988 49417
7237 1975000 763814 186877 48732
7242 1974000 764955 191093 47816
7247 1973000 766098 194463 46821
7252 1972000 767243 196145 46172
7257 1971000 768389 195867 45734
7262 1970000 769537 193945 45535
7267 1969000 770686 191100 45565
7272 1968000 771837 188191 46125
7277 1967000 772989 185969 46677
