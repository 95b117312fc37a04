# Sample.name: p
# Sample.spot: A
# Scan.start_time: 2027-01-09T09:00:00
# Scan.points: 90
# Column.1: energy
# Column.2: i0
# Column.3: itrans
# Column.4: irefer
7042 1000000 446951 327713
7052 1000000 446601 328440
7062 1000000 447062 328943
7072 1000000 446203 326961
7082 1000000 445108 325369
7092 1000000 443922 321966
7093 1000000 444069 321933
7094 1000000 443724 321311
7095 1000000 442598 319251
7096 1000000 443340 319069
7097 1000000 442156 317107
7098 1000000 442081 317584
7099 1000000 441980 316673
7100 1000000 440934 315188
7101 1000000 440892 314103
7102 1000000 440210 312890
7103 1000000 440212 311825
7104 1000000 439625 310772
7105 1000000 438298 306389
7106 1000000 437043 304841
7107 1000000 436735 301434
7108 1000000 434778 296430
7109 1000000 434216 291532
7110 1000000 432400 282394
7111 1000000 429669 266379
7112 1000000 424027 241142
7113 1000000 413150 214799
7114 1000000 418120 205966
7115 1000000 420025 199385
7116 1000000 417920 193856
7117 1000000 411553 186354
7118 1000000 406337 178842
7119 1000000 395816 167168
7120 1000000 379325 149458
7121 1000000 352834 124634
7122 1000000 311872 98679
7123 1000000 253610 74455
7124 1000000 245250 68858
7125 1000000 244117 66372
7126 1000000 239340 63135
7127 1000000 230468 58921
7128 1000000 218246 54011
7129 1000000 209848 50307
7130 1000000 206076 48279
7131 1000000 207464 47947
7132 1000000 209714 48713
7133 1000000 212607 50322
7134 1000000 214333 52144
7135 1000000 216000 53578
7136 1000000 218517 55071
7137 1000000 220931 56957
7138 1000000 224054 58372
7139 1000000 227374 59922
7140 1000000 231812 61660
7141 1000000 236031 63220
7142 1000000 240127 64558
7143 1000000 244364 65997
7144 1000000 248675 67280
7145 1000000 252180 68211
7146 1000000 255529 69389
7147 1000000 257858 70352
7148 1000000 259581 70702
7149 1000000 261798 71321
7150 1000000 261489 71505
7151 1000000 261295 71366
7152 1000000 261692 71459
7157 1000000 253155 69523
7162 1000000 243288 66644
7167 1000000 237077 64903
7172 1000000 237230 65098
7177 1000000 242575 66245
7182 1000000 248508 67993
7187 1000000 254335 69820
7192 1000000 256367 69984
7197 1000000 254770 69811
7202 1000000 251662 68881
7207 1000000 247176 67662
7212 1000000 242963 66354
7217 1000000 240940 65980
7222 1000000 240532 65571
7227 1000000 241740 66322
7232 1000000 243759 66642
7237 1000000 245989 67342
7242 1000000 249662 68315
7247 1000000 251366 68813
7252 1000000 252748 69373
7257 1000000 252062 68980
7262 1000000 251034 68325
7267 1000000 248870 67872
7272 1000000 247317 67552
