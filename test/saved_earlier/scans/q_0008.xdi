# Sample.name: q
# Sample.spot: A
# Scan.start_time: 2027-01-09T15:00:00
# Scan.points: 90
# Column.1: energy
# Column.2: i0
# Column.3: itrans
# Column.4: irefer
7042 1000000 447725 321849
7052 1000000 447402 326822
7062 1000000 445652 329928
7072 1000000 446280 329786
7082 1000000 445686 321849
7092 1000000 443677 320508
7093 1000000 444217 318901
7094 1000000 443460 329287
7095 1000000 443192 327123
7096 1000000 441717 325915
7097 1000000 442067 322633
7098 1000000 442285 323356
7099 1000000 440869 320829
7100 1000000 441395 314331
7101 1000000 440799 310989
7102 1000000 440476 320330
7103 1000000 439297 305607
7104 1000000 438616 312835
7105 1000000 437561 303150
7106 1000000 437502 302532
7107 1000000 436339 300318
7108 1000000 434806 292126
7109 1000000 433571 288878
7110 1000000 432732 282253
7111 1000000 427624 261998
7112 1000000 419560 231712
7113 1000000 413882 210274
7114 1000000 418842 201935
7115 1000000 419347 201023
7116 1000000 416041 194330
7117 1000000 410435 186014
7118 1000000 403657 176010
7119 1000000 392265 161792
7120 1000000 372976 144379
7121 1000000 341676 113146
7122 1000000 278123 84867
7123 1000000 248860 70518
7124 1000000 245110 68441
7125 1000000 243677 66616
7126 1000000 237773 60443
7127 1000000 226722 58097
7128 1000000 215440 53164
7129 1000000 208173 49577
7130 1000000 206699 49434
7131 1000000 208164 48363
7132 1000000 211029 49389
7133 1000000 213187 50674
7134 1000000 215042 51659
7135 1000000 216564 53555
7136 1000000 219128 55092
7137 1000000 221645 56909
7138 1000000 224853 59152
7139 1000000 228546 59909
7140 1000000 232702 62069
7141 1000000 237197 62954
7142 1000000 241548 65950
7143 1000000 245142 65027
7144 1000000 249769 66257
7145 1000000 253670 68211
7146 1000000 255883 69283
7147 1000000 258557 69582
7148 1000000 260114 72036
7149 1000000 261605 70339
7150 1000000 261636 72602
7151 1000000 262178 71173
7152 1000000 261308 72175
7157 1000000 252531 68921
7162 1000000 242688 65754
7167 1000000 236814 64051
7172 1000000 237848 65992
7177 1000000 242660 65547
7182 1000000 249413 68642
7187 1000000 254047 68503
7192 1000000 256159 70385
7197 1000000 254372 68946
7202 1000000 251122 67300
7207 1000000 246338 67196
7212 1000000 242865 65714
7217 1000000 241027 67075
7222 1000000 240297 67272
7227 1000000 242380 67636
7232 1000000 244239 65794
7237 1000000 247382 66382
7242 1000000 249292 66816
7247 1000000 251925 67582
7252 1000000 251634 69664
7257 1000000 252436 67723
7262 1000000 250605 68513
7267 1000000 249005 69725
7272 1000000 247282 67368
