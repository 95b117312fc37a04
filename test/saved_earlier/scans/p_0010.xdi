# Sample.name: p
# Sample.spot: C
# Scan.start_time: 2027-01-09T17:00:00
# Scan.points: 90
# Column.1: energy
# Column.2: i0
# Column.3: itrans
# Column.4: irefer
7042 1000000 447623 330380
7052 1000000 448410 329155
7062 1000000 447399 327889
7072 1000000 445677 326170
7082 1000000 445511 326344
7092 1000000 442765 319856
7093 1000000 443708 321402
7094 1000000 442811 320949
7095 1000000 442424 318431
7096 1000000 443112 319704
7097 1000000 441247 317484
7098 1000000 441723 317156
7099 1000000 442473 316211
7100 1000000 440155 314787
7101 1000000 440970 313235
7102 1000000 440751 313201
7103 1000000 440069 312312
7104 1000000 439016 310814
7105 1000000 438538 307111
7106 1000000 437387 304789
7107 1000000 434669 298890
7108 1000000 434825 294765
7109 1000000 432395 287539
7110 1000000 429389 275736
7111 1000000 423787 253634
7112 1000000 413982 225162
7113 1000000 420123 212875
7114 1000000 421138 203762
7115 1000000 418391 196288
7116 1000000 413670 189796
7117 1000000 407016 181877
7118 1000000 397178 172998
7119 1000000 381690 157411
7120 1000000 354730 134178
7121 1000000 313593 105354
7122 1000000 255734 78093
7123 1000000 247562 71166
7124 1000000 247469 68513
7125 1000000 244104 65684
7126 1000000 235146 61279
7127 1000000 224100 56531
7128 1000000 215181 52637
7129 1000000 211477 50195
7130 1000000 211526 49243
7131 1000000 213664 49672
7132 1000000 215074 50343
7133 1000000 217257 51868
7134 1000000 217999 53380
7135 1000000 219548 54949
7136 1000000 222204 56616
7137 1000000 225330 58271
7138 1000000 228677 59878
7139 1000000 231999 61388
7140 1000000 236606 62810
7141 1000000 240672 64325
7142 1000000 244707 65773
7143 1000000 248441 67076
7144 1000000 252922 68506
7145 1000000 255783 69556
7146 1000000 258290 70157
7147 1000000 259955 70761
7148 1000000 261434 71253
7149 1000000 262167 71652
7150 1000000 262036 71437
7151 1000000 261745 71526
7152 1000000 260290 71304
7157 1000000 250852 68685
7162 1000000 240801 66109
7167 1000000 236659 64676
7172 1000000 237558 65040
7177 1000000 243367 66777
7182 1000000 249995 68459
7187 1000000 254729 69947
7192 1000000 256197 70075
7197 1000000 254006 69494
7202 1000000 250302 68397
7207 1000000 245591 67406
7212 1000000 243128 66531
7217 1000000 240305 65521
7222 1000000 240523 65922
7227 1000000 242083 66299
7232 1000000 244524 66899
7237 1000000 247100 67699
7242 1000000 249641 68355
7247 1000000 251521 68724
7252 1000000 252699 69340
7257 1000000 251896 68897
7262 1000000 250707 68428
7267 1000000 248631 67872
7272 1000000 247074 67539
