# Sample.name: p
# Sample.spot: B
# Scan.start_time: 2027-01-09T16:00:00
# Scan.points: 90
# Column.1: energy
# Column.2: i0
# Column.3: itrans
# Column.4: irefer
7042 1000000 447198 328361
7052 1000000 446656 328453
7062 1000000 446760 326809
7072 1000000 446816 326627
7082 1000000 445616 324682
7092 1000000 442594 320032
7093 1000000 443534 321026
7094 1000000 443769 320406
7095 1000000 443939 320141
7096 1000000 442420 319085
7097 1000000 442567 317395
7098 1000000 441185 315309
7099 1000000 440851 315465
7100 1000000 441122 314366
7101 1000000 440202 313492
7102 1000000 439119 311934
7103 1000000 439363 310189
7104 1000000 438554 308821
7105 1000000 437535 304792
7106 1000000 437371 303699
7107 1000000 435984 300139
7108 1000000 434142 294960
7109 1000000 432573 288281
7110 1000000 431140 277083
7111 1000000 427122 256168
7112 1000000 418293 228069
7113 1000000 414614 210191
7114 1000000 419266 202886
7115 1000000 418586 197376
7116 1000000 415896 191432
7117 1000000 409850 183647
7118 1000000 402893 174353
7119 1000000 390366 161097
7120 1000000 370677 140281
7121 1000000 337308 113273
7122 1000000 273003 83187
7123 1000000 247635 71428
7124 1000000 244700 68027
7125 1000000 243500 65422
7126 1000000 236814 61570
7127 1000000 225922 57147
7128 1000000 214353 52452
7129 1000000 207641 49275
7130 1000000 206574 48114
7131 1000000 208161 48214
7132 1000000 210974 49321
7133 1000000 213429 51118
7134 1000000 215262 52510
7135 1000000 216962 54055
7136 1000000 219125 55773
7137 1000000 222254 57717
7138 1000000 225954 59175
7139 1000000 229437 60801
7140 1000000 233077 62036
7141 1000000 237873 63676
7142 1000000 241448 64835
7143 1000000 246220 66349
7144 1000000 250496 67854
7145 1000000 253531 68629
7146 1000000 256713 69913
7147 1000000 258805 70356
7148 1000000 260833 71065
7149 1000000 261571 71434
7150 1000000 262260 71561
7151 1000000 261646 71441
7152 1000000 260917 71357
7157 1000000 252420 69137
7162 1000000 241740 66235
7167 1000000 236527 64727
7172 1000000 237518 65135
7177 1000000 243201 66490
7182 1000000 249572 68408
7187 1000000 254482 69607
7192 1000000 255992 70211
7197 1000000 254705 69592
7202 1000000 251111 68746
7207 1000000 246809 67750
7212 1000000 243303 66567
7217 1000000 240790 66220
7222 1000000 240710 65886
7227 1000000 242436 66329
7232 1000000 244657 66744
7237 1000000 247539 67562
7242 1000000 250150 68541
7247 1000000 251165 68774
7252 1000000 252429 69223
7257 1000000 251909 68677
7262 1000000 250811 68592
7267 1000000 248953 68143
7272 1000000 247373 67600
