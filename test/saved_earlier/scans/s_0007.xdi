# Sample.name: s
# Sample.spot: A
# Scan.start_time: 2027-01-09T14:00:00
# Scan.points: 90
# Column.1: energy
# Column.2: i0
# Column.3: itrans
# Column.4: irefer
7042 1000000 447860 329131
7052 1000000 446993 328292
7062 1000000 446854 328453
7072 1000000 446009 326563
7082 1000000 445313 324241
7092 1000000 442692 320793
7093 1000000 442840 320620
7094 1000000 442656 319242
7095 1000000 442805 319189
7096 1000000 442935 319178
7097 1000000 441719 317106
7098 1000000 440700 316902
7099 1000000 441730 316311
7100 1000000 441041 315457
7101 1000000 440827 314216
7102 1000000 439442 312257
7103 1000000 439918 311192
7104 1000000 440231 310745
7105 1000000 438479 307106
7106 1000000 438483 305271
7107 1000000 436872 300623
7108 1000000 434728 296066
7109 1000000 433378 289700
7110 1000000 431381 277970
7111 1000000 427321 259032
7112 1000000 420799 231385
7113 1000000 414439 211079
7114 1000000 419656 203156
7115 1000000 419394 197197
7116 1000000 416184 191925
7117 1000000 410803 184136
7118 1000000 403634 176164
7119 1000000 390512 161559
7120 1000000 372938 142839
7121 1000000 341091 115856
7122 1000000 278979 86045
7123 1000000 248704 71835
7124 1000000 244696 67961
7125 1000000 243643 65477
7126 1000000 237102 61839
7127 1000000 226432 57155
7128 1000000 215561 52706
7129 1000000 208256 49648
7130 1000000 205960 48156
7131 1000000 208162 48120
7132 1000000 210649 49268
7133 1000000 213282 50798
7134 1000000 214858 52463
7135 1000000 217162 54378
7136 1000000 219138 55788
7137 1000000 221619 57329
7138 1000000 224817 58973
7139 1000000 229215 60447
7140 1000000 232929 62096
7141 1000000 237128 63628
7142 1000000 241509 65120
7143 1000000 245571 66352
7144 1000000 249569 67550
7145 1000000 252948 68852
7146 1000000 256042 69629
7147 1000000 258849 70499
7148 1000000 260122 70834
7149 1000000 260787 71198
7150 1000000 261823 71229
7151 1000000 261920 71688
7152 1000000 261208 71502
7157 1000000 252393 69110
7162 1000000 242346 66567
7167 1000000 236735 65049
7172 1000000 237768 65131
7177 1000000 242829 66682
7182 1000000 249818 68588
7187 1000000 254882 69756
7192 1000000 256033 70088
7197 1000000 254653 69803
7202 1000000 250979 68709
7207 1000000 246643 67581
7212 1000000 243306 66555
7217 1000000 240799 66037
7222 1000000 240696 65860
7227 1000000 241829 66374
7232 1000000 244783 67134
7237 1000000 247561 67848
7242 1000000 249523 68388
7247 1000000 250941 68579
7252 1000000 252103 68932
7257 1000000 251724 68765
7262 1000000 250531 68405
7267 1000000 248819 67958
7272 1000000 246737 67431
