# p: 3 scans averaged, noise 0.00122 (target 0.001)
# energy_ev absorption error scans
7042.000 0.0013378 0.0012223 3
7052.000 -0.0017800 0.0012223 3
7062.000 0.0007043 0.0012223 3
7072.000 -0.0014197 0.0012232 3
7082.000 0.0011576 0.0012223 3
7093.000 0.0007092 0.0025730 3
7095.000 -0.0003269 0.0027783 3
7097.000 -0.0000695 0.0029482 3
7099.000 -0.0011704 0.0036041 3
7101.000 0.0020303 0.0038491 3
7103.000 0.0007996 0.0029252 3
7105.000 0.0005420 0.0026940 3
7107.000 0.0007982 0.0029973 3
7109.000 0.0002119 0.0049721 3
7111.000 0.0035558 0.0038248 3
7113.000 0.0406418 0.0039668 3
7115.000 0.0408558 0.0030388 3
7117.000 0.0120160 0.0037710 3
7119.000 0.0469228 0.0038533 3
7121.000 0.1857868 0.0028417 3
7123.000 0.5518951 0.0026319 3
7125.000 0.9615101 0.0024532 3
7127.000 1.2047520 0.0012520 3
7129.000 1.3433985 0.0016682 3
7131.000 1.3845875 0.0019222 3
7133.000 1.3742569 0.0021489 3
7135.000 1.3266106 0.0012541 3
7137.000 1.2543281 0.0020955 3
7139.000 1.1770939 0.0012223 3
7141.000 1.1108244 0.0012434 3
7143.000 1.0492468 0.0012223 3
7145.000 0.9925039 0.0012223 3
7147.000 0.9449523 0.0012223 3
7149.000 0.9049628 0.0018604 3
7151.000 0.8833566 0.0012223 3
7157.000 0.9066077 0.0012223 3
7162.000 0.9800190 0.0012223 3
7167.000 1.0500594 0.0012223 3
7172.000 1.0770021 0.0012223 3
7177.000 1.0649721 0.0012223 3
7182.000 1.0234662 0.0012223 3
7187.000 0.9747506 0.0012223 3
7192.000 0.9417653 0.0012223 3
7197.000 0.9295693 0.0012223 3
7202.000 0.9416168 0.0012223 3
7207.000 0.9694366 0.0012223 3
7212.000 1.0005770 0.0012223 3
7217.000 1.0330906 0.0016043 3
7222.000 1.0544620 0.0015627 3
7227.000 1.0581848 0.0012223 3
7232.000 1.0529416 0.0012223 3
7237.000 1.0374601 0.0012223 3
7242.000 1.0180502 0.0012223 3
7247.000 0.9982447 0.0016088 3
7252.000 0.9808757 0.0012223 3
7257.000 0.9710467 0.0020785 3
7262.000 0.9686249 0.0012223 3
7267.000 0.9755387 0.0022876 3
7272.000 0.9893257 0.0012223 3
7277.000 1.0023125 0.0014800 3
