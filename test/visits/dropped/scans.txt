file              sample  spot  shift_ev    noise  glitches  outcome
p_0001.xdi        p       A         0.00  0.00363         0  averaged
p_0002.xdi        p       A         0.00  0.00417         0  averaged
night/p_0003.xdi  p       A         0.00  0.00335         0  rejected: it's in drop_scans
p_0004.xdi        p       A         0.00  0.00202         0  averaged
