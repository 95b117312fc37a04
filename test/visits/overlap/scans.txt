file        sample  spot  shift_ev    noise  glitches  outcome
p_0001.xdi  p       A         0.00  0.00233         0  averaged
p_0002.xdi  p       A         0.00  0.00363         0  averaged
p_0003.xdi  p       A         0.00  0.00323         0  rejected: the beam had damaged its spot
p_0004.xdi  p       A         0.00  0.00243         0  rejected: the beam had damaged its spot
p_0005.xdi  p       A         0.00  0.00226         0  rejected: the beam had damaged its spot
p_0006.xdi  p       B         0.00  0.00239         0  rejected: it looks like the damaged scans at spot A
p_0007.xdi  p       B         0.00  0.00419         0  rejected: it looks like the damaged scans at spot A
p_0008.xdi  p       B         0.00  0.00187         0  rejected: it looks like the damaged scans at spot A
p_0009.xdi  p       C         0.00  0.00415         0  averaged
