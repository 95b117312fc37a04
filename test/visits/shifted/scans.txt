file        sample  spot  shift_ev    noise  glitches  outcome
q_0001.xdi  q       A         0.00  0.00298         0  averaged
p_0001.xdi  p       A         0.00  0.00408         0  averaged
p_0002.xdi  p       A         0.50  0.00253         0  averaged
p_0003.xdi  p       A         1.00  0.00396         0  averaged
p_0004.xdi  p       A            -        -         -  rejected: its reference doesn't match the first scan's reference within 10 eV
p_0005.xdi  -       -            -        -         -  rejected: a scan with its start time was already taken from p_0001.xdi
