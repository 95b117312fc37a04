file           sample  spot  shift_ev    noise  glitches  outcome
q_0001.xdi     q       A         0.00  0.00231         0  averaged
p_0002.xdi     p       A        -0.07  0.00238         0  averaged
p_0003.xdi     p       A        -0.09  0.00195         0  averaged
p_0004.xdi     p       A        -0.08  0.00211         0  averaged
p_0005.xdi     p       A        -0.07  0.00338         0  averaged
gold_0006.xdi  gold    A            -        -         -  rejected: beamtime.json has no sample named gold
Took in 4 new scans.

p: 6 scans averaged, noise 0.00095 (target 0.001, met)
   1.27 │                       ⢠⠊⠢⡀
        │                       ⡜  ⠈⢆      ⡠⠤⠤⡀         ⣀⣀⣀⣀⣀⣀⣀
        │                      ⡰⠁    ⢣⣀ ⢀⠔⠉   ⠈⠑⠒⠤⠤⠤⠤⠒⠊⠉       ⠉⠉⠑⠒⠒⠒⠒⠒⠉⠉
        │                      ⡇      ⠈⠉⠁
        │                      ⡇
        │                      ⡇
        │                     ⢀⠇
        │                     ⢸
        │                    ⢀⠜
   0.00 │⣀⣀⣀⣀⣀⣀⣀⣀⣀⣀⣀⣀⣀⣀⣀⣀⣀⡤⠤⠎⠉
        └────────────────────────────────────────────────────────────────
         7042                                                     7272 eV

q: 2 scans averaged, noise 0.00193 (target 0.001)
   1.31 │                       ⢠⠊⠢⡀
        │                       ⡜  ⠈⢆      ⢀⣀⣀⡀
        │                      ⡰⠃   ⠈⢣⡀ ⢀⠔⠉⠁  ⠈⠑⠢⣀⣀⣀⣀⠤⠔⠒⠉⠉⠉⠉⠉⠉⠉⠒⠒⠢⠤⠤⠤⠤⠤⠒⠒
        │                      ⡇      ⠈⠉⠁
        │                      ⡇
        │                      ⡇
        │                      ⡇
        │                     ⢸
        │                    ⢀⠜
   0.00 │⣀⣀⣀⣀⣀⣀⣀⣀⣀⣀⣀⣀⣀⣀⣀⣀⣀⡠⠤⠞⠉
        └────────────────────────────────────────────────────────────────
         7042                                                     7272 eV

s: 1 scan averaged, noise 0.00174 (target 0.001)
   1.31 │                       ⢠⠚⢦⡀
        │                       ⡜  ⠉⢆      ⢀⣀⣀⡀
        │                      ⡰⠃   ⠈⢦  ⢀⠔⠉⠁  ⠈⠢⠤⣀⣀⣀⣀⠤⠔⠒⠉⠉⠉⠉⠉⠑⠒⠒⠤⠤⠤⠤⠤⠤⠤⠒⠒
        │                      ⡇      ⠉⠉⠁
        │                      ⡇
        │                      ⡇
        │                     ⢀⠇
        │                     ⢸
        │                    ⢀⠎
   0.00 │⣀⣀⣀⣀⣀⣀⣀⣀⣀⣀⣀⣀⣀⣀⣀⣀⣠⡤⠤⠎⠉
        └────────────────────────────────────────────────────────────────
         7042                                                     7272 eV

Rejected:
  copy.xdi: its readings were already taken from p_0002.xdi
  gold_0006.xdi: beamtime.json has no sample named gold

Plan for 60 of the 60 minutes left:
    25 min  mount s: 3 scans, for noise near 0.000869
    35 min  mount q: 5 scans, for noise near 0.00103
  q is left 1 scan short, for lack of time.

Next: change samples, to s.
file           sample  spot  shift_ev    noise  glitches  outcome
q_0001.xdi     q       A         0.00  0.00231         0  averaged
q_0008.xdi     q       A         0.24  0.00354         0  averaged
p_0002.xdi     p       A        -0.07  0.00238         0  averaged
p_0003.xdi     p       A        -0.09  0.00195         0  averaged
p_0004.xdi     p       A        -0.08  0.00211         0  averaged
p_0005.xdi     p       A        -0.07  0.00338         0  averaged
p_0009.xdi     p       B         0.31  0.00194         0  averaged
p_0010.xdi     p       C         0.33  0.00257         0  averaged
s_0007.xdi     s       A         0.23  0.00174         0  averaged
copy.xdi       -       -            -        -         -  rejected: its readings were already taken from p_0002.xdi
gold_0006.xdi  gold    A            -        -         -  rejected: beamtime.json has no sample named gold
