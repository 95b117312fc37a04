file           sample  spot  shift_ev    noise  glitches  outcome
q_0001.xdi     q       A         0.00  0.00231         0  averaged
p_0002.xdi     p       A         0.00   0.0024         0  averaged
p_0003.xdi     p       A        -0.01  0.00199         0  averaged
p_0004.xdi     p       A         0.00  0.00215         0  rejected: the beam had damaged its spot
p_0005.xdi     p       A         0.01  0.00353         0  rejected: the beam had damaged its spot
gold_0006.xdi  gold    A            -        -         -  rejected: beamtime.json has no sample named gold
Took in 4 new scans.

p: 3 scans averaged, noise 0.00122 (target 0.001)
   1.31 │                       ⢠⠊⠢⡀
        │                       ⡜  ⠈⢆      ⢀⣀⣀⡀
        │                      ⢰⠁   ⠈⢢⡀ ⢀⠔⠉⠁  ⠈⠑⠒⠤⢄⣀⣀⠤⠔⠒⠉⠉⠉⠉⠉⠉⠉⠒⠒⠢⠤⠤⠤⠤⠤⠒⠒
        │                      ⡇      ⠈⠉⠁
        │                      ⡇
        │                      ⡇
        │                      ⡇
        │                     ⢸
        │                   ⢀⢀⠜
   0.00 │⣀⣀⣀⣀⣀⣀⣀⣀⣀⣀⣀⣀⣀⣀⣀⣀⠤⠤⠤⠊⠉
        └────────────────────────────────────────────────────────────────
         7042                                                     7272 eV
  Beam damage at spot A, detected in p_0005.xdi: the curve near 7120 eV rose by 4.6% of the edge step.

q: 2 scans averaged, noise 0.00193 (target 0.001)
   1.31 │                       ⢠⠊⠢⡀
        │                       ⡜  ⠈⢆      ⢀⣀⣀⡀
        │                      ⡰⠃   ⠈⢣⡀ ⢀⠔⠉⠁  ⠈⠑⠢⣀⣀⣀⣀⠤⠔⠒⠉⠉⠉⠉⠉⠉⠉⠒⠒⠢⠤⠤⠤⠤⠤⠒⠒
        │                      ⡇      ⠈⠉⠁
        │                      ⡇
        │                      ⡇
        │                      ⡇
        │                     ⢸
        │                    ⢀⠜
   0.00 │⣀⣀⣀⣀⣀⣀⣀⣀⣀⣀⣀⣀⣀⣀⣀⣀⣀⡠⠤⠞⠉
        └────────────────────────────────────────────────────────────────
         7042                                                     7272 eV

s: 1 scan averaged, noise 0.00174 (target 0.001)
   1.31 │                       ⢠⠚⢦⡀
        │                       ⡜  ⠉⢆      ⢀⣀⣀⡀
        │                      ⡰⠃   ⠈⢦  ⢀⠔⠉⠁  ⠈⠢⠤⣀⣀⣀⣀⠤⠔⠒⠉⠉⠉⠉⠉⠑⠒⠒⠤⠤⠤⠤⠤⠤⠤⠒⠒
        │                      ⡇      ⠉⠉⠁
        │                      ⡇
        │                      ⡇
        │                     ⢀⠇
        │                     ⢸
        │                    ⢀⠎
   0.00 │⣀⣀⣀⣀⣀⣀⣀⣀⣀⣀⣀⣀⣀⣀⣀⣀⣠⡤⠤⠎⠉
        └────────────────────────────────────────────────────────────────
         7042                                                     7272 eV

Rejected:
  p_0004.xdi: the beam had damaged its spot
  p_0005.xdi: the beam had damaged its spot
  p_0010.xdi: it looks like the damaged scans at spot A
  copy.xdi: its readings were already taken from p_0002.xdi
  gold_0006.xdi: beamtime.json has no sample named gold

Plan for 60 of the 60 minutes left:
     5 min  stay on p: 1 scan, for noise near 0.00106
    25 min  mount s: 3 scans, for noise near 0.000869
    30 min  mount q: 4 scans, for noise near 0.00112
  p is left 1 scan short, for lack of time.
  q is left 2 scans short, for lack of time.

Next: continue scanning p at spot C.
file           sample  spot  shift_ev    noise  glitches  outcome
q_0001.xdi     q       A         0.00  0.00231         0  averaged
q_0008.xdi     q       A         0.24  0.00354         0  averaged
p_0002.xdi     p       A         0.00   0.0024         0  averaged
p_0003.xdi     p       A        -0.01  0.00199         0  averaged
p_0004.xdi     p       A         0.00  0.00215         0  rejected: the beam had damaged its spot
p_0005.xdi     p       A         0.01  0.00353         0  rejected: the beam had damaged its spot
p_0009.xdi     p       B         0.40  0.00197         0  averaged
p_0010.xdi     p       C         0.42  0.00262         0  rejected: it looks like the damaged scans at spot A
s_0007.xdi     s       A         0.31  0.00174         0  averaged
copy.xdi       -       -            -        -         -  rejected: its readings were already taken from p_0002.xdi
gold_0006.xdi  gold    A            -        -         -  rejected: beamtime.json has no sample named gold
