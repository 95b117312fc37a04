Took in 1 new scan.

p: 3 scans averaged, noise 0.00178 (target 0.0012)
   1.39 │                       ⡔⠑⡄
        │                      ⢠⠃ ⠘⢄
        │                      ⢸    ⠣⡀   ⢀⣀⠤⠒⠒⠒⢄       ⣀⡠⠔⠒⠒⠒⠢⠤⠤⢄⡀     ⣀⣀
        │                      ⡎     ⠑⠤⠤⠔⠁      ⠉⠑⠒⠒⠒⠊⠉          ⠈⠉⠉⠉⠉⠉
        │                      ⡇
        │                      ⡇
        │                     ⢰⠁
        │                     ⢸
        │                     ⡸
   0.00 │⣀⣀⣀⣀⣀⣀⣀⣀⣀⣀⣀⣀⣀⣀⣀⣀⣀⣀⣀⠤⢄⠇
        └────────────────────────────────────────────────────────────────
         7042                                                     7277 eV
  Beam damage at spot A, detected in p_0004.xdi: the curve near 7125 eV rose by 6.7% of the edge step.

q: no scans averaged yet (target 0.002)

Rejected:
  p_0003.xdi: the beam had damaged its spot
  p_0004.xdi: the beam had damaged its spot
  p_0005.xdi: the beam had damaged its spot
  p_0006.xdi: it looks like the damaged scans at spot A
  p_0007.xdi: it looks like the damaged scans at spot A
  p_0008.xdi: it looks like the damaged scans at spot A

Plan for 47 of the 110 minutes left:
    22 min  stay on p: 4 scans (1 at its current spot, then up to 2 a spot at 2 fresh spots), for noise near 0.00117
    25 min  mount q: 3 scans, as a trial

Next: continue scanning p at spot C.
