Took in 8 new scans.

p: 2 scans averaged, noise 0.00196 (target 0.0012)
   1.40 │                       ⡔⠑⡄
        │                      ⢠⠃ ⠘⢄
        │                      ⢸    ⠣⡀   ⢀⣀⠤⠒⠒⠒⢄       ⣀⡠⠤⠤⠒⠢⠤⠤⣀⣀⡀     ⣀⣀
        │                      ⡎     ⠑⠤⠤⠔⠁      ⠉⠑⠒⠒⠒⠊⠉          ⠈⠉⠉⠉⠉⠉
        │                      ⡇
        │                      ⡇
        │                     ⢰⠁
        │                     ⢸
        │                     ⡸
   0.00 │⣀⣀⣀⣀⣀⣀⣀⣀⣀⣀⣀⣀⣀⣀⣀⣀⣀⣀⣀⠤⢄⠇
        └────────────────────────────────────────────────────────────────
         7042                                                     7277 eV
  Beam damage at spot A, detected in p_0004.xdi: the curve near 7125 eV rose by 6.7% of the edge step.

q: no scans averaged yet (target 0.002)

Rejected:
  p_0003.xdi: the beam had damaged its spot
  p_0004.xdi: the beam had damaged its spot
  p_0005.xdi: the beam had damaged its spot
  p_0006.xdi: it looks like the damaged scans at spot A
  p_0007.xdi: it looks like the damaged scans at spot A
  p_0008.xdi: it looks like the damaged scans at spot A

Plan for 25 of the 120 minutes left:
    25 min  mount q: 3 scans, as a trial
  p is on hold, as its last 3 scans were rejected. One good scan lifts the hold.

Next: check p, or else change samples, to q.
