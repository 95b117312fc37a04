Took in 0 new scans.

p: 3 scans averaged, noise 0.00139 (target 0.0012)
   1.35 │                      ⢠⠊⠣⡀
        │                      ⡸  ⠱⡀
        │                      ⡇   ⠈⢆   ⣀⡠⠤⠒⠒⠢⠤⣀   ⣀⣀⡠⠤⠤⠔⠒⠒⠒⠢⠤⠤⣀⣀⣀⣀⣀⡠⠤⠤⠤⠤
        │                      ⡇     ⠑⠒⠊        ⠉⠉⠉
        │                     ⢸
        │                     ⢸
        │                     ⡜
        │                     ⡇
        │                    ⢀⠇
   0.00 │⣀⣀⣀⣀⣀⣀⣀⣀⣀⣀⣀⣀⣀⣀⣀⣀⣀⣀⣀⠤⠜
        └────────────────────────────────────────────────────────────────
         7042                                                     7277 eV
  Beam damage at spot A, detected in p_0004.xdi: the curve near 7125 eV rose by 6.7% of the edge step.

q: no scans averaged yet (target 0.002)

Rejected:
  p_0001.xdi: it's in drop_scans
  p_0002.xdi: it's in drop_scans
  p_0003.xdi: the beam had damaged its spot
  p_0004.xdi: the beam had damaged its spot
  p_0005.xdi: the beam had damaged its spot
  p_0009.xdi: it departs from the other scans near 7133 eV

Plan for 36 of the 110 minutes left:
    11 min  stay on p: 2 scans (1 at its current spot, then up to 2 a spot at 1 fresh spot), for noise near 0.00108
    25 min  mount q: 3 scans, as a trial

Next: continue scanning p at spot C.
