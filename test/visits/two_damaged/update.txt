Took in 13 new scans.

p: 5 scans averaged, noise 0.00112 (target 0.0008)
   1.39 │                       ⡔⠙⡄
        │                      ⢠⠃ ⠘⢄
        │                      ⢸    ⠣⡀   ⢀⣀⠤⠒⠒⠒⢄       ⣀⡠⠔⠒⠒⠒⠢⠤⠤⢄⣀⣀    ⣀⣀
        │                      ⡎     ⠑⠤⠤⠒⠁      ⠉⠑⠒⠒⠒⠊⠉            ⠉⠉⠉⠉
        │                      ⡇
        │                      ⡇
        │                     ⢰⠁
        │                     ⢸
        │                     ⡸
   0.00 │⣀⣀⣀⣀⣀⣀⣀⣀⣀⣀⣀⣀⣀⣀⣀⣀⣀⣀⣀⠤⢄⠇
        └────────────────────────────────────────────────────────────────
         7042                                                     7277 eV
  Beam damage at spot Z, detected in p_0005.xdi: the curve near 7125 eV rose by 7.2% of the edge step.
  Beam damage at spot A, detected in p_0009.xdi: the curve near 7125 eV rose by 9.2% of the edge step.

q: 3 scans averaged, noise 0.00189 (target 0.01, met)
   1.39 │                       ⡔⠙⡄
        │                      ⢠⠃ ⠘⢄
        │                      ⢸    ⠱⡀   ⢀⡠⠒⠒⠒⠒⢄       ⣀⡠⠔⠒⠒⠒⠢⠤⠤⢄⣀⣀    ⣀⣀
        │                      ⡎     ⠈⠢⠤⠒⠁      ⠉⠑⠒⠒⠒⠊⠉            ⠉⠉⠉⠉
        │                      ⡇
        │                      ⡇
        │                     ⢸
        │                     ⢸
        │                     ⡸
   0.00 │⣀⣀⣀⣀⣀⣀⣀⣀⣀⣀⣀⣀⣀⣀⣀⣀⣀⣀⣀⠤⢄⠇
        └────────────────────────────────────────────────────────────────
         7042                                                     7277 eV

Rejected:
  p_0004.xdi: the beam had damaged its spot
  p_0005.xdi: the beam had damaged its spot
  p_0008.xdi: the beam had damaged its spot
  p_0009.xdi: the beam had damaged its spot
  p_0010.xdi: it looks like the damaged scans at spot Z

Plan for 37 of the 90 minutes left:
    37 min  mount p: 5 scans (1 at its current spot, then up to 2 a spot at 2 fresh spots), for noise near 0.000793

Next: change samples, to p.
