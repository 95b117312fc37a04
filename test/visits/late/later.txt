Took in 3 new scans.

p: 4 scans averaged, noise 0.00157 (target 0.0008)
   1.39 │                       ⡔⠑⡄
        │                      ⢠⠃ ⠘⢄
        │                      ⢸    ⠣⡀   ⢀⣀⠤⠒⠒⠒⢄       ⣀⡠⠔⠒⠒⠒⠢⠤⠤⢄⡀     ⣀⣀
        │                      ⡎     ⠑⠤⠤⠔⠁      ⠉⠑⠒⠒⠒⠊⠉          ⠈⠉⠉⠉⠉⠉
        │                      ⡇
        │                      ⡇
        │                     ⢸
        │                     ⢸
        │                     ⡸
   0.00 │⣀⣀⣀⣀⣀⣀⣀⣀⣀⣀⣀⣀⣀⣀⣀⣀⣀⣀⣀⠤⢄⠇
        └────────────────────────────────────────────────────────────────
         7042                                                     7277 eV
  Beam damage at spot A, detected in p_0006.xdi: the curve near 7125 eV rose by 9.9% of the edge step.

Rejected:
  p_0005.xdi: the beam had damaged its spot
  p_0006.xdi: the beam had damaged its spot
  p_0007.xdi: the beam had damaged its spot

Plan for 63 of the 120 minutes left:
    63 min  stay on p: 12 scans (up to 4 a spot at 3 fresh spots), for noise near 0.000784

Next: move to a fresh spot on p.
