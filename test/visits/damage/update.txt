Took in 3 new scans.

p: 1 scan averaged, noise 0.00271 (target 0.002)
   1.39 │                       ⡔⠑⡄
        │                      ⢠⠃ ⠘⢄
        │                      ⢸    ⠣⡀   ⢀⡠⠒⠒⠒⠒⢄       ⣀⡠⠔⠒⠒⠒⠢⠤⠤⢄⣀⣀   ⣀⣀⣀
        │                      ⡎     ⠈⠢⠤⠒⠁      ⠉⠑⠒⠒⠉⠉⠉            ⠉⠉⠉
        │                      ⡇
        │                      ⡇
        │                     ⢸
        │                     ⢸
        │                     ⡸
   0.00 │⣀⣀⣀⣀⣀⣀⣀⣀⣀⣀⣀⣀⣀⣀⣀⣀⣀⣀⣀⠤⢄⠇
        └────────────────────────────────────────────────────────────────
         7042                                                     7277 eV
  Beam damage at spot A, detected in p_0003.xdi: the curve near 7125 eV rose by 6.0% of the edge step.
  Channel 3 is left out of 1 averaged scan.

Rejected:
  p_0002.xdi: the beam had damaged its spot
  p_0003.xdi: the beam had damaged its spot

Plan for 12 of the 60 minutes left:
    12 min  stay on p: 2 scans (up to 1 a spot at 2 fresh spots), for noise near 0.00157

Next: move to a fresh spot on p.
