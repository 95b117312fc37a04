Took in 4 new scans.

p: 1 scan averaged, noise 0.00397 (target 0.0008)
   1.40 │                       ⡔⠙⡄
        │                      ⢠⠃ ⠘⢄
        │                      ⢸    ⠣⡀   ⢀⣀⠤⠒⠒⠒⢄       ⣀⡠⠔⠒⠒⠢⠤⠤⠤⢄⡀     ⣀⣀
        │                      ⡎     ⠑⠤⠤⠔⠁      ⠉⠑⠒⠒⠒⠊⠉          ⠈⠉⠉⠉⠉⠉
        │                      ⡇
        │                      ⡇
        │                     ⢸
        │                     ⢸
        │                     ⡸
   0.00 │⣀⣀⣀⣀⣀⣀⣀⣀⣀⣀⣀⣀⣀⣀⣀⣀⣀⣀⣀⠤⢄⠇
        └────────────────────────────────────────────────────────────────
         7042                                                     7277 eV
  Beam damage at spot A, detected in p_0006.xdi: the curve near 7125 eV rose by 9.9% of the edge step.

Rejected:
  p_0005.xdi: the beam had damaged its spot
  p_0006.xdi: the beam had damaged its spot
  p_0007.xdi: the beam had damaged its spot

Plan for 18 of the 120 minutes left:
    18 min  stay on p: 3 scans (up to 1 a spot at 3 fresh spots), for noise near 0.00198
  p is left 21 scans short, for lack of fresh spots.

Next: move to a fresh spot on p.
