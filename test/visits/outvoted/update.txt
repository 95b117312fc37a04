Took in 3 new scans.

p: 2 scans averaged, noise 0.00214 (target 0.001)
   1.30 │                       ⡔⠙⡄                     ⢀⣀⣀
        │                      ⢠⠃ ⠘⢄                 ⢀⠔⠉⠁  ⠉⠑⢄⡀
        │                      ⢸    ⠱⡀   ⢀⣀⠤⠒⠒⠒⠤⣀⣀⣀⠤⠒⠁        ⠈⠒⠢⢄⣀    ⣀⣀
        │                      ⡎     ⠘⠤⠤⠔⠁                         ⠉⠉⠉⠉
        │                      ⡇
        │                      ⡇
        │                     ⢸
        │                     ⢸
        │                     ⡸
   0.00 │⣀⣀⣀⣀⣀⣀⣀⣀⣀⣀⣀⣀⣀⣀⣀⣀⣀⣀⣀⠤⢄⠇
        └────────────────────────────────────────────────────────────────
         7042                                                     7277 eV
  Check spot A: its first scan, p_0001.xdi, departs from the later ones, so they may be damaged.
  Channel 2 is left out of 2 averaged scans.

Rejected:
  p_0001.xdi: it departs from the other scans near 7207 eV

Plan for 40 of the 120 minutes left:
    40 min  stay on p: 8 scans, for noise near 0.000958

Next: continue scanning p at spot A.
