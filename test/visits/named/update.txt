Took in 3 new scans.

p: 3 scans averaged, noise 0.00226 (target 0.002)
   1.39 │                       ⡔⠙⡄
        │                      ⢠⠃ ⠘⢄
        │                      ⢸    ⠣⡀   ⢀⣀⠤⠒⠒⠒⢄       ⣀⡠⠤⠤⠒⠒⠢⠤⠤⢄⣀⣀    ⣀⣀
        │                      ⡎     ⠈⠢⠤⠒⠁      ⠉⠑⠒⠒⠒⠊⠉            ⠉⠉⠉⠉
        │                      ⡇
        │                      ⡇
        │                     ⢰⠁
        │                     ⢸
        │                     ⡸
  -0.01 │⣀⣀⣀⣀⣀⣀⣀⣀⣀⣀⣀⣀⣀⣀⣀⣀⣀⣀⣀⠤⢄⠇
        └────────────────────────────────────────────────────────────────
         7042                                                     7277 eV

Rejected:
  p_0004.xdi: its header names no Iref column

Plan for 5 of the 120 minutes left:
     5 min  stay on p: 1 scan, for noise near 0.00195

Next: continue scanning p at spot A.
