Took in 0 new scans.

p: 2 scans averaged, noise 0.00259 (target 0.004, unconfirmed)
   1.40 │                       ⡔⠙⡄
        │                      ⢠⠃ ⠘⢄
        │                      ⢸    ⠣⡀    ⢀⠤⠒⠒⠒⢄       ⣀⡠⠤⠤⠒⠢⠤⠤⣀⣀⡀     ⣀⣀
        │                      ⡎     ⠘⠤⠤⠤⠊⠁     ⠉⠑⠒⠒⠒⠊⠉          ⠈⠉⠉⠉⠉⠉
        │                      ⡇
        │                      ⡇
        │                     ⢸
        │                     ⢸
        │                     ⡸
   0.00 │⣀⣀⣀⣀⣀⣀⣀⣀⣀⣀⣀⣀⣀⣀⣀⣀⣀⣀⣀⠤⢄⠇
        └────────────────────────────────────────────────────────────────
         7042                                                     7277 eV

Rejected:
  p_0002.xdi: it's in drop_scans
  p_0004.xdi: it's in drop_scans

Plan for 5 of the 120 minutes left:
     5 min  stay on p: 1 scan, for noise near 0.00211

Next: continue scanning p at spot A.
