Took in 0 new scans.

p: 1 scan averaged, noise 0.00195 (target 0.001)
   1.39 │                       ⡔⠙⡄
        │                      ⢠⠃ ⠘⢄
        │                      ⢸    ⠱⡀   ⢀⡠⠒⠒⠒⠒⠤⣀      ⣀⡠⠔⠒⠒⠒⠢⠤⠤⢄⣀⣀    ⣀⣀
        │                      ⡎     ⠘⠤⠤⠒⠁       ⠑⠒⠒⠒⠊⠉            ⠉⠉⠉⠉
        │                      ⡇
        │                      ⡇
        │                     ⢸
        │                     ⢸
        │                     ⡸
   0.00 │⣀⣀⣀⣀⣀⣀⣀⣀⣀⣀⣀⣀⣀⣀⣀⣀⣀⣀⣀⠤⢄⠇
        └────────────────────────────────────────────────────────────────
         7042                                                     7277 eV

Rejected:
  p_0002.xdi: it's in drop_scans
  p_0003.xdi: it's in drop_scans

Plan for 15 of the 120 minutes left:
    15 min  stay on p: 3 scans, for noise near 0.000974

Next: continue scanning p at spot A.
