Took in 3 new scans.

p: 3 scans averaged, noise 0.00223 (target 0.002)
   1.39 │                       ⡔⠙⡄
        │                      ⢠⠃ ⠘⢄
        │                      ⢸    ⠱⡀   ⢀⣀⠤⠒⠒⠒⢄       ⣀⡠⠔⠒⠒⠒⠢⠤⠤⢄⣀⣀    ⣀⣀
        │                      ⡎     ⠘⠤⠤⠔⠁      ⠉⠑⠒⠒⠒⠊⠉            ⠉⠉⠉⠉
        │                      ⡇
        │                      ⡇
        │                     ⢸
        │                     ⢸
        │                     ⡸
   0.00 │⣀⣀⣀⣀⣀⣀⣀⣀⣀⣀⣀⣀⣀⣀⣀⣀⣀⣀⣀⠤⢤⠃
        └────────────────────────────────────────────────────────────────
         7042                                                     7277 eV

q: no scans averaged yet (target 0.002)

Rejected:
  z_copy.xdi: its readings were already taken from p_0001.xdi

Plan for 30 of the 60 minutes left:
     5 min  stay on p: 1 scan, for noise near 0.00193
    25 min  mount q: 3 scans, as a trial

Next: continue scanning p at spot A.
