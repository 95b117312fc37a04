Took in 3 new scans.

p: 3 scans averaged, noise 0.00122 (target 0.001)
   1.38 │                       ⡔⠙⡄
        │                      ⢠⠃ ⠘⢄
        │                      ⢸    ⠱⡀   ⢀⡠⠒⠒⠒⠒⢄       ⣀⡠⠔⠒⠒⠒⠢⠤⠤⢄⣀⣀    ⣀⣀
        │                      ⡎     ⠈⠢⠤⠒⠁      ⠉⠉⠉⠒⠉⠉⠉            ⠉⠉⠉⠉
        │                      ⡇
        │                      ⡇
        │                     ⢸
        │                     ⢸
        │                     ⡸
   0.00 │⣀⣀⣀⣀⣀⣀⣀⣀⣀⣀⣀⣀⣀⣀⣀⣀⣀⣀⣀⠤⢄⠇
        └────────────────────────────────────────────────────────────────
         7042                                                     7277 eV
  Channel 2 is left out of 2 averaged scans.
  Channel 9 is left out of 1 averaged scan.
  Channel 10 is left out of 2 averaged scans.

Plan for 10 of the 120 minutes left:
    10 min  stay on p: 2 scans, for noise near 0.000947

Next: continue scanning p at spot A.
