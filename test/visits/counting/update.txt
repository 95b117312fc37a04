Took in 6 new scans.

p: 6 scans averaged, noise 0.00361 (target 0.002)
   1.43 │                      ⡜⢳
        │                     ⢠⠃ ⢧
        │                     ⢸  ⠈⢆   ⢀⠤⠒⠢⣀     ⣀⡠⠤⠤⠤⢄⣀       ⣀⣀⣀⡠⣀⣀⣀⣀
        │                     ⢸   ⠈⠣⠤⠔⠁    ⠉⠒⠒⠒⠉       ⠉⠑⠒⠒⠒⠉⠉        ⠉⠉⠉
        │                     ⡜
        │                     ⡇
        │                     ⡇
        │                    ⢠⠃
        │                    ⢸
  -0.04 │⠤⠤⠤⠤⠤⠤⠤⠤⠤⠤⠤⠤⠤⠤⠤⠤⣤⠤⠴⠾⠜
        └────────────────────────────────────────────────────────────────
         7017                                                     7336 eV

Plan for 60 of the 60 minutes left:
    60 min  stay on p: 12 scans, for noise near 0.00209
  p is left 2 scans short, for lack of time.

Next: continue scanning p at spot A.
