Took in 4 new scans.
No measured scan is named p_9.xdi, so it isn't dropped.
No measured scan is named p_0003.xdi, so it isn't dropped.

p: 3 scans averaged, noise 0.00189 (target 0.004, met)
   1.40 │                       ⡔⠑⡄
        │                      ⢠⠃ ⠘⢄
        │                      ⢸    ⠣⡀    ⢀⠤⠒⠒⠒⢄       ⣀⡠⠤⠤⠒⠒⠢⠤⣀⣀⡀     ⣀⣀
        │                      ⡎     ⠑⠤⠤⠤⠊⠁     ⠉⠑⠒⠒⠒⠊⠉          ⠈⠉⠉⠉⠉⠉
        │                      ⡇
        │                      ⡇
        │                     ⢸
        │                     ⢸
        │                     ⡸
  -0.01 │⣀⣀⣀⣀⣀⣀⣀⣀⣀⣀⣀⣀⣀⣀⣀⣀⣀⣀⣀⠤⠤⠇
        └────────────────────────────────────────────────────────────────
         7042                                                     7277 eV

Rejected:
  night/p_0003.xdi: it's in drop_scans

Plan for 0 of the 120 minutes left:

Next: stop, as every target is met.
