Took in 6 new scans.

p: 6 scans averaged, noise 0.000835 (target 0.001, met)
   1.39 │                       ⡔⠉⢆
        │                      ⢠⠃ ⠈⢆
        │                      ⢸    ⠣⡀   ⢀⣀⠤⠒⠒⠒⢄       ⣀⡠⠔⠒⠒⠒⠢⠤⠤⢄⣀⣀    ⣀⣀
        │                      ⡎     ⠑⠤⠤⠔⠁      ⠉⠑⠒⠒⠒⠊⠉            ⠉⠉⠉⠉
        │                      ⡇
        │                      ⡇
        │                     ⢸
        │                     ⢸
        │                     ⡸
   0.00 │⣀⣀⣀⣀⣀⣀⣀⣀⣀⣀⣀⣀⣀⣀⣀⣀⣀⣀⣀⡴⣠⠇
        └────────────────────────────────────────────────────────────────
         7042                                                     7277 eV

Plan for 0 of the 60 minutes left:

Next: stop, as every target is met.
