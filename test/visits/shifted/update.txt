Took in 4 new scans.

p: 3 scans averaged, noise 0.00189 (target 0.003, met)
   1.42 │                       ⡔⠉⢆
        │                      ⢠⠃ ⠈⢆
        │                      ⢸    ⠣⡀    ⢀⠤⠒⠒⠢⣀       ⣀⡠⠤⠤⠤⠤⢄⣀⣀⡀
        │                      ⡎     ⠑⠤⠤⠤⠊⠁     ⠉⠑⠒⠒⠒⠊⠉         ⠈⠉⠉⠉⠑⠒⠉⠉⠉
        │                      ⡇
        │                      ⡇
        │                     ⢸
        │                     ⢸
        │                     ⡜
   0.00 │⣀⣀⣀⣀⣀⣀⣀⣀⣀⣀⣀⣀⣀⣀⣀⣀⣀⣀⣀⠴⠤⠃
        └────────────────────────────────────────────────────────────────
         7042                                                     7277 eV

q: 1 scan averaged, noise 0.00298 (target 0.002)
   1.42 │                       ⡔⠉⢆
        │                      ⢠⠃ ⠈⢆
        │                      ⢸    ⠳⡀    ⢀⠤⠒⠒⠢⣀       ⣀⣀⡠⠤⠤⠤⠤⠤⣀⡀
        │                      ⡎     ⠙⠤⠤⠤⠊⠁     ⠉⠑⠒⠒⠒⠊⠉         ⠈⠉⠉⠉⠉⠉⠉⠉⠉
        │                      ⡇
        │                      ⡇
        │                     ⢸
        │                     ⢸
        │                     ⡸
  -0.01 │⣀⣀⣀⣀⣀⣀⣀⣀⣀⣀⣀⣀⣀⣀⣀⣀⣀⣀⣀⠴⠤⠇
        └────────────────────────────────────────────────────────────────
         7042                                                     7277 eV

Rejected:
  p_0004.xdi: its reference doesn't match the first scan's reference within 10 eV
  p_0005.xdi: a scan with its start time was already taken from p_0001.xdi

Plan for 20 of the 20 minutes left:
    20 min  mount q: 2 scans, for noise near 0.00172

Next: change samples, to q.
