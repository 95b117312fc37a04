Took in 3 new scans.
No measured scan is named q_0003.xdi, so it isn't dropped.

p: 1 scan averaged, noise 0.00367 (target 0.002)
   1.39 │                       ⡔⠙⡄
        │                      ⢠⠃ ⠘⢄
        │                      ⢸    ⠱⡀    ⡠⠒⠒⠒⠒⢄       ⣀⡠⠔⠒⠒⠒⠢⠤⠤⢄⡀     ⣀⣀
        │                      ⡎     ⠈⠢⠤⠤⠊      ⠉⠑⠒⠒⠉⠉⠉          ⠈⠉⠉⠉⠉⠉
        │                      ⡇
        │                      ⡇
        │                     ⢸
        │                     ⢸
        │                     ⡸
  -0.01 │⣀⣀⣀⣀⣀⣀⣀⣀⣀⣀⣀⣀⣀⣀⣀⣀⣀⣀⣀⠤⢄⠇
        └────────────────────────────────────────────────────────────────
         7042                                                     7277 eV

q: no scans averaged yet (target 0.002)

Rejected:
  p_0004.xdi: it's in drop_scans
  q_0004.xdi: it's in drop_scans
  p_0002.xdi: its signal shows no absorption edge
  p_0003.xdi: its signal shows no absorption edge
  q_0001.xdi: its signal shows no absorption edge
  q_0002.xdi: its signal shows no absorption edge
  q_0003.xdi: its signal shows no absorption edge

Plan for 25 of the 120 minutes left:
    25 min  mount p: 3 scans, for noise near 0.00184
  q is on hold, as its last 3 scans were rejected. One good scan lifts the hold.

Next: check q, or else change samples, to p.
