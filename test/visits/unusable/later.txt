Took in 1 new scan.

p: no scans averaged yet (target 0.002)

q: 1 scan averaged, noise 0.00267 (target 0.002)
   1.38 │                       ⡔⠙⡄
        │                      ⢠⠃ ⠘⢄
        │                      ⢸    ⠱⡀   ⢀⡠⠒⠒⠒⠒⠤⣀      ⣀⡠⠔⠒⠒⠒⠢⠤⠤⢄⣀⣀⣀⡀  ⣀⣀
        │                      ⡎     ⠈⠢⠤⠒⠁       ⠑⠒⠒⠉⠉⠉             ⠈⠉⠉
        │                      ⡇
        │                      ⡇
        │                     ⢸
        │                     ⢸
        │                     ⡸
   0.00 │⣀⣀⣀⣀⣀⣀⣀⣀⣀⣀⣀⣀⣀⣀⣀⣀⣀⣀⣀⠤⠤⠃
        └────────────────────────────────────────────────────────────────
         7042                                                     7277 eV

Rejected:
  p_0001.xdi: the beam was lost for part of it (an earlier version of the file)
  p_0001.xdi: it has two points at 7042 eV
  p_0002.xdi: a detector reads the same for 10 points in a row, so it's stuck or saturated
  p_0003.xdi: its energy leaps by over 100 eV between two points
  q_0001.xdi: it has 60 points, but its header says 59
  q_0003.xdi: its header has no Sample.spot

Plan for 20 of the 60 minutes left:
    20 min  mount q: 2 scans, for noise near 0.00154
  p is on hold, as its last 3 scans were rejected. One good scan lifts the hold.

Next: check p, or else change samples, to q.
