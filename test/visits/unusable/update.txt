Took in 0 new scans.

p: no scans averaged yet (target 0.002)

q: no scans averaged yet (target 0.002)

Rejected:
  p_0001.xdi: the beam was lost for part of it
  p_0002.xdi: a detector reads the same for 10 points in a row, so it's stuck or saturated
  p_0003.xdi: its energy leaps by over 100 eV between two points
  q_0001.xdi: it has 60 points, but its header says 59
  q_0002.xdi: line 12 isn't a full row of numbers
  q_0003.xdi: its header has no Sample.spot

Plan for 15 of the 60 minutes left:
    15 min  stay on q: 3 scans, as a trial
  p is on hold, as its last 3 scans were rejected. One good scan lifts the hold.

Next: continue scanning q at spot A.
