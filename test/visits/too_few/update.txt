Took in 0 new scans.

p: no scans averaged yet (target 0.002)

q: no scans averaged yet (target 0.002)

Rejected:
  p_0001.xdi: too few of its channels are usable: 1 of 4
  p_0002.xdi: too few of its channels are usable: 1 of 4
  p_0003.xdi: too few of its channels are usable: 1 of 4

Plan for 25 of the 60 minutes left:
    25 min  mount q: 3 scans, as a trial
  p is on hold, as its last 3 scans were rejected. One good scan lifts the hold.

Next: check p, or else change samples, to q.
