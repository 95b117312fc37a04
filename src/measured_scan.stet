// A scan as it's kept once it has been measured, and its curve as it's compared with others.
import ./channels { Verdict }
import ./outliers
import ./scan { Curve }
import ./spikes

pub data Scan {
  file: Text,
  spot: Text,
  started: Moment,
  curve: Curve,
  channels: List<Verdict> = [],  // lowest first, and empty if it was measured without channels
}

// Scans that depart from others, by start time, each with the energy where it's worst.
pub type OddScans = Map<Moment, F64>

pub spec fn is_in_order(scans: [Scan]) -> Bool {
  every i in 0..scans.size, j in i + 1..scans.size { scans[i].started < scans[j].started }
}

// The scans' curves, without the spikes that show once they're side by side.
pub fn curves_of(energies: [F64], scans: [Scan]) -> List<Curve> {
  claim result.size == scans.size
  claim every at, scan in scans { spikes.is_cut_from(result[at], scan.curve) }

  spikes.set_aside(energies, scans.map(scan => scan.curve))
}

// The voters that stand apart from the rest of them by more than `allowance`.
pub fn find_odd(energies: [F64], voters: [Scan], allowance: F64) -> OddScans {
  var odd = Map<Moment, F64>()
  for at, finding in outliers.find(energies, curves_of(energies, voters), allowance) {
    if finding is some(energy) { odd[voters[at].started] = energy }
  }

  odd
}
