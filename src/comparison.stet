// Sets a sample's scans side by side, as every stage of judging and the average do.
import ./outliers
import ./scan { Curve }
import ./series { Scan }
import ./spikes

// Scans that depart from others, by start time, each with the energy where it's worst.
pub type OddScans = Map<Moment, F64>

// The scans' curves, without the spikes that show once they're side by side.
pub fn curves_of(energies: [F64], scans: [Scan]) -> List<Curve> {
  claim result.size == scans.size
  claim every at, scan in scans { spikes.is_cut_from(result[at], scan.curve) }

  spikes.set_aside_by_other_scans(energies, scans.map(scan => scan.curve))
}

// The voters that stand apart from the rest of them by more than `allowance`.
pub fn find_odd(energies: [F64], voters: [Scan], allowance: F64) -> OddScans {
  var odd = Map<Moment, F64>()
  for at, finding in outliers.find(energies, curves_of(energies, voters), allowance) {
    if finding is some(energy) { odd[voters[at].started] = energy }
  }

  odd
}
