// All of one sample's measured scans, and their average.
import bytes { Bytes }
import ./average { Average }
import ./outliers
import ./scan { Curve }

pub data Scan { file: Text, spot: Text, started: Moment, curve: Curve }

// The energy is where it's farthest from the other scans.
pub type Outcome = averaged | odd(energy: F64)

// The scan in this file is the same one.
pub data AlreadyTaken { file: Text }

pub type Series {
  pub readonly energies: List<F64>,  // in eV above the edge
  pub readonly scans: List<Scan> = [],
  odd_scans: Map<Moment, F64> = Map(),  // by start time, with the energy where each is worst
  pub readonly average: Average? = none,
}
  // No scan is here twice, and they're in the order that they were taken.
  claim every i in 1..@scans.size { @scans[i - 1].started < @scans[i].started }

pub Series is Bytes

pub fn Series.new(take energies: List<F64>) -> Series { Series { energies } }

// The scan doesn't count until the next `review`.
pub fn Series.add(edit self, take scan: Scan) {
  claim if succeeds { @scans.size == (old @scans).size + 1 }
  claim if fails { identical(self, old self) }

  at = @scans.find_where(other => other.started >= scan.started) else @scans.size
  if @scans.get(at) is some(other) and other.started == scan.started {
    fail AlreadyTaken { file: other.file }
  }

  @scans.insert(at, scan)
}

pub fn Series.outcome(self, scan: Scan) -> Outcome {
  if @odd_scans.get(scan.started) is some(energy) { :odd(energy) } else { :averaged }
}

// Judges every scan again in the light of the others, and brings the average up to date. Scans may
// differ by `tolerance`, as a share of the edge step.
pub fn Series.review(edit self, tolerance: F64) {
  @odd_scans = find_odd(@energies, @scans, tolerance)
  @average =
    average.combine(@energies, curves_of(@scans.filter(scan => @outcome(scan) is :averaged)))
}

fn curves_of(scans: [Scan]) -> List<Curve> { scans.map(scan => scan.curve) }

fn find_odd(energies: [F64], scans: [Scan], allowance: F64) -> Map<Moment, F64> {
  var odd = Map<Moment, F64>()
  for at, finding in outliers.find(energies, curves_of(scans), allowance) {
    if finding is some(energy) { odd[scans[at].started] = energy }
  }

  odd
}
