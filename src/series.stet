// All of one sample's measured scans, and their average.
import bytes { Bytes }
import ./average { Average }
import ./scan { Curve }

pub data Scan { file: Text, spot: Text, started: Moment, curve: Curve }

// The scan in this file is the same one.
pub data AlreadyTaken { file: Text }

pub type Series {
  pub readonly energies: List<F64>,  // in eV above the edge
  pub readonly scans: List<Scan> = [],
  pub readonly average: Average? = none,
}
  // No scan is here twice, and they're in the order that they were taken.
  claim every i in 1..@scans.size { @scans[i - 1].started < @scans[i].started }

pub Series is Bytes

pub fn Series.new(take energies: List<F64>) -> Series { Series { energies } }

// The scan doesn't count until the next `review`.
pub fn Series.add(edit self, take scan: Scan) {
  claim if succeeds { @scans.size == (old @scans).size + 1 }
  claim if fails { identical(self, old self) }

  at = @scans.find_where(other => other.started >= scan.started) else @scans.size
  if @scans.get(at) is some(other) and other.started == scan.started {
    fail AlreadyTaken { file: other.file }
  }

  @scans.insert(at, scan)
}

// Brings the average up to date.
pub fn Series.review(edit self) {
  @average = average.combine(@energies, @scans.map(scan => scan.curve))
}
