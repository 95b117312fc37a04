// These helpers judge made-up scans as a series does. Most tests that use them are in topics/.
import ./synthetic { Recipe, measure_all }

pub type Place = Int where 0 <= it <= 3  // one of the first four scans
pub type Repeats = Int where 1 <= it <= 6

pub fn scans_of(spot: Str, first_minute: Int, curves: [Curve]) -> List<Scan> {
  List.filled_by(curves.size, at => {
    minute = first_minute + at
    Scan { file: "{minute}.xdi", spot, started: Moment.epoch() + 1m * minute, curve: curves[at] }
  })
}

pub fn add_and_review(edit series: Series, scans: [Scan], tolerance: F64 = 0.02) {
  for scan in scans { series.add(scan) }
  series.review(tolerance)
}

// The series is reviewed each time that one of these counts of scans has arrived.
pub fn reviewed_at_counts(energies: [F64], scans: [Scan], counts: [Int]) -> Series {
  var series = Series(energies)
  for count in counts { add_and_review(edit series, scans[series.scans.size..count]) }
  series
}

pub fn reviewed_one_by_one(energies: [F64], scans: [Scan]) -> Series {
  reviewed_at_counts(energies, scans, List.filled_by(scans.size, at => at + 1))
}

// The scans are all at spot A, and arrive together.
pub fn reviewed(recipes: [Recipe], tolerance: F64 = 0.02) -> Series {
  (energies, curves) = measure_all(recipes)
  var series = Series(energies)
  add_and_review(edit series, scans_of("A", 0, curves), tolerance)
  series
}

// A letter for what became of each scan, oldest first.
pub fn outcomes(series: Series) -> Text {
  series.scans
    .map(scan => match series.outcome(scan) {
      :averaged => "a"
      :odd(_) => "o"
      :lookalike(_) => "l"
      :damaged => "d"
      :dropped => "x"
    })
    .join("")
}

test "scans are kept in order, and each only once" {
  (energies, curves) = measure_all(List.filled_by(3, seed => Recipe { seed }))
  scans = scans_of("A", 0, curves)
  var series = Series(energies)
  for at in [2, 0, 1] { series.add(scans[at]) }
  expect series.add(Scan { ..scans[1], file: "copy.xdi" }) fails AlreadyTaken { file: "1.xdi" }

  series.review(0.02)
  expect series.scans == scans
  expect series.average?.scan_count == 3
}
