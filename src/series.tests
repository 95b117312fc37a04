import ./synthetic { Recipe, measure_all }

fn scans_of(spot: Str, first_minute: Int, curves: [Curve]) -> List<Scan> {
  List.filled_by(curves.size, at => {
    minute = first_minute + at
    Scan { file: "{minute}.xdi", spot, started: Moment.epoch() + 1m * minute, curve: curves[at] }
  })
}

test "scans are kept in order, and each only once" {
  (energies, curves) = measure_all(List.filled_by(3, seed => Recipe { seed }))
  scans = scans_of("A", 0, curves)
  var series = Series(energies)
  for at in [2, 0, 1] { series.add(scans[at]) }
  expect series.add(Scan { ..scans[1], file: "copy.xdi" }) fails AlreadyTaken { file: "1.xdi" }

  series.review()
  expect series.scans == scans
  expect series.average?.scan_count == 3
}
