import ./synthetic { Recipe, measure_all }

fn scans_of(spot: Str, first_minute: Int, curves: [Curve]) -> List<Scan> {
  List.filled_by(curves.size, at => {
    minute = first_minute + at
    Scan { file: "{minute}.xdi", spot, started: Moment.epoch() + 1m * minute, curve: curves[at] }
  })
}

test "scans are kept in order, and each only once" {
  (energies, curves) = measure_all(List.filled_by(3, seed => Recipe { seed }))
  scans = scans_of("A", 0, curves)
  var series = Series(energies)
  for at in [2, 0, 1] { series.add(scans[at]) }
  expect series.add(Scan { ..scans[1], file: "copy.xdi" }) fails AlreadyTaken { file: "1.xdi" }

  series.review(0.02)
  expect series.scans == scans
  expect series.average?.scan_count == 3
}

test "a glitchy scan leaves the average once there are enough others to show it up" {
  (energies, curves) =
    measure_all([Recipe { seed: 0, jump: 0.2 }, Recipe { seed: 1 }, Recipe { seed: 2 }])
  var series = Series(energies)
  for scan in scans_of("A", 0, curves) {
    series.add(scan)
    series.review(0.02)
  }

  expect series.outcome(series.scans[0]) is :odd(_)
  expect series.average == average.combine(energies, curves[1..])
}
