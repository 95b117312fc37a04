// These helpers judge made-up scans as a series does. Most tests that use them are in topics/.
import ./synthetic { Recipe, measure_all }

pub type Place = Int where 0 <= it <= 3  // one of the first four scans
pub type Repeats = Int where 1 <= it <= 6

pub fn scans_of(spot: Str, first_minute: Int, curves: [Curve]) -> List<Scan> {
  List.filled_by(curves.size, at => {
    minute = first_minute + at
    Scan { file: "{minute}.xdi", spot, started: Moment.epoch() + 1m * minute, curve: curves[at] }
  })
}

pub fn add_and_review(edit series: Series, scans: [Scan], tolerance: F64 = 0.02) {
  for scan in scans { series.add(scan) }
  series.review(tolerance)
}

// The series is reviewed each time that one of these counts of scans has arrived.
pub fn reviewed_at_counts(energies: [F64], scans: [Scan], counts: [Int]) -> Series {
  var series = Series(energies)
  for count in counts { add_and_review(edit series, scans[series.scans.size..count]) }
  series
}

pub fn reviewed_one_by_one(energies: [F64], scans: [Scan]) -> Series {
  reviewed_at_counts(energies, scans, List.filled_by(scans.size, at => at + 1))
}

// The scans are all at spot A, and arrive together.
pub fn reviewed(recipes: [Recipe], tolerance: F64 = 0.02) -> Series {
  (energies, curves) = measure_all(recipes)
  var series = Series(energies)
  add_and_review(edit series, scans_of("A", 0, curves), tolerance)
  series
}

// A letter for what became of each scan, oldest first.
pub fn outcomes(series: Series) -> Text {
  series.scans
    .map(scan => match series.outcome(scan) {
      :averaged => "a"
      :odd(_) => "o"
      :lookalike(_) => "l"
      :damaged => "d"
      :dropped => "x"
    })
    .join("")
}

test "scans are kept in order, and each only once" {
  (energies, curves) = measure_all(List.filled_by(3, seed => Recipe { seed }))
  scans = scans_of("A", 0, curves)
  var series = Series(energies)
  for at in [2, 0, 1] { series.add(scans[at]) }
  expect series.add(Scan { ..scans[1], file: "copy.xdi" }) fails AlreadyTaken { file: "1.xdi" }

  series.review(0.02)
  expect series.scans == scans
  expect series.average?.scan_count == 3
}

test "a scan that was outvoted comes back when the others are dropped, until they're put back" {
  var series =
    reviewed([Recipe { seed: 0 }, Recipe { seed: 1, jump: 0.2 }, Recipe { seed: 2, jump: 0.2 }])
  before = bytes.encode(series)
  expect outcomes(series) == "oaa"

  series.review(0.02, ["1.xdi", "2.xdi"])
  expect outcomes(series) == "axx"
  expect series.average == average.combine(series.energies, [series.scans[0].curve])

  series.review(0.02)
  expect bytes.encode(series) == before
}

test "dropping the scans that showed damage doesn't undo it" {
  var series = reviewed(List.filled_by(5, at => Recipe {
    seed: at,
    damage: if at < 4 { 0.018 * F64(at) } else { 0.0 },
  }))

  damage = series.damage
  series.review(0.02, ["2.xdi", "3.xdi"])
  expect outcomes(series) == "aaxxd"
  expect series.damage == damage
}

type Flaw = sound | jumpy | changed | ruined
data Taken { flaw: Flaw, is_moved: Bool, is_dropped: Bool }
type Takings = List<Taken> where it.size <= 8

test "the other scans are judged as if the dropped ones had never been taken" (takings: Takings) {
  (energies, curves) = measure_all(
    [Recipe { seed: 99 }] + List.filled_by(takings.size, at => {
      Recipe {
        seed: at,
        damage: if takings[at].flaw is :changed | :ruined { 0.03 * F64(at) } else { 0.0 },
        jump: if takings[at].flaw is :jumpy | :ruined { 0.3 } else { 0.0 },
      }
    })
  )

  var series = Series(energies), without = Series(energies), names = List<Text>()
  for at, taken in takings {
    scan = scans_of(if taken.is_moved { "B" } else { "A" }, at, [curves[at + 1]])[0]
    series.add(scan)
    if taken.is_dropped { names.push(scan.file) } else { without.add(scan) }
  }

  without.review(0.02)
  for _ in 0..2 {
    series.review(0.02, names)
    expect outcomes(series).chars.list().map(letter => letter == 'x')
      == takings.map(taken => taken.is_dropped)
    expect outcomes(series).replace("x", "") == outcomes(without)
    expect (series.average, series.damage) == (without.average, without.damage)
    expect series.outvoted_first_scans() == without.outvoted_first_scans()
  }
}

// Two good scans, two that show damage, and a night of ruined ones.
fn ruined_spot() -> Series {
  reviewed(List.filled_by(10, at => {
    if at < 4 {
      Recipe { seed: at, damage: 0.018 * F64(at) }
    } else {
      Recipe { seed: at, damage: 0.06, jump: 0.3 }
    }
  }))
}

test "whichever scans showed the damage are dropped, the ruined ones can't outvote the good" {
  is_dropped = List.filled_by(10, at => at < 5 and each(false, true))
  var series = ruined_spot()
  names = List.filled_by(10, at => at).filter(at => is_dropped[at]).map(at => "{at}.xdi")
  expected = List.filled_by(10, at => if is_dropped[at] { "x" } else if at < 2 { "a" } else { "d" })
  for _ in 0..2 {
    series.review(0.02, names)
    expect outcomes(series) == expected.join("")
  }
}

test "a faulty scan from before the damage stays out when the one that showed it is dropped" {
  var series = reviewed(
    [Recipe { seed: 9, jump: 0.3 }]
      + List.filled_by(4, at => { Recipe { seed: at, damage: 0.018 * F64(at) } })
  )

  expect outcomes(series) == "oaadd"
  series.review(0.02, ["1.xdi", "4.xdi"])
  expect outcomes(series) == "oxadx"
}
