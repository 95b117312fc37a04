// These helpers judge made-up scans as a series does. Most tests that use them are in topics/.
import ./synthetic { Recipe, measure_all }

pub type Place = Int where 0 <= it <= 3  // one of the first four scans
pub type Repeats = Int where 1 <= it <= 6

pub fn scans_of(spot: Str, first_minute: Int, curves: [Curve]) -> List<Scan> {
  List.filled_by(curves.size, at => {
    minute = first_minute + at
    Scan { file: "{minute}.xdi", spot, started: Moment.epoch() + 1m * minute, curve: curves[at] }
  })
}

pub fn add_and_review(edit series: Series, scans: [Scan], tolerance: F64 = 0.02) {
  for scan in scans { series.add(scan) }
  series.review(tolerance)
}

// The series is reviewed each time that one of these counts of scans has arrived.
pub fn reviewed_at_counts(energies: [F64], scans: [Scan], counts: [Int]) -> Series {
  var series = Series(energies)
  for count in counts { add_and_review(edit series, scans[series.scans.size..count]) }
  series
}

pub fn reviewed_one_by_one(energies: [F64], scans: [Scan]) -> Series {
  reviewed_at_counts(energies, scans, List.filled_by(scans.size, at => at + 1))
}

// The scans are all at spot A, and arrive together.
pub fn reviewed(recipes: [Recipe], tolerance: F64 = 0.02) -> Series {
  (energies, curves) = measure_all(recipes)
  var series = Series(energies)
  add_and_review(edit series, scans_of("A", 0, curves), tolerance)
  series
}

// A letter for what became of each scan, oldest first.
pub fn outcomes(series: Series) -> Text {
  series.scans
    .map(scan => match series.outcome(scan) {
      :averaged => "a"
      :odd(_) => "o"
      :lookalike(_) => "l"
      :damaged => "d"
      :dropped => "x"
    })
    .join("")
}

test "scans are kept in order, and each only once" {
  (energies, curves) = measure_all(List.filled_by(3, seed => Recipe { seed }))
  scans = scans_of("A", 0, curves)
  var series = Series(energies)
  for at in [2, 0, 1] { series.add(scans[at]) }
  expect series.add(Scan { ..scans[1], file: "copy.xdi" }) fails AlreadyTaken { file: "1.xdi" }

  series.review(0.02)
  expect series.scans == scans
  expect series.average?.scan_count == 3
}

test "a scan that was outvoted comes back when the others are dropped, until they're put back" {
  var series =
    reviewed([Recipe { seed: 0 }, Recipe { seed: 1, jump: 0.2 }, Recipe { seed: 2, jump: 0.2 }])
  before = bytes.encode(series)
  expect outcomes(series) == "oaa"

  series.review(0.02, ["1.xdi", "2.xdi"])
  expect outcomes(series) == "axx"
  expect series.average == average.combine(series.energies, [series.scans[0].curve])

  series.review(0.02)
  expect bytes.encode(series) == before
}

test "dropping the scans that showed damage doesn't undo it" {
  var series = reviewed(List.filled_by(5, at => Recipe {
    seed: at,
    damage: if at < 4 { 0.018 * F64(at) } else { 0.0 },
  }))

  damage = series.damage
  series.review(0.02, ["2.xdi", "3.xdi"])
  expect outcomes(series) == "aaxxd"
  expect series.damage == damage
}

type Flaw = sound | jumpy | changed | ruined
data Taken { flaw: Flaw, is_moved: Bool, is_dropped: Bool }
type Takings = List<Taken> where it.size <= 8

test "the other scans are judged as if the dropped ones had never been taken" (takings: Takings) {
  (energies, curves) = measure_all(
    [Recipe { seed: 99 }] + List.filled_by(takings.size, at => {
      Recipe {
        seed: at,
        damage: if takings[at].flaw is :changed | :ruined { 0.03 * F64(at) } else { 0.0 },
        jump: if takings[at].flaw is :jumpy | :ruined { 0.3 } else { 0.0 },
      }
    })
  )

  var series = Series(energies), without = Series(energies), names = List<Text>()
  for at, taken in takings {
    scan = scans_of(if taken.is_moved { "B" } else { "A" }, at, [curves[at + 1]])[0]
    series.add(scan)
    if taken.is_dropped { names.push(scan.file) } else { without.add(scan) }
  }

  without.review(0.02)
  for _ in 0..2 {
    series.review(0.02, names)
    expect outcomes(series).chars.list().map(letter => letter == 'x')
      == takings.map(taken => taken.is_dropped)
    expect outcomes(series).replace("x", "") == outcomes(without)
    expect (series.average, series.damage) == (without.average, without.damage)
    expect series.outvoted_first_scans() == without.outvoted_first_scans()
  }
}

// Two good scans, two that show damage, and a night of ruined ones.
fn ruined_spot() -> Series {
  reviewed(List.filled_by(10, at => {
    if at < 4 {
      Recipe { seed: at, damage: 0.018 * F64(at) }
    } else {
      Recipe { seed: at, damage: 0.06, jump: 0.3 }
    }
  }))
}

test "whichever scans showed the damage are dropped, the ruined ones can't outvote the good" {
  is_dropped = List.filled_by(10, at => at < 5 and each(false, true))
  var series = ruined_spot()
  names = List.filled_by(10, at => at).filter(at => is_dropped[at]).map(at => "{at}.xdi")
  expected = List.filled_by(10, at => if is_dropped[at] { "x" } else if at < 2 { "a" } else { "d" })
  for _ in 0..2 {
    series.review(0.02, names)
    expect outcomes(series) == expected.join("")
  }
}

test "a faulty scan from before the damage stays out when the one that showed it is dropped" {
  var series = reviewed(
    [Recipe { seed: 9, jump: 0.3 }]
      + List.filled_by(4, at => { Recipe { seed: at, damage: 0.018 * F64(at) } })
  )

  expect outcomes(series) == "oaadd"
  series.review(0.02, ["1.xdi", "4.xdi"])
  expect outcomes(series) == "oxadx"
}

// Scans that are taken at a spot, each with this much damage. Ruined ones have a jump too.
data Run { spot: Text, losses: List<F64>, is_ruined: Bool = false }

// The series is reviewed after each run.
fn visited(runs: [Run]) -> Series {
  var recipes = List<Recipe>()
  for run in runs {
    for damage in run.losses {
      jump = if run.is_ruined { 0.3 } else { 0.0 }
      recipes.push(Recipe { seed: recipes.size, noise: 0.002, damage, jump })
    }
  }

  (energies, curves) = measure_all(recipes)
  var series = Series(energies)
  for run in runs {
    done = series.scans.size
    add_and_review(edit series, scans_of(run.spot, done, curves[done..done + run.losses.size]))
  }

  series
}

type Thousandths = Int where 12 <= it <= 150
type OtherSpot = b | c | d

// A run of scans that are like one of spot A's damaged ones, or like its ruined ones.
data Overlap { spot: OtherSpot, like: Place, scans: Repeats, is_ruined: Bool }
type Overlaps = List<Overlap> where it.size <= 3

type TolerancePercent = Int where 2 <= it <= 10

test "scans like a spot's damaged ones never outvote the good ones from before" (
  rate: Thousandths,
  overlaps: Overlaps,
  later_tolerance: TolerancePercent,
) {
  losses = List.filled_by(7, at => F64(rate * max(at - 1, 0)) / 1000.0)
  var runs: List<Run> = [
    Run { spot: "A", losses },
    Run { spot: "A", losses: List.filled(8, losses[6]), is_ruined: true },
  ]

  good = visited(runs).averaged_scans()
  expect 2 <= good.size <= 5
  for overlap in overlaps {
    loss = if overlap.is_ruined { losses[6] } else { losses[min(good.size + overlap.like, 6)] }
    runs.push(Run {
      spot: overlap.spot.name,
      losses: List.filled(overlap.scans, loss),
      is_ruined: overlap.is_ruined,
    })
  }

  var series = visited(runs)
  expect series.averaged_scans().first_items(good.size) == good

  // Nothing is averaged that has lost twice the tolerance more than the good scans had.
  for at, loss in runs.flat_map(run => run.losses) {
    expect loss < losses[good.size - 1] + 0.04 or series.outcome(series.scans[at]) is not :averaged
  }

  series.review(F64(later_tolerance) / 100.0)
  expect series.averaged_scans().first_items(good.size) == good
}

fn damaged_at(spot: Str, last_loss: F64 = 0.3) -> Run {
  Run { spot, losses: [0.0, 0.0, last_loss / 3.0, last_loss / 1.5, last_loss] }
}

test "a later scan is a lookalike if it's far from the good ones, and nearer to a damaged one" {
  losses = [0.0, 0.1, -0.1, 0.5, 0.04, 0.01]
  var series =
    visited([damaged_at("A")] + losses.map(loss => Run { spot: "{loss}", losses: [loss] }))
  expect outcomes(series) == "aaddd" + "aloloa"

  series.review(0.5)
  expect outcomes(series) == "aaddd" + "aaaaaa"
}

test "a scan that's like the damaged ones only by its noise isn't rejected" {
  recipes = List.filled_by(25, at => if at < 5 {
    Recipe { seed: at, noise: 0.002, damage: 0.02 * F64(at) }
  } else {
    Recipe { seed: at, noise: 0.05 }
  })

  (energies, curves) = measure_all(recipes)
  var series = Series(energies)
  add_and_review(edit series, scans_of("A", 0, curves[..5]) + scans_of("B", 5, curves[5..]))
  expect outcomes(series) == "aaddd" + "a".repeat(20)
}

test "a lookalike names the spot that was damaged first, and its own spot's damage comes before" {
  (energies, curves) = measure_all(List.filled_by(11, at => Recipe {
    seed: at,
    damage: if at < 10 { damaged_at("").losses[at % 5] } else { 0.3 },
  }))

  var series = Series(energies)
  add_and_review(edit series, scans_of("A", 5, curves[5..10]) + scans_of("C", 10, curves[10..]))
  expect series.outcome(series.scans[5]) == :lookalike("A")

  add_and_review(edit series, scans_of("Z", 0, curves[..5]))
  expect outcomes(series) == "aadddaadddl"
  expect series.outcome(series.scans[10]) == :lookalike("Z")
}

test "a lookalike is judged again when it, the good scans or the damaged ones are dropped" {
  var series = visited([damaged_at("A"), Run { spot: "B", losses: [0.3, 0.3] }])
  series.review(0.02, ["0.xdi", "5.xdi"])
  expect outcomes(series) == "xadddxl"
  series.review(0.02, ["0.xdi", "1.xdi"])
  expect outcomes(series) == "xxdddaa"
  series.review(0.02, ["2.xdi", "3.xdi", "4.xdi"])
  expect not outcomes(series).contains("l")
  series.review(0.02)
  expect outcomes(series) == "aadddll"
}

test "a scan from before the damage isn't a lookalike, and a faulty one doesn't make any" {
  faulty = Run { spot: "Z", losses: [each(-0.6, 0.3)] }
  series = visited([faulty, damaged_at("A"), Run { spot: "B", losses: [0.0, 0.0] }])
  expect outcomes(series) == "oaadddaa"
}

test "lookalikes don't outvote a sound scan at their own spot" {
  ruined = Run { spot: "B", losses: [0.3, 0.3, 0.3], is_ruined: true }
  series = visited([damaged_at("A"), ruined, Run { spot: "B", losses: [0.0] }])
  expect outcomes(series) == "aadddllla"
  expect series.outvoted_first_scans().is_empty()
}

test "after a faulty first scan has passed for damage, sound scans wait for it to be dropped" {
  var series =
    visited([Run { spot: "A", losses: [0.1, 0.0, 0.0] }, Run { spot: "B", losses: [0.0] }])
  expect outcomes(series) == "addl"
  series.review(0.02, ["0.xdi"])
  expect outcomes(series) == "xdda"
}
