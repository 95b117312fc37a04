import random
import ./synthetic { Recipe, measure_all }

fn scans_of(spot: Str, first_minute: Int, curves: [Curve]) -> List<Scan> {
  List.filled_by(curves.size, at => {
    minute = first_minute + at
    Scan { file: "{minute}.xdi", spot, started: Moment.epoch() + 1m * minute, curve: curves[at] }
  })
}

test "scans are kept in order, and each only once" {
  (energies, curves) = measure_all(List.filled_by(3, seed => Recipe { seed }))
  scans = scans_of("A", 0, curves)
  var series = Series(energies)
  for at in [2, 0, 1] { series.add(scans[at]) }
  expect series.add(Scan { ..scans[1], file: "copy.xdi" }) fails AlreadyTaken { file: "1.xdi" }

  series.review(0.02)
  expect series.scans == scans
  expect series.average?.scan_count == 3
}

test "a glitchy scan leaves the average once there are enough others to show it up" {
  (energies, curves) =
    measure_all([Recipe { seed: 0, jump: 0.2 }, Recipe { seed: 1 }, Recipe { seed: 2 }])
  var series = Series(energies)
  for scan in scans_of("A", 0, curves) {
    series.add(scan)
    series.review(0.02)
  }

  expect series.outcome(series.scans[0]) is :odd(_)
  expect series.average == average.combine(energies, curves[1..])
}

fn Series.outcomes(self) -> Text {
  @scans
    .map(scan => match @outcome(scan) {
      :averaged => "a"
      :odd(_) => "o"
      :damaged => "d"
    })
    .join("")
}

// Spot A is damaged from its third scan on, though its last looks fresh. Then spot B is fine.
fn two_spots() -> (List<F64>, List<Scan>) {
  losses = [0.0, 0.018, 0.036, 0.054, 0.072, 0.0, 0.0, 0.0]
  (energies, curves) = measure_all(List.filled_by(8, at => Recipe { seed: at, damage: losses[at] }))
  (energies, scans_of("A", 0, curves[..6]) + scans_of("B", 6, curves[6..]))
}

test "a damaged spot's later scans leave the average, and a fresh spot's enter it" {
  (energies, scans) = two_spots()
  var series = Series(energies)
  for scan in scans {
    series.add(scan)
    series.review(0.02)
  }

  expect series.outcomes() == "aaddddaa"
  expect series.average == average.combine(energies, curves_of(scans[..2] + scans[6..]))

  series.review(1.0)
  expect series.outcomes() == "aaddddaa"
}

test "in whatever order the scans arrive, none after the damage is averaged" {
  (energies, scans) = two_spots()
  for seed in 0..30 {
    var shuffled = copy scans, series = Series(energies), rng = random.new(seed)
    rng.shuffle(edit shuffled)
    for scan in shuffled {
      series.add(scan)
      series.review(0.02)
    }

    expect series.outcomes().starts_with("a") and series.outcomes().ends_with("ddddaa")
  }
}

test "a faulty first scan isn't taken for the only undamaged one" {
  recipes = List.filled_by(5, seed => Recipe { seed, jump: if seed == 0 { 0.3 } else { 0.0 } })
  (energies, curves) = measure_all(recipes)
  var series = Series(energies)
  for scan in scans_of("A", 0, curves) {
    series.add(scan)
    series.review(0.02)
  }

  expect series.outcomes() == "oaaaa"
}

type Percent = Int where -40 <= it <= 40
type Repeats = Int where 1 <= it <= 6

// A run of like scans. Its faults are near the edge and far above it.
data Stretch { damage: Percent, jump: Percent, scans: Repeats, ends_run: Bool }
type Stretches = List<Stretch> where it.size <= 3

test "once a spot shows damage, nothing scanned there later changes the average" (
  later: Stretches,
  is_seen_in_time: Bool,
) {
  var recipes = List.filled_by(4, at => Recipe { seed: at, damage: 0.018 * F64(at) })
  var run_ends = Set<Int>()
  if is_seen_in_time { run_ends.add(recipes.size) }

  for stretch in later {
    for _ in 0..stretch.scans {
      (damage, jump) = (F64(stretch.damage) / 100.0, F64(stretch.jump) / 100.0)
      recipes.push(Recipe { seed: recipes.size, damage, jump })
    }

    if stretch.ends_run { run_ends.add(recipes.size) }
  }

  (energies, curves) = measure_all(recipes)
  var series = Series(energies)
  for scan in scans_of("A", 0, curves) {
    series.add(scan)
    if run_ends.has(series.scans.size) { series.review(0.02) }
  }

  series.review(0.02)
  expect series.outcomes() == "aa".pad_end(recipes.size, 'd')
  expect series.average == average.combine(energies, curves[..2])
}

type FarAbove = Int where 50 <= it <= 320
type JumpPercent = Int where 8 <= it <= 40
type Place = Int where 0 <= it <= 3
data Jump { scan: Place, energy: FarAbove, percent: JumpPercent, is_down: Bool }
type Jumps = List<Jump> where it.size <= 2

// Seven scans of a spot arrive one by one. Each has lost `rate` more of its peak than the last.
fn series_with(jumps: [Jump], rate: F64) -> Series {
  var recipes = List.filled_by(7, at => Recipe { seed: at, damage: rate * F64(at) })
  for jump in jumps {
    recipes[jump.scan].jump = F64(if jump.is_down { -jump.percent } else { jump.percent }) / 100.0
    recipes[jump.scan].jump_at = F64(jump.energy)
  }

  (energies, curves) = measure_all(recipes)
  var series = Series(energies)
  for scan in scans_of("A", 0, curves) {
    series.add(scan)
    series.review(0.02)
  }

  series
}

test "jumps far from the edge neither pass for damage nor hide it" (jumps: Jumps) {
  expected = List.filled_by(7, at => if jumps.any(jump => jump.scan == at) { "o" } else { "a" })
  expect series_with(jumps, 0.0).outcomes() == expected.join("")
  expect series_with(jumps, 0.018).damage.has("A")
}
