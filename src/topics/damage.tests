// Finding beam damage, and keeping the scans that follow it out of the average.
import random
import server/scenarios
import ../average
import ../main { finish_scan, output_of, update, with_visit }
import ../series {
  Repeats, Scan, Series, outcomes, reviewed_at_counts, reviewed_one_by_one, scans_of,
}
import ../synthetic { Recipe, measure_all }

// Spot A is damaged from its third scan on, though its last looks fresh. Then spot B is fine.
fn two_spots() -> (List<F64>, List<Scan>) {
  losses = [0.0, 0.018, 0.036, 0.054, 0.072, 0.0, 0.0, 0.0]
  (energies, curves) = measure_all(List.filled_by(8, at => Recipe { seed: at, damage: losses[at] }))
  (energies, scans_of("A", 0, curves[..6]) + scans_of("B", 6, curves[6..]))
}

test "a damaged spot's later scans leave the average, and a fresh spot's enter it" {
  (energies, scans) = two_spots()
  var series = reviewed_one_by_one(energies, scans)
  expect outcomes(series) == "aaddddaa"
  expect series.average
    == average.combine(energies, (scans[..2] + scans[6..]).map(scan => scan.curve))

  series.review(1.0)
  expect outcomes(series) == "aaddddaa"
}

test "in whatever order the scans arrive, none after the damage is averaged" {
  (energies, scans) = two_spots()
  for seed in 0..30 {
    var shuffled = copy scans, rng = random.new(seed)
    rng.shuffle(edit shuffled)
    series = reviewed_one_by_one(energies, shuffled)
    expect outcomes(series).starts_with("a") and outcomes(series).ends_with("ddddaa")
  }
}

type Percent = Int where -40 <= it <= 40

// A run of like scans. Its faults are near the edge and far above it.
data Stretch { damage: Percent, jump: Percent, scans: Repeats, ends_run: Bool }
type Stretches = List<Stretch> where it.size <= 3

test "once a spot shows damage, nothing scanned there later changes the average" (
  later: Stretches,
  is_seen_in_time: Bool,
) {
  var recipes = List.filled_by(4, at => Recipe { seed: at, damage: 0.018 * F64(at) })
  var run_ends = List<Int>()
  if is_seen_in_time { run_ends.push(recipes.size) }

  for stretch in later {
    for _ in 0..stretch.scans {
      (damage, jump) = (F64(stretch.damage) / 100.0, F64(stretch.jump) / 100.0)
      recipes.push(Recipe { seed: recipes.size, damage, jump })
    }

    if stretch.ends_run { run_ends.push(recipes.size) }
  }

  (energies, curves) = measure_all(recipes)
  series = reviewed_at_counts(energies, scans_of("A", 0, curves), run_ends + [recipes.size])
  expect outcomes(series) == "aa".pad_end(recipes.size, 'd')
  expect series.average == average.combine(energies, curves[..2])
}

type Presence = present | late | dropped
type Rounds = List<[Presence; 4]> where it.size <= 4

// A spot has five good scans and three damaged ones. Each round is an update, and says what has
// become of the second to the fifth. One that's late stays away only if it hasn't come yet.
test "a damaged spot counts the most good scans that it has had, however they come and go" (
  rounds: Rounds,
) {
  (energies, curves) =
    measure_all(List.filled_by(8, at => Recipe { seed: at, damage: 0.1 * F64(max(at - 4, 0)) }))
  scans = scans_of("A", 0, curves)
  var series = Series(energies), most = 0
  for at in [0, 5, 6, 7] { series.add(scans[at]) }

  for round in rounds + [[Presence.present; 4]] {
    var names = List<Text>()
    for at, presence in round {
      scan = scans[at + 1]
      if presence is not :late and not series.scans.has(scan) { series.add(scan) }
      if presence is :dropped { names.push(scan.file) }
    }

    series.review(0.02, names)
    most = max(most, outcomes(series).count("a"))
    expect series.damage["A"].scans_before == most
  }

  expect most == 5
}

test "a night of scans at a ruined spot doesn't outvote the good ones" with scenarios {
  updates_before_bed = each(true, false)
  with_visit(() => {
    for at in 0..4 {
      finish_scan("iron", "A", at, Recipe { seed: at, damage: 0.018 * F64(at) })
    }

    if updates_before_bed { expect output_of(update).contains("Beam damage at spot A") }
    for at in 4..12 {
      finish_scan("iron", "A", at, Recipe { seed: at, damage: 0.06, jump: 0.3 })
    }

    output = output_of(update)
    expect output.contains("iron: 2 scans averaged")
    expect output.count("the beam had damaged its spot") == 10
    expect output.ends_with("Next: move to a fresh spot on iron.\n")
  })
}
