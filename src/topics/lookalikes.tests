// Scans at other spots that look like a spot's damaged ones.
import server/scenarios { write_file }
import ../main { finish_scan, iron_on_hold, only_iron, output_of, update, with_visit }
import ../series { Place, Repeats, Series, add_and_review, outcomes, scans_of }
import ../synthetic { Recipe, measure_all }

// Scans that are taken at a spot, each with this much damage. Ruined ones have a jump too.
data Run { spot: Text, losses: List<F64>, is_ruined: Bool = false }

// The series is reviewed after each run.
fn visited(runs: [Run]) -> Series {
  var recipes = List<Recipe>()
  for run in runs {
    for damage in run.losses {
      jump = if run.is_ruined { 0.3 } else { 0.0 }
      recipes.push(Recipe { seed: recipes.size, noise: 0.002, damage, jump })
    }
  }

  (energies, curves) = measure_all(recipes)
  var series = Series(energies)
  for run in runs {
    done = series.scans.size
    add_and_review(edit series, scans_of(run.spot, done, curves[done..done + run.losses.size]))
  }

  series
}

fn damaged_at(spot: Str, last_loss: F64 = 0.3) -> Run {
  Run { spot, losses: [0.0, 0.0, last_loss / 3.0, last_loss / 1.5, last_loss] }
}

test "a later scan is a lookalike if it's far from the good ones, and nearer to a damaged one" {
  losses = [0.0, 0.1, -0.1, 0.5, 0.04, 0.01]
  var series =
    visited([damaged_at("A")] + losses.map(loss => Run { spot: "{loss}", losses: [loss] }))
  expect outcomes(series) == "aaddd" + "aloloa"

  series.review(0.5)
  expect outcomes(series) == "aaddd" + "aaaaaa"
}

test "a scan that's like the damaged ones only by its noise isn't rejected" {
  recipes = List.filled_by(25, at => if at < 5 {
    Recipe { seed: at, noise: 0.002, damage: 0.02 * F64(at) }
  } else {
    Recipe { seed: at, noise: 0.05 }
  })

  (energies, curves) = measure_all(recipes)
  var series = Series(energies)
  add_and_review(edit series, scans_of("A", 0, curves[..5]) + scans_of("B", 5, curves[5..]))
  expect outcomes(series) == "aaddd" + "a".repeat(20)
}

test "a lookalike names the spot that was damaged first, and its own spot's damage comes before" {
  (energies, curves) = measure_all(List.filled_by(11, at => Recipe {
    seed: at,
    damage: if at < 10 { damaged_at("").losses[at % 5] } else { 0.3 },
  }))

  var series = Series(energies)
  add_and_review(edit series, scans_of("A", 5, curves[5..10]) + scans_of("C", 10, curves[10..]))
  expect series.outcome(series.scans[5]) == :lookalike("A")

  add_and_review(edit series, scans_of("Z", 0, curves[..5]))
  expect outcomes(series) == "aadddaadddl"
  expect series.outcome(series.scans[10]) == :lookalike("Z")
}

test "a lookalike is judged again when it, the good scans or the damaged ones are dropped" {
  var series = visited([damaged_at("A"), Run { spot: "B", losses: [0.3, 0.3] }])
  series.review(0.02, ["0.xdi", "5.xdi"])
  expect outcomes(series) == "xadddxl"
  series.review(0.02, ["0.xdi", "1.xdi"])
  expect outcomes(series) == "xxdddaa"
  series.review(0.02, ["2.xdi", "3.xdi", "4.xdi"])
  expect not outcomes(series).contains("l")
  series.review(0.02)
  expect outcomes(series) == "aadddll"
}

test "a scan from before the damage isn't a lookalike, and a faulty one doesn't make any" {
  faulty = Run { spot: "Z", losses: [each(-0.6, 0.3)] }
  series = visited([faulty, damaged_at("A"), Run { spot: "B", losses: [0.0, 0.0] }])
  expect outcomes(series) == "oaadddaa"
}

test "lookalikes don't outvote a sound scan at their own spot" {
  ruined = Run { spot: "B", losses: [0.3, 0.3, 0.3], is_ruined: true }
  series = visited([damaged_at("A"), ruined, Run { spot: "B", losses: [0.0] }])
  expect outcomes(series) == "aadddllla"
  expect series.outvoted_first_scans().is_empty()
}

test "after a faulty first scan has passed for damage, sound scans wait for it to be dropped" {
  var series =
    visited([Run { spot: "A", losses: [0.1, 0.0, 0.0] }, Run { spot: "B", losses: [0.0] }])
  expect outcomes(series) == "addl"
  series.review(0.02, ["0.xdi"])
  expect outcomes(series) == "xdda"
}

type Thousandths = Int where 12 <= it <= 150
type OtherSpot = b | c | d

// A run of scans that are like one of spot A's damaged ones, or like its ruined ones.
data Overlap { spot: OtherSpot, like: Place, scans: Repeats, is_ruined: Bool }
type Overlaps = List<Overlap> where it.size <= 3

type TolerancePercent = Int where 2 <= it <= 10

test "scans like a spot's damaged ones never outvote the good ones from before" (
  rate: Thousandths,
  overlaps: Overlaps,
  later_tolerance: TolerancePercent,
) {
  losses = List.filled_by(7, at => F64(rate * max(at - 1, 0)) / 1000.0)
  var runs: List<Run> = [
    Run { spot: "A", losses },
    Run { spot: "A", losses: List.filled(8, losses[6]), is_ruined: true },
  ]

  good = visited(runs).averaged_scans()
  expect 2 <= good.size <= 5
  for overlap in overlaps {
    loss = if overlap.is_ruined { losses[6] } else { losses[min(good.size + overlap.like, 6)] }
    runs.push(Run {
      spot: overlap.spot.name,
      losses: List.filled(overlap.scans, loss),
      is_ruined: overlap.is_ruined,
    })
  }

  var series = visited(runs)
  expect series.averaged_scans().first_items(good.size) == good

  // Nothing is averaged that has lost twice the tolerance more than the good scans had.
  for at, loss in runs.flat_map(run => run.losses) {
    expect loss < losses[good.size - 1] + 0.04 or series.outcome(series.scans[at]) is not :averaged
  }

  series.review(F64(later_tolerance) / 100.0)
  expect series.averaged_scans().first_items(good.size) == good
}

test "a second spot that's already damaged doesn't outvote the good scans" with scenarios {
  with_visit(() => {
    write_file("visit/beamtime.json", only_iron.replace("0.002", "0.003"))
    for at, damage in [0.0, 0.0, 0.1, 0.2, 0.3, 0.3, 0.3, 0.3] {
      finish_scan("iron", if at < 5 { "A" } else { "B" }, at, Recipe { seed: at, damage })
    }

    output = output_of(update)
    expect output.contains("iron: 2 scans averaged")
    for at in 5..8 {
      expect output.contains("\n  iron-{at}.xdi: it looks like the damaged scans at spot A\n")
    }

    expect output.contains(iron_on_hold) and not output.contains("every target is met")
  })
}
