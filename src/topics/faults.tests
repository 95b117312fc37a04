// Scans that depart from the rest for some reason other than damage.
import server/scenarios
import ../average
import ../main { finish_scan, output_of, update, with_visit }
import ../series { Place, Series, outcomes, reviewed_one_by_one, scans_of }
import ../synthetic { Recipe, measure_all }

test "a glitchy scan leaves the average once there are enough others to show it up" {
  (energies, curves) =
    measure_all([Recipe { seed: 0, jump: 0.2 }, Recipe { seed: 1 }, Recipe { seed: 2 }])
  series = reviewed_one_by_one(energies, scans_of("A", 0, curves))
  expect series.outcome(series.scans[0]) is :odd(_)
  expect series.average == average.combine(energies, curves[1..])
}

test "a faulty first scan isn't taken for the only undamaged one" {
  recipes = List.filled_by(5, seed => Recipe { seed, jump: if seed == 0 { 0.3 } else { 0.0 } })
  (energies, curves) = measure_all(recipes)
  series = reviewed_one_by_one(energies, scans_of("A", 0, curves))
  expect outcomes(series) == "oaaaa"
}

type FarAbove = Int where 50 <= it <= 320
type JumpPercent = Int where 8 <= it <= 40
data Jump { scan: Place, energy: FarAbove, percent: JumpPercent, is_down: Bool }
type Jumps = List<Jump> where it.size <= 2

// Seven scans of a spot arrive one by one. Each has lost `rate` more of its peak than the last.
fn series_with(jumps: [Jump], rate: F64) -> Series {
  var recipes = List.filled_by(7, at => Recipe { seed: at, damage: rate * F64(at) })
  for jump in jumps {
    recipes[jump.scan].jump = F64(if jump.is_down { -jump.percent } else { jump.percent }) / 100.0
    recipes[jump.scan].jump_at = F64(jump.energy)
  }

  (energies, curves) = measure_all(recipes)
  reviewed_one_by_one(energies, scans_of("A", 0, curves))
}

test "jumps far from the edge neither pass for damage nor hide it" (jumps: Jumps) {
  expected = List.filled_by(7, at => if jumps.any(jump => jump.scan == at) { "o" } else { "a" })
  expect outcomes(series_with(jumps, 0.0)) == expected.join("")
  expect series_with(jumps, 0.018).damage.has("A")
}

test "a jump in a spot's first scan isn't beam damage" with scenarios {
  with_visit(() => {
    finish_scan("iron", "A", 0, Recipe { seed: 0, jump: 0.1, jump_at: 50.0 })
    for at in 1..5 { finish_scan("iron", "A", at, Recipe { seed: at }) }

    output = output_of(update)
    expect output.contains("iron: 4 scans averaged")
    expect output.contains("Rejected:\n  iron-0.xdi: it departs from the other scans")
    expect output.ends_with("Next: continue scanning iron at spot A.\n")
  })
}

test "a spot is to be checked when its first scan is outvoted by later ones" with scenarios {
  with_visit(() => {
    finish_scan("iron", "A", 0, Recipe { seed: 0 })
    for at in 1..5 { finish_scan("iron", "A", at, Recipe { seed: at, jump: 0.2 }) }

    output = output_of(update)
    expect output.contains("iron: 4 scans averaged")
    expect output.contains("Rejected:\n  iron-0.xdi: it departs from the other scans")
    expect output.contains(
      " eV\n  Check spot A: its first scan, iron-0.xdi, departs from the later ones, "
        + "so they may be damaged.\n\nrust: "
    )
    expect output.ends_with("\nNext: continue scanning iron at spot A.\n")
  })
}
