// Uneven noise doesn't pass for damage, and a stuck detector doesn't pass for a quiet one.
import server/scenarios { write_file }
import ../main { finish_scan, output_of, update, with_visit }
import ../series { Place, outcomes, reviewed }
import ../synthetic { Counting, Recipe, Steps }

test "counting for 25 times as long above the edge isn't damage" {
  (counting, first_seed) = (Counting { factor: 25.0 }, 10 * each(0..10))
  recipes = List.filled_by(10, at => Recipe { seed: first_seed + at, noise: 0.03, counting })
  expect outcomes(reviewed(recipes)) == "aaaaaaaaaa"
}

type CountingFactor = Int where 1 <= it <= 100
type CountingStart = Int where -2 <= it <= 4  // in tens of eV
type NoisePercent = Int where 1 <= it <= 4

data Timing {
  factor: CountingFactor,
  start: CountingStart,
  is_sudden: Bool,
  percent: NoisePercent,
  has_noisy_reference: Bool,
  has_half_steps: Bool,
}

fn Timing.recipe(self, seed: Int, damage: F64) -> Recipe {
  span = if @is_sudden { 1.0 } else { 300.0 }
  noise = F64(@percent) / 100.0
  Recipe {
    seed,
    noise,
    reference_noise: if @has_noisy_reference { noise / 2.0 } else { 0.002 },
    counting: Counting { factor: F64(@factor), start: F64(10 * @start), span },
    steps: Steps { across: if @has_half_steps { 0.5 } else { 1.0 }, above: 2.0, end: 340.0 },
    damage,
  }
}

test "uneven counting times neither pass for damage nor hide it" (timing: Timing, seed: Place) {
  expect outcomes(reviewed(List.filled_by(10, at => timing.recipe(10 * seed + at, 0.0))))
    == "aaaaaaaaaa"

  damaged = reviewed(List.filled_by(10, at => timing.recipe(10 * seed + at, 0.04 * F64(at))))
  expect outcomes(damaged).ends_with("ddddddd")
}

test "a detector that sticks above the edge doesn't meet the target" with scenarios {
  with_visit(() => {
    finish_scan("iron", "A", 0, Recipe { seed: 0 })
    var rows = Recipe { seed: 1 }.rows()
    last_reading = rows[150].transmitted
    for edit row in rows[150..] { row.transmitted = last_reading }
    write_file("visit/scans/stuck.xdi", synthetic.file_of(rows, "iron", "A", 1))

    output = output_of(update)
    expect output.contains("iron: 1 scan averaged, noise 0.005")
    expect output.contains("  stuck.xdi: a detector reads the same")
    expect output.ends_with("Next: continue scanning iron at spot A.\n")
  })
}
