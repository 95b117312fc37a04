// A spike or a lost reading only costs its point.
import server/scenarios { write_file }
import ../main { finish_scan, output_of, update, with_visit }
import ../series { Place, outcomes, reviewed }
import ../synthetic { Peak, Recipe, Spike, Steps }

type EdgePoint = Int where -10 <= it <= 15  // in steps
type SpikePercent = Int where 1 <= it <= 40

// A spike is in the signal, in the reference, or in the detector that they share.
type Detector = signal | reference | shared

data Spiking {
  scan: Place,
  point: EdgePoint,
  percent: SpikePercent,
  is_huge: Bool,
  is_down: Bool,
  detector: Detector,
  has_half_steps: Bool,
  has_narrow_peak: Bool,
}

fn Spiking.size(self) -> F64 {
  F64(@percent) / if @is_huge { 10.0 } else { 100.0 }
}

fn Spiking.recipes(self, rate: F64) -> List<Recipe> {
  steps = Steps { across: if @has_half_steps { 0.5 } else { 1.0 }, above: 2.0 }
  peak = Peak { height: if @has_narrow_peak { 3.0 } else { 0.0 }, center: 3.3 }
  var recipes = List.filled_by(6, at => {
    Recipe { seed: at, noise: 0.002, steps, peak, damage: rate * F64(at) }
  })

  size = @size()
  spike = Spike { energy: steps.across * F64(@point), height: if @is_down { -size } else { size } }
  if @detector is not :reference { recipes[@scan].spike = spike }
  if @detector is not :signal {
    recipes[@scan].foil_spike = Spike { ..spike, height: -spike.height }
  }

  recipes
}

test "one spike neither passes for damage nor hides it, and costs no other scan" (
  spiking: Spiking,
) {
  series = reviewed(spiking.recipes(0.0))
  expect series.damage.is_empty()
  expect outcomes(reviewed(spiking.recipes(0.05))).ends_with("ddd")

  // One that's lost in a sharp bend, or that nudges a narrow peak's shift, may cost its own scan.
  may_cost_scan = match (spiking.detector, spiking.has_narrow_peak) {
    (:signal, false) => false
    (:signal, true) => spiking.size() < 0.2
    (_, false) => spiking.size() < 0.1
    (_, true) => true
  }

  for at, scan in series.scans {
    expect series.outcome(scan) is :averaged or (at == spiking.scan and may_cost_scan)
  }
}

test "one lost reading on a tall peak isn't damage" {
  (steps, peak) = (Steps { across: 1.0 }, Peak { height: 3.0, has_tails: each(true, false) })
  var recipes = List.filled_by(8, at => Recipe { seed: at, noise: 0.002, steps, peak })
  recipes[0].lost_at = F64(each(5..12))
  expect outcomes(reviewed(recipes)) == "aaaaaaaa"
}

test "a spike that only the other scans can show costs that point, with coarse steps too" {
  steps = Steps { across: 2.0 }
  (spiked, spike) =
    (each(0, 3, 5), Spike { energy: 2.0 * F64(each(-3..6)), height: each(0.1, -0.2) })
  var recipes = List.filled_by(6, at => Recipe { seed: at, noise: 0.002, steps })
  recipes[spiked].spike = spike

  series = reviewed(recipes)
  expect outcomes(series) == "aaaaaa"
  expect series.average?.points.first_where(
    point => (point.energy - spike.energy).abs() < 0.1
  )?.scan_count == 5
}

test "one lost reading in a spot's first scan isn't beam damage" with scenarios {
  with_visit(() => {
    var rows = Recipe { seed: 0, stride: 4 }.rows()
    for edit row in rows {
      if row.energy == 7120.0 { row.incident = 0.0 }
    }

    write_file("visit/scans/first.xdi", synthetic.file_of(rows, "iron", "A", 0))
    for at in 1..4 { finish_scan("iron", "A", at, Recipe { seed: at, stride: 4 }) }

    output = output_of(update)
    expect output.contains("iron: 4 scans averaged")
    expect output.ends_with("Next: continue scanning iron at spot A.\n")
  })
}

test "one spike on the edge only costs that point" with scenarios {
  (spiked, energy) = (each(0, 3), each(-1, 2))
  with_visit(() => {
    for at in 0..6 {
      spike = Spike { energy: F64(energy), height: if at == spiked { 0.2 } else { 0.0 } }
      finish_scan("iron", "A", at, Recipe { seed: at, noise: 0.002, stride: 2, spike })
    }

    expect output_of(update).contains("iron: 6 scans averaged")
    glitches =
      output_of("visit scans").lines()[1..].filter_map(line => line.words().get(5)?.to_int())
    expect glitches == List.filled_by(6, at => Int(at == spiked))
    row = output_of("visit curve iron")
      .lines()
      .first_where(line => line.starts_with("{7112 + energy}."))
    expect row?.words().get(3) == "5"
  })
}
