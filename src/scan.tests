import random
import ./statistics { root_mean_square }
import ./synthetic { Recipe, Ripples, Steps, glowing, iron }

fn first() -> Measurement {
  measure(Recipe { seed: 0, noise: 0.0 }.rows(), iron(), none, none)
}

fn measure_later(rows: [Row], sample: Sample = iron()) -> Curve {
  known = first()
  measure(rows, sample, known.standard, known.curve.pattern(known.energies)).curve
}

test "a drifted scan of a thinner spot lands on the first scan's curve" {
  drift = each(-2.3, 0.0, 0.8)
  rows = Recipe { seed: 1, noise: 0.0, drift, thickness: 0.3 }.rows()
  curve = measure_later(rows, Sample { ..iron(), mode: each(Mode.all) })
  expect (curve.shift_ev - drift).abs() < 0.02
  expect curve.values.count(value => value is none) <= 1

  // Interpolating across the sharp peak can be off by 0.0045, and 0.02 eV on the edge by 0.0035.
  for at, expected in first().curve.values {
    if curve.values[at] is some(value) { expect (value - (expected else 9.0)).abs() < 0.008 }
  }
}

test "a band's error is an honest measure of its scatter" {
  truth = first().curve.bands
  scores = List.filled_by(40, seed => {
    bands = measure_later(Recipe { seed: seed + 1, noise: 0.02 }.rows()).bands
    List.filled_by(
      band_count,
      at => (bands[at].level - truth[at].level) / bands[at].uncertainty().plain,
    )
  })

  for at in 0..band_count {
    expect 0.4 < root_mean_square(scores.map(row => row[at])) < 1.3
  }
}

test "a detector's dropout is a glitch" {
  var rows = Recipe { seed: 1 }.rows()
  rows[200].transmitted = each(0.0, -1.0, F64.nan())
  rows[220].incident = each(0.0, 1000.0, F64.nan())
  expect measure_later(rows).glitch_count == 2
}

test "a scan is refused if the beam was lost for any part of it" {
  var rows = Recipe { seed: 1 }.rows()
  (start, end) = each((250, 300), (20, 300), (0, 200), (100, 106))
  for edit row in rows[start..end] { row.incident = 3.0 }
  expect measure_later(rows) fails :beam_lost
}

test "counting for longer at higher energies isn't a lost beam" {
  rows = Recipe { seed: 1 }.rows().map(row => {
    seconds = 1.0 + max(row.energy - 7150.0, 0.0) / 10.0
    Row {
      ..row,
      incident: row.incident * seconds,
      transmitted: row.transmitted * seconds,
      reference: row.reference * seconds,
    }
  })

  expect measure_later(rows).glitch_count == 0
}

test "an unusable scan is refused with its reason" {
  rows = Recipe { seed: 1 }.rows()
  expect measure_later(rows[..250]) fails :other_range
  expect measure_later([Row { ..rows[0], energy: 0.0 }] + rows[1..]) fails :energy_gap
  expect measure_later(rows.map(row => Row { ..row, transmitted: 65535.0 })) fails :stuck_detector
  expect measure_later([]) fails :reference(:too_few_points)
  expect measure_later(Recipe { seed: 1, thickness: 0.0 }.rows()) fails :signal(:no_edge)
  expect measure_later(Recipe { seed: 1, drift: 15.0 }.rows()) fails :alignment(:no_match)
  expect measure_later(rows.map(row => Row { ..row, fluorescence: none }), Sample {
    ..iron(),
    mode: :fluorescence,
  }) fails :no_fluorescence
}

test "a leap in energy is named before a missing column, and that before a stuck detector" {
  rows = Recipe { seed: 1 }.rows().map(row => Row { ..row, transmitted: 9.0, fluorescence: none })
  expect measure_later(rows, glowing()) fails :no_fluorescence
  expect measure_later([Row { ..rows[0], energy: 0.0 }] + rows[1..], glowing()) fails :energy_gap
}

type Position = Int where 0 <= it < 300
type Fault = sticks(from: Position, to: Position) | sticks_to_end(Position) | saturates(Position)

// A detector saturates at the reading that it has at some point of the scan.
fn Fault.spoil(self, readings: [F64]) -> List<F64> {
  List.filled_by(readings.size, at => match self {
    :sticks(from, to) => if from <= at <= to { readings[from] } else { readings[at] }
    :sticks_to_end(from) => readings[min(at, from)]
    :saturates(top) => min(readings[at], readings[top])
  })
}

// Quieter scans count for more and meet the target sooner, so a fault mustn't pass for quiet.
test "however a detector sticks or saturates, its scan is refused or keeps its noise" (
  fault: Fault,
) {
  for mode in Mode.all {
    var rows = Recipe { seed: 1, noise: 0.01 }.rows()
    transmitted = fault.spoil(rows.map(row => row.transmitted))
    fluorescence = fault.spoil(rows.filter_map(row => row.fluorescence))
    for at, edit row in rows {
      match mode {
        :transmission => {
          row.reference *= transmitted[at] / row.transmitted  // The foil's curve stays as it was.
          row.transmitted = transmitted[at]
        }
        :fluorescence => row.fluorescence = fluorescence[at]
      }
    }

    curve = measure_later(rows, Sample { ..iron(), mode }) catch _ { continue }
    expect curve.noise > 0.007
  }
}

test "a detector that counts few photons, and none below the edge, isn't stuck" {
  var rng = random.new(each(0..10)), rows = Recipe { seed: 1 }.rows()
  for edit row in rows {
    expected = 10.0 * max(synthetic.absorption(row.energy - 7112.0), 0.0)
    row.fluorescence = max((expected + expected.sqrt() * rng.normal()).round(), 0.0)
  }

  expect measure_later(rows, Sample { ..iron(), mode: :fluorescence }).noise > 0.1
}

// Saved averages can only be compared with new ones while this stays as earlier releases had it.
test "a sample's first scan is scaled by its own points" {
  recipe = Recipe { seed: 0, steps: Steps {}, ripples: Ripples { height: 0.17 } }
  values = measure(recipe.rows(), iron(), none, none).curve.values
  expect [0, 72, 160].map(at => values[at]?.to_fixed(6) else "")
    == ["0.001677", "1.366908", "0.988829"]
}
