import random
import ./synthetic { Recipe, Stride, iron, measure_all }
import ./uncertainty { Uncertainty }

// Each scan's tall peak is lower by this much. Its band sees about four fifths of that.
fn detect_losses(losses: [F64], noise: F64 = 0.005) -> Finding? {
  recipes = List.filled_by(losses.size, at => Recipe {
    seed: at,
    noise,
    drift: 0.05 * F64(at),
    damage: losses[at],
  })

  detect(measure_all(recipes).1, 0.02)
}

test "a steady change is found, and traced back to where it passed the tolerance" {
  rate = each(0.009, -0.009)
  finding = detect_losses(List.filled_by(10, at => rate * F64(at))) else panic("it's damaged")
  expect finding.first_changed == 3 and finding.detected == 4
  expect finding.energy == 7.5 and finding.change * rate < 0.0
}

test "damage that's over in a scan or two leaves only the first scan" {
  expect detect_losses([0.0, 0.15, 0.19, 0.2, 0.2])
    is some(Finding { first_changed: 1, detected: 2, .. })
}

test "damage that begins late is traced back too" {
  losses = List.filled_by(30, at => 0.02 * F64(max(at - 19, 0)))
  finding = detect_losses(losses) else panic("it's damaged")

  // Scan 19 is untouched, scan 20 has changed within the tolerance, and scan 21 is beyond it.
  expect finding.first_changed == 21
}

test "damage is found in scans that are too noisy to show it one by one" {
  finding =
    detect_losses(List.filled_by(40, at => 0.004 * F64(at)), noise: 0.05) else panic("it's damaged")
  expect 3 <= finding.first_changed <= 9
}

test "one stray scan, or a change within the tolerance, isn't damage" {
  var losses = List.filled(6, 0.0)
  losses[each(1..6)] = 0.3
  expect detect_losses(losses) is none
  expect detect_losses(List.filled_by(10, at => 0.0015 * F64(at)), noise: 0.0005) is none
  expect detect_losses([0.0, 0.3]) is none
}

test "noise alone isn't damage, even over a long night" {
  var rng = random.new(1)
  for _ in 0..200 {
    history = List.filled_by(200, _ => Band(0.05 * rng.normal(), Uncertainty(0.05)))
    expect detect_in_band(history, 0.0, 0.001) is none
  }

  expect detect_losses(List.filled(60, 0.0), noise: 0.05) is none
}

type Detector = incident | transmitted | reference
type EarlyScan = Int where 0 <= it <= 2
type NearEdge = Int where -24 <= it <= 40
type GlitchRun = Int where 1 <= it <= 3
data Dropout { scan: EarlyScan, detector: Detector, energy: NearEdge, points: GlitchRun }

// Measures five scans, each of which has lost `rate` more of its tall peak than the one before.
fn curves_with(dropout: Dropout, stride: Stride, rate: F64) -> List<Curve> {
  var all_rows = List.filled_by(5, at => Recipe { seed: at, stride, damage: rate * F64(at) }.rows())
  edit rows = all_rows[dropout.scan]
  start = rows.partition_point(row => row.energy < 7112.0 + F64(dropout.energy))
  for edit row in rows[start..start + dropout.points] {
    match dropout.detector {
      :incident => row.incident = 0.0
      :transmitted => row.transmitted = 0.0
      :reference => row.reference = 0.0
    }
  }

  // As in a visit, the first scan that can be measured is the standard for the rest.
  var first: scan.Measurement? = none, curves = List<Curve>()
  for readings in all_rows {
    earlier = first.map(known => known.curve.pattern(known.energies))
    measured = scan.measure(readings, iron(), first?.standard, earlier) catch _ { continue }
    curves.push(measured.curve)
    if first is none { first = measured }
  }

  curves
}

test "lost readings neither pass for damage nor hide it" (dropout: Dropout, stride: Stride) {
  sound = curves_with(dropout, stride, 0.0)
  expect sound.size >= 4
  expect detect(sound, 0.02) is none
  expect detect(curves_with(dropout, stride, 0.05), 0.02) is not none
}
