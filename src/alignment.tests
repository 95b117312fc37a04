import random
import ./points { Point }
import ./synthetic { Ripples, Steps, absorption, energies, foil }

fn measure(seed: Int, noise: F64, shape: fn(F64) -> F64) -> Spectrum {
  var rng = random.new(seed)
  Spectrum(energies().map(energy => Point { energy, value: shape(energy) + noise * rng.normal() }))
}

fn standard() -> Standard { Standard(measure(0, 0.0, foil)) }

test "a drift is found to a hundredth of an eV, whatever the foil's thickness" {
  drift = each(-8.0, -1.37, 0.0, 0.04, 0.25, 4.9)
  shift = standard().align(measure(1, 0.0, energy => 3.0 + 0.4 * foil(energy + drift)))
  expect (shift.ev - drift).abs() < 0.01
}

type TenthsOfEv = Int where -95 <= it <= 95
type RipplePhase = Int where 0 <= it <= 12
type ScanEnd = Int where 100 <= it <= 300

// On a steep edge, an error of 0.05 eV is half of the usual tolerance for damage.
test "a drift is found closely, whatever the foil's ripples and the scan's length" (
  tenths: TenthsOfEv,
  half_radians: RipplePhase,
  end: ScanEnd,
) {
  grid = Steps { above: 1.0, end: F64(end) }.energies()
  ripples = Ripples { height: 0.2, phase: F64(half_radians) / 2.0 }
  references = [0.0, F64(tenths) / 10.0].map(drift => {
    Spectrum(grid.map(energy => Point {
      energy,
      value: foil(energy + drift) + ripples.at(energy + drift),
    }))
  })

  expect (Standard(references[0]).align(references[1]).ev - F64(tenths) / 10.0).abs() < 0.04
}

test "a noisy reference says how far off its shift may be" {
  shift = standard().align(measure(each(1..30), 0.03, energy => foil(energy + 0.7)))
  expect (shift.ev - 0.7).abs() < 4.0 * shift.uncertainty.plain
  expect shift.uncertainty.plain < 0.15
}

test "a reference that's too far off, or of something else, isn't forced to fit" {
  drift = each(-14.0, 14.0)
  expect standard().align(measure(1, 0.001, energy => foil(energy + drift))) fails :no_match
  expect standard().align(measure(1, 0.001, absorption)) fails :no_match
}

test "a poor reference doesn't become the standard" {
  expect Standard(measure(1, 0.1, foil)) fails :misplaced_edge
  expect Standard(measure(1, 0.001, energy => foil(energy - 45.0))) fails :misplaced_edge
}
