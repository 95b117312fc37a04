import random
import ./spectrum { Point }
import ./synthetic { absorption, energies, foil }

fn measure(seed: Int, noise: F64, shape: fn(F64) -> F64) -> Spectrum {
  var rng = random.new(seed)
  Spectrum(energies().map(energy => Point { energy, value: shape(energy) + noise * rng.normal() }))
}

fn standard() -> Standard { Standard(measure(0, 0.0, foil)) }

test "a drift is found to a hundredth of an eV, whatever the foil's thickness" {
  drift = each(-8.0, -1.37, 0.0, 0.04, 0.25, 4.9)
  shift = standard().align(measure(1, 0.0, energy => 3.0 + 0.4 * foil(energy + drift)))
  expect (shift.ev - drift).abs() < 0.01
}

test "a noisy reference says how far off its shift may be" {
  shift = standard().align(measure(each(1..30), 0.03, energy => foil(energy + 0.7)))
  expect (shift.ev - 0.7).abs() < 4.0 * shift.error
  expect shift.error < 0.15
}

test "a reference that's too far off, or of something else, isn't forced to fit" {
  drift = each(-14.0, 14.0)
  expect standard().align(measure(1, 0.001, energy => foil(energy + drift))) fails :no_match
  expect standard().align(measure(1, 0.001, absorption)) fails :no_match
}

test "a poor reference doesn't become the standard" {
  expect Standard(measure(1, 0.1, foil)) fails :misplaced_edge
  expect Standard(measure(1, 0.001, energy => foil(energy - 45.0))) fails :misplaced_edge
}
