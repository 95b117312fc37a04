import random
import ./synthetic { absorption, energies }

// The edge step is 0.5, on a sloping background.
fn noisy_points(noise: F64, seed: Int = 1) -> List<Point> {
  var rng = random.new(seed)
  energies().map(energy => {
    value = 2.0 - 0.001 * energy + 0.5 * (absorption(energy) + noise * rng.normal())
    Point { energy, value }
  })
}

fn add_spike(edit points: List<Point>, at: Int, height: F64) {
  points[at].value = points[at].value.map(value => value + height)
}

test "a spectrum is scaled to its edge step, and keeps its real peaks" {
  noise = each(0.0, 0.0001, 0.001)
  spectrum = Spectrum(noisy_points(noise, each(0..5)))
  expect spectrum.glitch_count() == 0

  // Even with no noise, the ripples pull the line above the edge by 0.6% of the step.
  for energy in energies() {
    expect (spectrum.estimated_at(energy) - absorption(energy)).abs() < 0.009 + 4.0 * noise
  }
}

test "noise is a share of the edge step, and isn't taken for glitches" {
  spectrum = Spectrum(noisy_points(0.02, each(0..20)))
  expect 0.015 < spectrum.noise < 0.025
  expect spectrum.glitch_count() == 0
}

test "the noise near the edge is the scan's own, unless there's clearly more" {
  var rng = random.new(each(0..10))
  factor = each(0.2, 1.0, 5.0)
  spectrum = Spectrum(energies().map(energy => {
    noise = if energy < near_edge_end { 0.01 * factor } else { 0.01 }
    Point { energy, value: absorption(energy) + noise * rng.normal() }
  }))

  expect 0.007 < spectrum.noise < 0.013
  expect 0.7 < spectrum.noise_near_edge() / (0.01 * max(factor, 1.0)) < 1.6
}

test "the noise is measured though glitches leave few points below and near the edge" {
  grid = List.filled_by(5, i => -45.0 + 5.0 * F64(i))
    + List.filled_by(20, i => -19.0 + 3.0 * F64(i))
    + List.filled_by(400, i => 41.0 + F64(i))
  points = List.filled_by(grid.size, at => {
    Point {
      energy: grid[at],
      value: if at < 25 and at % 4 != 0 {
        none
      } else {
        ((grid[at] + 45.0) / 90.0).clamp(0.0, 1.0)
      },
    }
  })

  expect Spectrum(points).noise_near_edge() < 0.1
}

test "a spike is set aside, and isn't interpolated into its neighbors" {
  var points = noisy_points(0.002)
  at = each(0, 10, 150, 250, 298)
  width = each(1, 2)
  height = each(-0.2, 50.0)
  for i in at..at + width { add_spike(edit points, i, height) }

  spectrum = Spectrum(points)
  energy = points[at].energy
  expect spectrum.glitch_count() == width
  expect spectrum.measured_at(energy) is none and spectrum.measured_at(energy + 0.1) is none
  expect (spectrum.estimated_at(energy) - absorption(energy)).abs() < 0.02
}

test "a detector that stuck doesn't make a scan look noiseless" {
  var points = noisy_points(0.02)
  for edit point in points[200..] { point.value = 2.4 }
  expect Spectrum(points).noise > 0.005
}

test "nothing is measured outside the scan" {
  spectrum = Spectrum(noisy_points(0.002))
  expect spectrum.measured_at(-130.0) is not none
  expect spectrum.measured_at(each(-130.1, 400.0)) is none
}

test "a spoiled scan is refused with its reason" {
  good = noisy_points(0.002)
  var interrupted = copy good, glitchy = copy good
  for i in 100..104 { interrupted[i].value = none }
  for i in 0..16 { add_spike(edit glitchy, 140 + 10 * i, 1.0) }

  expect Spectrum(interrupted) fails :interrupted
  expect Spectrum(glitchy) fails :glitchy
  expect Spectrum(good[..each(0, 170)]) fails :too_few_points
  expect Spectrum(good.map(point => Point { ..point, value: 1.0 })) fails :no_edge
}

test "a spectrum keeps its own scale if it shares too few points with the earlier one" {
  var spectrum = Spectrum(noisy_points(0.002)), earlier = noisy_points(0.002, 2)
  for edit point in earlier[each(0, 1)..40] { point.value = none }

  own = copy spectrum
  spectrum.scale_like(Pattern { points: earlier, noise: 0.001 })
  expect spectrum == own
}
