import ./synthetic { Recipe, measure_all }

fn curve_of(noise: F64, take values: List<F64?>) -> Curve {
  Curve { shift_ev: 0.0, noise, glitch_count: 0, values, bands: [] }
}

fn average_of(energies: [F64], curves: [Curve]) -> Average {
  combine(energies, curves) else panic("there are curves")
}

test "quiet curves count for more, and glitches not at all" {
  curves = [curve_of(0.5, [1.0, none, none]), curve_of(1.0, [6.0, 3.0, none])]
  points = average_of([50.0, 60.0, 70.0], curves).points
  expect points.map(point => (point.energy, point.value, point.scan_count))
    == [(50.0, 2.0, 2), (60.0, 3.0, 1)]
}

test "curves that disagree are noisier than they look alone" {
  average = average_of([50.0], [curve_of(0.001, [1.0]), curve_of(0.001, [1.2])])
  expect average.noise.is_near(0.1, 1e-9)
}

test "the noise estimate is the real distance from the true curve" {
  count = each(1, 4, 25)
  (energies, curves) = measure_all(List.filled_by(count, seed => Recipe { seed, noise: 0.02 }))
  average = average_of(energies, curves)
  misses = average.points
    .filter(point => point.energy > 40.0)
    .map(point => point.value - synthetic.absorption(point.energy))

  // Normalizing bends the curve a little, which isn't noise.
  var bend = statistics.LineFit()
  for at, miss in misses { bend.add(F64(at), miss) }
  actual = root_mean_square(List.filled_by(misses.size, at => misses[at] - bend.value_at(F64(at))))
  expect 0.8 < average.noise / actual < 1.25
  expect 0.8 < average.noise / (0.02 / F64(count).sqrt()) < 1.25
}
