import random

expect median([9.0, 1.0, 2.0]) == 2.0
expect median([1.0, 2.0]) == 1.5

test "a line fit gives the textbook's answers" {
  var fit = LineFit()
  for (x, y) in [(7000.0, 1.0), (7001.0, 3.0), (7002.0, 2.0)] { fit.add(x, y) }
  expect fit.slope().is_near(0.5, 1e-9)
  expect fit.value_at(7003.0).is_near(3.0, 1e-9)
  expect fit.slope_error().is_near(F64(0.5).sqrt(), 1e-9)
  expect fit.variance_at(7003.0).is_near(7.0 / 3.0, 1e-9)
}

test "a weight of two counts as two points" {
  var weighted = LineFit(), repeated = LineFit()
  for (x, y, weight) in [(0.0, 1.0, 1), (1.0, 3.0, 2), (2.0, 2.0, 1)] {
    weighted.add(x, y, F64(weight))
    for _ in 0..weight { repeated.add(x, y) }
  }

  expect weighted.value_at(5.0).is_near(repeated.value_at(5.0), 1e-9)
}

test "noise is measured through oscillations and spikes" {
  var rng = random.new(each(0..10))
  var values = List.filled_by(1000, i => (0.2 * F64(i)).sin() + 0.01 * rng.normal())
  values[300] += 5.0
  expect 0.0088 < point_noise(values, each(0.5, 0.9)) < 0.0112
}
