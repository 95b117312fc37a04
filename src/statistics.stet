// Medians, straight-line fits and noise estimates. All of the values have to be finite.
import sorted

fn quantile(values: [F64], share: F64) -> F64 {
  require not values.is_empty()

  (sorted.quantiles(values, [share]) else panic("the values are finite"))[0]
}

pub fn median(values: [F64]) -> F64 { quantile(values, 0.5) }

pub fn mean(values: [F64]) -> F64 {
  require not values.is_empty()

  values.sum() / F64(values.size)
}

pub fn root_mean_square(values: [F64]) -> F64 { mean(values.map(value => value * value)).sqrt() }

// Returns the `count` values around a position, or the first or last ones near an end.
pub fn around(values: [F64], at: Int, count: Int) -> [F64] {
  start = (at - count / 2).clamp(0, values.size - count)
  values[start..start + count]
}

// A weighted least-squares line, which is built up a point at a time. It has a slope once it has
// points at two different values of x.
pub type LineFit {
  weight: F64 = 0.0,
  mean_x: F64 = 0.0,
  mean_y: F64 = 0.0,
  spread_xx: F64 = 0.0,
  spread_xy: F64 = 0.0,
}

pub fn LineFit.new() -> LineFit { LineFit {} }

pub fn LineFit.add(edit self, x: F64, y: F64, weight: F64 = 1.0) {
  // Sums about the running means keep their precision when x is thousands of eV.
  offset = x - @mean_x
  @weight += weight
  @mean_x += offset * weight / @weight
  @mean_y += (y - @mean_y) * weight / @weight
  @spread_xx += weight * offset * (x - @mean_x)
  @spread_xy += weight * offset * (y - @mean_y)
}

pub fn LineFit.slope(self) -> F64 { @spread_xy / @spread_xx }

pub fn LineFit.value_at(self, x: F64) -> F64 { @mean_y + @slope() * (x - @mean_x) }

// This and `variance_at` suppose that each point's variance is 1 / weight.
pub fn LineFit.slope_error(self) -> F64 { 1.0 / @spread_xx.sqrt() }

pub fn LineFit.variance_at(self, x: F64) -> F64 {
  1.0 / @weight + (x - @mean_x).powi(2) / @spread_xx
}

// The second derivative of the parabola through three points, each an x and a y.
pub fn bend(a: (F64, F64), b: (F64, F64), c: (F64, F64)) -> F64 {
  2.0 * ((c.1 - b.1) / (c.0 - b.0) - (b.1 - a.1) / (b.0 - a.0)) / (c.0 - a.0)
}

expect bend((0.0, 0.0), (1.0, 3.0), (3.0, 27.0)) == 6.0

// How far the middle one of five points is from the cubic through the other four.
pub fn misfit(five: [(F64, F64)]) -> F64 {
  others = [0, 1, 3, 4]
  (x, y) = five[2]
  var cubic = 0.0
  for at in others {
    var term = five[at].1
    for other in others {
      if other != at { term *= (x - five[other].0) / (five[at].0 - five[other].0) }
    }

    cubic += term
  }

  (y - cubic).abs()
}

expect (misfit([(0.0, 0.0), (1.0, 1.0), (2.0, 5.0), (4.0, 64.0), (5.0, 125.0)]) - 3.0).abs() < 1e-9

// Estimates the standard deviation of the noise on a smooth curve. Fourth differences cancel the
// curve itself, and those far above the `trusted` share of them are left out so that spikes don't
// count. A low share withstands more spikes, and a high one a longer stretch that's falsely quiet.
pub fn point_noise(values: [F64], trusted: F64) -> F64 {
  require values.size >= 5

  typical_size(List.filled_by(values.size - 4, at => wiggle(values[at..at + 5])), trusted)
}

// The fourth difference of five values, scaled so that noise of 1 typically gives 1.
fn wiggle(five: [F64]) -> F64 {
  difference = five[0] + five[4] - 4.0 * (five[1] + five[3]) + 6.0 * five[2]
  difference.abs() / F64(1 + 16 + 36 + 16 + 1).sqrt()
}

fn typical_size(sizes: [F64], trusted: F64) -> F64 {
  limit = 3.0 * quantile(sizes, trusted) / trusted  // about 4 to 5.5 standard deviations
  root_mean_square(sizes.filter(size => size <= limit))
}

pub const min_calm_values = 9

// As `point_noise`, for a curve whose own shape would pass for noise in places. It goes by the
// three fifths where the curve is changing least.
pub fn calm_noise(values: [F64]) -> F64 {
  require values.size >= min_calm_values

  rises = List.filled_by(values.size - 4, at => (values[at + 4] - values[at]).abs())
  unrest = List.filled_by(rises.size, at => around(rises, at, 5).sum())
  by_calm = List.filled_by(rises.size, at => at).sorted_by(at => unrest[at])
  calmest = by_calm.first_items((3 * rises.size).ceil_div(5))
  typical_size(calmest.map(at => wiggle(values[at..at + 5])), trusted: 0.5)
}
