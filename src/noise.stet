// Estimates the noise of one point of a curve, above the edge and elsewhere.
import ./points { Point, near_edge_end, near_edge_start }
import ./statistics { calm_noise, min_calm_values, point_noise }

// No real scan is quieter than this. It keeps the weight of a computed one finite.
pub const min_noise = 1e-6

// A stretch's noise is measured over at least this many points. It counts as more than that above
// the edge from this many times as much, since less could be chance.
const min_noise_points = 30
const min_noise_excess = 1.5

// How many times noisier a curve is below the edge, and near it, than above it.
pub data Excess { below: F64, near: F64 }

pub fn noise_above_edge(points: [Point], trusted: F64) -> F64 {
  above = points.filter(point => point.energy > near_edge_end)
  point_noise(above.filter_map(point => point.value), trusted)
}

// Many scans count for longer above the edge, where their `noise` is measured. Near the edge,
// this goes by the noisier half of that stretch.
pub fn excess_noise(points: [Point], noise: F64) -> Excess {
  good = points.filter(point => point.value is not none)
  values = good.filter_map(point => point.value)
  start = good.count(point => point.energy < near_edge_start)
  end = good.count(point => point.energy <= near_edge_end)

  // Glitches may have left few points on one side.
  middle = ((start + end) / 2).clamp(min_calm_values, values.size - min_calm_values)

  below = point_noise(values.first_items(max(start, min_noise_points / 2)), trusted: 0.5)

  // Small peaks can crowd the lower half, and leave little of it calm but the points before it.
  lower = min(
    calm_noise(values[..middle].last_items(max(middle - start, min_noise_points))),
    calm_noise(values[..middle]),
  )

  upper = calm_noise(values[middle..].first_items(max(end - middle, min_noise_points)))
  Excess { below: excess_of(max(below, lower), noise), near: excess_of(max(lower, upper), noise) }
}

fn excess_of(local_noise: F64, noise: F64) -> F64 {
  if local_noise > min_noise_excess * noise { local_noise / noise } else { 1.0 }
}
