// Finds spikes in three ways, each of which catches what those before it can't.
//
// 1. `set_aside_by_neighbors` takes a point that stands far from those beside it, at any energy. It
//    runs before a spectrum is scaled, so that no spike pulls on the scale.
// 2. `set_aside_by_smoothness` takes one on the edge's slope, where the steps between points are as
//    large as a spike. It runs once the spectrum has been scaled.
// 3. `set_aside_by_other_scans` takes one near the edge where the curve bends sharply from point to
//    point, so that one scan alone can't show it.
//
// The first two run once, as a signal or a reference is measured, and what they take is a glitch
// for good. The third runs whenever scans are compared or averaged, and the saved scans stay as
// they are. departures.stet has a test of its own, which only keeps a spike from making a channel
// depart.
import ./noise { noise_above_edge }
import ./outliers { blur }
import ./points { Point, is_near_edge, readings_of }
import ./scan { Curve, band_center, band_width }
import ./statistics { around, median, misfit }

// A real peak has shoulders: the steps before those onto its top are at least this share of them.
const min_shoulder = 0.4

// A spike on a slope is at least this share of the edge step, for each eV of a step that's over 1
// eV. A smaller one may be a real peak. It's also this many times the noise, and the misfit around
// it.
const min_slope_spike = 0.04
const min_slope_spike_in_noise = 6.0
const min_slope_spike_in_misfit = 4.0

// A spike is a point, or two in a row, that stands far from its neighbors. Where the curve itself
// is changing quickly it has to stand farther, so that the edge and real peaks are kept.
pub fn set_aside_by_neighbors(edit points: List<Point>) {
  noise = noise_above_edge(points, trusted: 0.5)
  values = points.filter_map(point => point.value)
  steps = List.filled_by(values.size - 1, i => (values[i + 1] - values[i]).abs())

  stands_out = List.filled_by(values.size, at => {
    excess = (values[at] - median(around(values, at, 5))).abs() - 4.0 * noise

    // Near an end, the neighbors are all on one side, so a plain slope sets a point apart too.
    allowed_steps = if 2 <= at < values.size - 2 { 3.0 } else { 5.0 }
    excess > 0.0 and excess > allowed_steps * median(around(steps, at, 10))
  })

  var at = 0
  for edit point in points {
    if point.value is none { continue }
    if stands_out[at] and not (is_near_edge(point.energy) and is_peak(values, stands_out, at)) {
      point.value = none
    }

    at += 1
  }
}

// Whether the run of points that stand out here is the top of a real peak. Adding up both sides
// cancels the slope that it's on.
fn is_peak(values: [F64], stands_out: [Bool], at: Int) -> Bool {
  left = stands_out[..at].find_last_where(is_out => not is_out) else return false
  right = at + (stands_out[at..].find(false) else return false)
  if left == 0 or right == values.size - 1 { return false }

  top = values[left + 1] - values[left] + values[right - 1] - values[right]
  shoulders = values[left] - values[left - 1] + values[right] - values[right + 1]
  shoulders / top > min_shoulder
}

// On the edge, a spike may be no larger than the steps beside it. It's still the one point that's
// off a smooth curve through the rest. The points have been scaled.
pub fn set_aside_by_smoothness(edit points: List<Point>, noise: F64) {
  good = readings_of(points)
  for at in 4..good.size - 4 {
    energy = good[at].0
    if not is_near_edge(energy) { continue }
    height = misfit(good[at - 2..at + 3])
    step = (good[at + 1].0 - good[at - 1].0) / 2.0
    if height <= max(min_slope_spike * max(step, 1.0), min_slope_spike_in_noise * noise) {
      continue
    }

    rest = good[at - 4..at] + good[at + 1..at + 5]
    if [0, 1, 2, 3].all(i => height > min_slope_spike_in_misfit * misfit(rest[i..i + 5])) {
      points[points.partition_point(point => point.energy < energy)].value = none
    }
  }
}

// Beside other scans, a spike is this many times whatever else sets the curves apart. Damage and
// drift change the points beside their worst one by more than that.
const min_spike_in_others = 6.0

// It's also this share of the edge step, since less does no harm at the usual tolerance, and this
// many times the noise.
const min_spike = 0.05
const min_spike_in_noise = 6.0

// Points may be this many times their noise apart by chance.
const chance_in_noise = 2.5

data Spike { at: Int, height: F64 }

// The curve has the whole one's weight, and no value but that one's.
pub spec fn is_cut_from(curve: Curve, whole: Curve) -> Bool {
  identical(curve.noise, whole.noise)
    and curve.values.size == whole.values.size
    and every at, value in curve.values { value is none or identical(value, whole.values[at]) }
}

// Takes curves in the order that they were measured, and returns them without their spikes.
pub fn set_aside_by_other_scans(energies: [F64], take curves: List<Curve>) -> List<Curve> {
  claim result.size == (old curves).size
  claim every at, curve in result { is_cut_from(curve, (old curves)[at]) }

  if curves.size < outliers.min_curves { return curves }

  found = List.filled_by(curves.size, at => {
    start = (at - 1).clamp(0, curves.size - 3)
    others = [start, start + 1, start + 2].filter(other => other != at)
    find_beside(energies, curves[at], curves[others[0]], curves[others[1]])
  })

  for at, edit curve in curves {
    if found[at] is some(spike) { remove(spike, energies, edit curve) }
  }

  curves
}

fn find_beside(energies: [F64], curve: Curve, one: Curve, other: Curve) -> Spike? {
  var worst = Spike { at: 0, height: 0.0 }, runner_up = 0.0
  for at, energy in energies {
    if not is_near_edge(energy) { continue }
    (some(value), some(a), some(b)) =
      (curve.values[at], one.values[at], other.values[at]) else continue

    // This is how far the point is beyond both of the others.
    height = (value - value.clamp(min(a, b), max(a, b))).abs()
    runner_up = max(runner_up, min(height, worst.height))
    if height > worst.height { worst = Spike { at, height } }
  }

  noise = max(curve.noise, min(one.noise, other.noise))
  if worst.height <= max(min_spike, min_spike_in_noise * noise) { return none }

  drift = max((curve.shift_ev - one.shift_ev).abs(), (curve.shift_ev - other.shift_ev).abs())
  if worst.height <= max(
    blur(energies, curve.values, worst.at, drift),
    blur(energies, one.values, worst.at, drift),
  ) {
    return none
  }

  disagreement = ((try one.values[worst.at]) - (try other.values[worst.at])).abs()
  rest = max(runner_up, disagreement) - chance_in_noise * noise
  if worst.height > min_spike_in_others * rest { worst } else { none }
}

// The spike is still in the levels of the bands around it, which are that much less certain.
fn remove(spike: Spike, energies: [F64], edit curve: Curve) {
  curve.values[spike.at] = none

  start = energies[max(spike.at - 1, 0)]
  end = energies[min(spike.at + 1, energies.size - 1)]
  for at, edit band in curve.bands {
    if start - band_width / 2.0 < band_center(at) < end + band_width / 2.0 {
      band.add_error(spike.height * (end - start) / 2.0 / band_width)
    }
  }
}
