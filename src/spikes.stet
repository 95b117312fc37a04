// Finds a spike near the edge by comparing a curve with those before and after it. Where a curve
// bends sharply from point to point, one scan alone can't show it.
import ./outliers { blur }
import ./scan { Curve, band_center, band_width }
import ./spectrum { is_near_edge }

// A spike is this many times whatever else sets the curves apart. Damage and drift change the
// points beside their worst one by more than that.
const min_spike_in_others = 6.0

// It's also this share of the edge step, since less does no harm at the usual tolerance, and this
// many times the noise.
const min_spike = 0.05
const min_spike_in_noise = 6.0

// Points may be this many times their noise apart by chance.
const chance_in_noise = 2.5

data Spike { at: Int, height: F64 }

// The curve has the whole one's weight, and no value but that one's.
pub spec fn is_cut_from(curve: Curve, whole: Curve) -> Bool {
  identical(curve.noise, whole.noise)
    and curve.values.size == whole.values.size
    and every at, value in curve.values { value is none or identical(value, whole.values[at]) }
}

// Takes curves in the order that they were measured, and returns them without their spikes.
pub fn set_aside(energies: [F64], take curves: List<Curve>) -> List<Curve> {
  claim result.size == (old curves).size
  claim every at, curve in result { is_cut_from(curve, (old curves)[at]) }

  if curves.size < outliers.min_curves { return curves }

  found = List.filled_by(curves.size, at => {
    start = (at - 1).clamp(0, curves.size - 3)
    others = [start, start + 1, start + 2].filter(other => other != at)
    find(energies, curves[at], curves[others[0]], curves[others[1]])
  })

  for at, edit curve in curves {
    if found[at] is some(spike) { remove(spike, energies, edit curve) }
  }

  curves
}

fn find(energies: [F64], curve: Curve, one: Curve, other: Curve) -> Spike? {
  var worst = Spike { at: 0, height: 0.0 }, runner_up = 0.0
  for at, energy in energies {
    if not is_near_edge(energy) { continue }
    (some(value), some(a), some(b)) =
      (curve.values[at], one.values[at], other.values[at]) else continue

    // This is how far the point is beyond both of the others.
    height = (value - value.clamp(min(a, b), max(a, b))).abs()
    runner_up = max(runner_up, min(height, worst.height))
    if height > worst.height { worst = Spike { at, height } }
  }

  noise = max(curve.noise, min(one.noise, other.noise))
  if worst.height <= max(min_spike, min_spike_in_noise * noise) { return none }

  drift = max((curve.shift_ev - one.shift_ev).abs(), (curve.shift_ev - other.shift_ev).abs())
  if worst.height <= max(
    blur(energies, curve.values, worst.at, drift),
    blur(energies, one.values, worst.at, drift),
  ) {
    return none
  }

  disagreement = ((try one.values[worst.at]) - (try other.values[worst.at])).abs()
  rest = max(runner_up, disagreement) - chance_in_noise * noise
  if worst.height > min_spike_in_others * rest { worst } else { none }
}

// The spike is still in the levels of the bands around it, which are that much less certain.
fn remove(spike: Spike, energies: [F64], edit curve: Curve) {
  curve.values[spike.at] = none

  start = energies[max(spike.at - 1, 0)]
  end = energies[min(spike.at + 1, energies.size - 1)]
  for at, edit band in curve.bands {
    if start - band_width / 2.0 < band_center(at) < end + band_width / 2.0 {
      band.add_error(spike.height * (end - start) / 2.0 / band_width)
    }
  }
}
