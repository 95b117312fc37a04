// Finds whole scans that went wrong, as when a shutter stuck or the beam jumped, by comparing each
// with the median of them all.
import ./points { is_near_edge, near_edge_end, near_edge_start }
import ./scan { Curve }
import ./statistics { around, bend, mean, median, root_mean_square }

// With fewer curves than this, there's no telling which one is wrong.
pub const min_curves = 3

// A departure has to be this many times a point's noise.
const min_significance = 4.0

// Curves are compared over stretches of this many points, so that a local fault isn't diluted.
const stretch_size = 10

// A jump is this many times a point's noise, and this many times the usual step around it. They're
// high so that the smooth change that damage brings is never taken for one.
const min_jump_in_noise = 10.0
const min_jump_in_steps = 5.0

// To look for a jump, a curve is compared with this many, spread evenly among all of them.
const panel_size = 7

// Where a stretch of a curve is, and how far from the median.
pub data Departure { energy: F64, size: F64 }

// For each curve that stands apart by more than `allowance`, returns the energy where it's worst.
pub fn find(energies: [F64], curves: [Curve], allowance: F64) -> List<F64?> {
  claim result.size == curves.size

  if curves.size < min_curves { return List.filled(curves.size, none) }

  middle = List.filled_by(energies.size, at => median_at(curves, at))
  departures = curves.map(curve => worst_departure(energies, curve, middle))
  usual = median(departures.map(departure => departure.size))
  usual_shift = median(curves.map(curve => curve.shift_ev))
  usual_drift = median(curves.map(curve => (curve.shift_ev - usual_shift).abs()))
  List.filled_by(curves.size, at => {
    curve = curves[at]
    most = limit(allowance, usual, curve.noise)
    if departures[at].size <= most { return none }

    drift = (curve.shift_ev - usual_shift).abs() + usual_drift
    unexplained = worst_of(stretches(energies, point => {
      difference = (try curve.values[point]) - (try middle[point])
      max(difference.abs() - blur(energies, middle, point, drift), 0.0)
    }))

    if unexplained.size > most { unexplained.energy } else { none }
  })
}

// A scan that has drifted is read between its points, which flattens a narrow peak. Returns how far
// that may set it apart from these values, at a point near the edge.
pub fn blur(energies: [F64], values: [F64?], at: Int, drift: F64) -> F64 {
  if not is_near_edge(energies[at]) { return 0.0 }

  var most = 0.0
  for i in max(at - 1, 1)..min(at + 2, energies.size - 1) {
    (some(a), some(b), some(c)) = (values[i - 1], values[i], values[i + 1]) else continue
    sharpness = bend((energies[i - 1], a), (energies[i], b), (energies[i + 1], c)).abs()

    // This is twice what a parabola would lose, since these values may have been flattened too.
    step = (energies[i + 1] - energies[i - 1]) / 2.0
    most = max(most, sharpness * step * min(drift, step / 4.0))
  }

  most
}

// How far a curve with this noise may depart, among curves that depart by `usual`.
pub fn limit(allowance: F64, usual: F64, noise: F64) -> F64 {
  max(allowance, max(3.0 * usual, min_significance * noise))
}

// Returns the energy where two curves differ most, or none if they agree within their noise.
pub fn compare(energies: [F64], first: Curve, second: Curve) -> F64? {
  worst = worst_departure(energies, first, second.values)
  if worst.size > min_significance * max(first.noise, second.noise) { worst.energy } else { none }
}

// Says for each curve whether it jumps from most of the others, outside the stretch near the edge.
// They're compared in pairs, since the median of a few curves may have half of a jump.
pub fn find_jumps(energies: [F64], curves: [Curve]) -> List<Bool> {
  claim result.size == curves.size

  count = min(curves.size, panel_size)
  panel = List.filled_by(count, seat => seat * curves.size / count)
  List.filled_by(curves.size, at => {
    others = panel.filter(other => other != at)
    2 * others.count(other => jumps_from(energies, curves[at], curves[other])) > others.size
  })
}

fn jumps_from(energies: [F64], curve: Curve, other: Curve) -> Bool {
  var below = List<F64>(), above = List<F64>()
  for at, energy in energies {
    (some(value), some(usual)) = (curve.values[at], other.values[at]) else continue
    if energy < near_edge_start { below.push(value - usual) }
    if energy > near_edge_end { above.push(value - usual) }
  }

  noise = max(curve.noise, other.noise)
  has_jump(below, noise) or has_jump(above, noise)
}

// A jump is sudden, and it lasts. It may take two points, since curves are interpolated.
fn has_jump(differences: [F64], noise: F64) -> Bool {
  for at in 1..differences.size - 1 {
    leap = differences[at + 1] - differences[at - 1]
    if leap.abs() <= min_jump_in_noise * noise { continue }

    nearby = around(differences, at, min(stretch_size + 1, differences.size))
    usual_step = median(List.filled_by(nearby.size - 1, i => (nearby[i + 1] - nearby[i]).abs()))
    lasting = mean(differences[at + 1..].first_items(stretch_size))
      - mean(differences[..at].last_items(stretch_size))
    if leap.abs() > min_jump_in_steps * usual_step and lasting / leap > 0.6 { return true }
  }

  false
}

fn median_at(curves: [Curve], at: Int) -> F64? {
  values = curves.filter_map(curve => curve.values[at])
  if values.size >= min_curves { median(values) } else { none }
}

fn worst_departure(energies: [F64], curve: Curve, middle: [F64?]) -> Departure {
  worst_of(stretches(energies, at => (try curve.values[at]) - (try middle[at])))
}

fn worst_of(departures: [Departure]) -> Departure {
  var worst = Departure { energy: 0.0, size: 0.0 }
  for stretch in departures {
    if stretch.size > worst.size { worst = stretch }
  }

  worst
}

// Returns the size of the differences in each stretch, which is 0 where there are none.
pub fn stretches(energies: [F64], difference_at: fn(Int) -> F64?) -> List<Departure> {
  var all = List<Departure>()
  for start in 0..energies.size by stretch_size {
    // The last stretch overlaps the one before, since a short one would be noisier.
    end = min(start + stretch_size, energies.size)
    var differences = List<F64>()
    for at in max(end - stretch_size, 0)..end {
      if difference_at(at) is some(difference) { differences.push(difference) }
    }

    size = if differences.is_empty() { 0.0 } else { root_mean_square(differences) }
    all.push(Departure { energy: energies[(start + end) / 2], size })
  }

  all
}
