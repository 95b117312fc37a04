// Finds whole scans that went wrong, as when a shutter stuck or the beam jumped, by comparing each
// with the median of them all.
import ./scan { Curve }
import ./statistics { median, root_mean_square }

// With fewer curves than this, there's no telling which one is wrong.
pub const min_curves = 3

// A departure has to be this many times a point's noise.
const min_significance = 4.0

// Curves are compared over stretches of this many points, so that a local fault isn't diluted.
const stretch_size = 10

// Where a curve is farthest from the median, and how far.
data Departure { energy: F64, size: F64 }

// For each curve that stands apart by more than `allowance`, returns the energy where it's worst.
pub fn find(energies: [F64], curves: [Curve], allowance: F64) -> List<F64?> {
  claim result.size == curves.size

  if curves.size < min_curves { return List.filled(curves.size, none) }

  middle = List.filled_by(energies.size, at => median_at(curves, at))
  departures = curves.map(curve => worst_departure(energies, curve, middle))
  usual = median(departures.map(departure => departure.size))
  List.filled_by(curves.size, at => {
    limit = max(allowance, max(3.0 * usual, min_significance * curves[at].noise))
    if departures[at].size > limit { departures[at].energy } else { none }
  })
}

// Returns the energy where two curves differ most, or none if they agree within their noise.
pub fn compare(energies: [F64], first: Curve, second: Curve) -> F64? {
  worst = worst_departure(energies, first, second.values)
  if worst.size > min_significance * first.noise.hypot(second.noise) { worst.energy } else { none }
}

fn median_at(curves: [Curve], at: Int) -> F64? {
  values = curves.filter_map(curve => curve.values[at])
  if values.size >= min_curves { median(values) } else { none }
}

fn worst_departure(energies: [F64], curve: Curve, middle: [F64?]) -> Departure {
  var worst = Departure { energy: 0.0, size: 0.0 }
  for start in 0..energies.size by stretch_size {
    // The last stretch overlaps the one before, since a short one would be noisier.
    end = min(start + stretch_size, energies.size)
    var differences = List<F64>()
    for at in max(end - stretch_size, 0)..end {
      if curve.values[at] is some(value) and middle[at] is some(usual) {
        differences.push(value - usual)
      }
    }

    if differences.is_empty() { continue }
    size = root_mean_square(differences)
    if size > worst.size {
      worst = Departure { energy: energies[(start + end) / 2], size }
    }
  }

  worst
}
