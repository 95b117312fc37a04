// Finds the channels of one scan whose scaled curves stand far from the others', as when a
// diffraction peak falls on one. Their spectra all have the same energies.
import math
import ./noise { min_noise, noise_above_edge }
import ./outliers { Departure }
import ./points { Point, is_near_edge, near_edge_end }
import ./spectrum { Spectrum }
import ./statistics { median, point_noise }

// A lone spike is this many times a point's noise, and this many times its neighbors.
const min_spike_in_noise = 4.0
const min_spike_in_neighbors = 3.0

// A fit makes a departure look smaller, by up to about this many times.
const max_absorbed = 2.0

// Returns the positions of those that depart. Near the edge they may differ by `tolerance`, as
// scans may. The rest are compared again, since a large departure can hide a smaller one.
pub fn find(spectra: [Spectrum], tolerance: F64) -> List<Int> {
  var left = List.filled_by(spectra.size, at => at), departing = List<Int>()
  while left.size >= outliers.min_curves {
    found = find_once(left.map(at => spectra[at]), tolerance).map(seat => left[seat])
    if found.is_empty() { break }
    left.retain(at => not found.has(at))
    departing.append(found)
  }

  departing
}

fn find_once(spectra: [Spectrum], tolerance: F64) -> List<Int> {
  energies = spectra[0].points.map(point => point.energy)
  middle = List.filled_by(energies.size, at => {
    values = spectra.filter_map(spectrum => spectrum.points[at].value)
    if values.is_empty() { none } else { median(values) }
  })

  misfits = spectra.map(spectrum => misfit_of(spectrum, energies, middle))
  List.filled_by(spectra.size, at => at).filter(at => {
    Misfit { stretches, noise } = misfits[at]
    worst = stretches.find_max_by(stretch => stretch.size) else panic("a scan has points")

    // Only this stretch says what's usual, or peaks at different energies would hide each other.
    usual = median(misfits.map(theirs => theirs.stretches[worst].size))
    allowance = if is_near_edge(stretches[worst].energy) { tolerance } else { 0.0 }
    stretches[worst].size > outliers.limit(allowance, usual, noise)
  })
}

// How far a channel is from the median in each stretch, and the noise of one point.
data Misfit { stretches: List<Departure>, noise: F64 }

fn misfit_of(spectrum: Spectrum, energies: [F64], middle: [F64?]) -> Misfit {
  var points = copy spectrum.points
  rough = residues(points, middle)

  // Many scans count for longer above the edge, which is where a spectrum's own noise is taken. A
  // narrow peak mustn't pass for noise there, and so hide itself.
  early = rough[..energies.count(energy => energy <= near_edge_end)].filter_map(value => value)
  noise =
    max(point_noise(early, trusted: 0.5), max(noise_above_edge(points, trusted: 0.5), min_noise))

  // On a steep part of the curve, a spike only stands out once the median has been taken away.
  for at, edit point in points {
    if is_lone_spike(rough, at, noise) { point.value = none }
  }

  // The lines that scaled the curve went through few points, and noise in those can move it as far
  // as a departure would. A fit to all the points can't be fooled so, but absorbs part of a peak.
  fitted = residues(points, middle)
  least = outliers.stretches(energies, at => fitted[at])
  var stretches = outliers.stretches(energies, at => (try points[at].value) - (try middle[at]))
  for at, edit stretch in stretches {
    stretch.size = stretch.size.clamp(least[at].size, max_absorbed * least[at].size)
  }

  Misfit { stretches, noise }
}

// A point beside a glitch isn't alone, since that may have been the top of a narrow peak.
fn is_lone_spike(values: [F64?], at: Int, noise: F64) -> Bool {
  size = values[at]?.abs() else return false
  size > min_spike_in_noise * noise and [at - 1, at + 1].all(beside => {
    neighbor = values.get(beside) else return true
    neighbor is some(value) and size > min_spike_in_neighbors * value.abs()
  })
}

// What's left of a curve without the gain of `middle`, and the background on each side of the edge,
// that fit it best.
fn residues(points: [Point], middle: [F64?]) -> List<F64?> {
  var kept = List<Int>(), values = List<F64>(), usual = List<F64>()
  for at, point in points {
    (some(value), some(typical)) = (point.value, middle[at]) else continue
    kept.push(at)
    values.push(value)
    usual.push(typical)
  }

  var shapes: List<List<F64>> = [
    kept.map(_ => 1.0),
    kept.map(at => points[at].energy),
    kept.map(at => max(points[at].energy, 0.0)),
    usual,
  ]

  // Each shape is taken out of the later ones too, which makes this a least-squares fit of them
  // all.
  for at in 0..shapes.size {
    take_out(edit values, shapes[at])
    for later in at + 1..shapes.size {
      shapes.edit_two(at, later, (shape, other) => take_out(edit other, shape))
    }
  }

  var result: List<F64?> = List.filled(points.size, none)
  for seat, at in kept { result[at] = values[seat] }
  result
}

// Subtracts the multiple of `shape` that fits the values best.
fn take_out(edit values: List<F64>, shape: [F64]) {
  overlap = math.dot(values, shape)
  if overlap == 0.0 { return }
  multiple = overlap / math.dot(shape, shape)
  for at, edit value in values { value -= multiple * shape[at] }
}
