// Finds how far a scan's energy scale has drifted, by sliding its reference foil's spectrum along
// that of an earlier scan.
import bytes { Bytes }
import math
import ./points { is_near_edge, near_edge_end, near_edge_start }
import ./spectrum { Spectrum }
import ./statistics { mean, point_noise, root_mean_square }
import ./uncertainty { Uncertainty }

// Curves are compared every tenth of an eV, and slid by up to 10 eV each way.
const spacing = 0.1
const max_lag = 100

// The share of the standard's variation that a matching reference has to explain.
const min_match = 0.95

// A foil's edge takes about this many eV to rise.
const typical_edge_width = 15.0

// A standard that's rougher than this, as a share of its rise, gives way to one that's this many
// times smoother.
const max_roughness = 0.005
const min_improvement = 2.0

// A shift of up to this many standard errors may be due to noise alone.
const max_chance_shift = 3.0

pub table Problem | message: Str {
  misplaced_edge  | "has no clear edge at the sample's edge_ev"
  no_match        | "doesn't match the first scan's reference within 10 eV"
}

// The reference that later scans are lined up with. Its values have mean 0 and length 1.
pub type Standard {
  values: List<F64>,
  shift_ev: F64 = 0.0,  // from its own energies to those of the first standard at its edge
}

pub Standard is Bytes

// Adding `ev` to a scan's energies puts them on the standard's scale.
pub data Shift { ev: F64, uncertainty: Uncertainty }

fn near_count() -> Int {
  ((near_edge_end - near_edge_start) / spacing).round().to_int() else panic("it's 600")
}

// Samples the stretch near the edge evenly, with `margin` more values at each end.
fn sample_evenly(reference: Spectrum, margin: Int) -> List<F64> {
  List.filled_by(near_count() + 2 * margin, i => {
    reference.estimated_at(near_edge_start + spacing * F64(i - margin))
  })
}

pub fn Standard.new(reference: Spectrum) -> Standard {
  // Every later scan depends on this one, so it has to be quiet and have the whole rise in view.
  is_clear = reference.noise < 0.05
    and reference.estimated_at(near_edge_start).abs() < 0.25
    and (reference.estimated_at(near_edge_end) - 1.0).abs() < 0.35
  if not is_clear { fail Problem.misplaced_edge }

  values = sample_evenly(reference, 0)
  center = mean(values)
  length = values.sum(value => (value - center).powi(2)).sqrt()
  Standard { values: values.map(value => (value - center) / length) }
}

// A standard's noise makes every shift uncertain, which hides damage. Returns the standard to use
// from this reference on, which has the same scale of energies.
pub fn Standard.improved_by(self, reference: Spectrum, is_new_sample: Bool) -> Standard {
  roughness = @roughness()
  if roughness <= max_roughness { return self }
  own = Standard(reference) catch _ { return self }
  if roughness <= min_improvement * own.roughness() { return self }

  // A new sample isn't moved by what may only be the old standard's noise. One that has scans has
  // to keep to their scale, right or wrong.
  shift = @align(reference)
  is_chance =
    is_new_sample and (shift.ev - @shift_ev).abs() <= max_chance_shift * shift.uncertainty.plain
  Standard { ..own, shift_ev: if is_chance { @shift_ev } else { shift.ev } }
}

// The noise in values that are 1 eV apart. Those between two readings are smoother, so it's
// measured from several starts.
fn Standard.roughness(self) -> F64 {
  noises = [0, 2, 5, 7].map(start => {
    point_noise(List.filled_by(@values.size / 10, i => @values[start + 10 * i]), trusted: 0.5)
  })

  root_mean_square(noises) / (@values[@values.size - 1] - @values[0])
}

pub fn Standard.is_usable(self) -> Bool { @values.size == near_count() }

// Returns the share of the standard's variation that no gain and offset of `values` can explain.
fn Standard.mismatch(self, values: [F64]) -> F64 {
  spread = math.dot(values, values) - math.sum(values).powi(2) / F64(values.size)
  overlap = math.dot(values, @values)
  if spread > 0.0 and overlap > 0.0 { max(1.0 - overlap * overlap / spread, 0.0) } else { 1.0 }
}

pub fn Standard.align(self, reference: Spectrum) -> Shift {
  values = sample_evenly(reference, max_lag)
  mismatches = List.filled_by(2 * max_lag + 1, at => @mismatch(values[at..at + @values.size]))
  best = mismatches.find_min_by(mismatch => mismatch) else panic("some lags were tried")
  if best == 0 or best == 2 * max_lag or mismatches[best] > 1.0 - min_match {
    fail Problem.no_match
  }

  // A parabola through the best lag and its neighbors places the minimum between them.
  (left, middle, right) = (mismatches[best - 1], mismatches[best], mismatches[best + 1])
  curvature = (left + right) / 2.0 - middle
  if not (curvature > 0.0) { fail Problem.no_match }
  offset = (left - right) / (4.0 * curvature)
  lowest = max(middle - curvature * offset * offset, 0.0)

  measured_points = reference.points.count(point => is_near_edge(point.energy))
  noise_error = spacing * (lowest / (curvature * F64(measured_points))).sqrt()
  plain = noise_error.hypot(glitch_error(reference, values[max_lag..max_lag + @values.size]))

  // A standard's own reference matches it exactly, so the full grade goes by its noise too.
  step = (near_edge_end - near_edge_start) / F64(measured_points)
  full = max(plain, reference.noise_near_edge() * (step * typical_edge_width).sqrt())

  pull = @background_pull(values[best..best + @values.size], best - max_lag, reference.kink)
  Shift {
    ev: @shift_ev + spacing * (F64(max_lag - best) - offset) - pull,
    uncertainty: Uncertainty { plain, full },
  }
}

// What's left of `values` without the gain and offset of the standard that fit them best.
fn Standard.residue(self, values: [F64]) -> List<F64> {
  (offset, gain) = (mean(values), fit(values, @values))
  List.filled_by(values.size, at => values[at] - offset - gain * @values[at])
}

// Is flat below the edge and rises above it, as that's seen in a scan which has slid by `lag`.
fn ramp(lag: Int) -> List<F64> {
  List.filled_by(near_count(), at => max(near_edge_start + spacing * F64(at + lag), 0.0))
}

// Drift changes the background that's taken from a reference. Its kink slides along the curve, and
// other ripples tilt the line above the edge. Returns how many eV of the shift are due to that.
// `values` are the reference's, and match the standard at `lag`.
fn Standard.background_pull(self, values: [F64], lag: Int, kink: F64) -> F64 {
  count = @values.size
  (still, slid) = (ramp(0), ramp(lag))
  slide = List.filled_by(count, at => kink * (still[at] - slid[at]))
  slopes = @residue(List.filled_by(count, at => {
    (@values[min(at + 1, count - 1)] - @values[max(at - 1, 0)]) / (2.0 * spacing)
  }))

  // Part of a tilt looks just like a shift, so it's measured by the rest. What has slid in from
  // outside the stretch near the edge may be too coarse to go by.
  pull_of_tilt = fit(still, slopes)
  telltale = @residue(List.filled_by(count, at => still[at] - pull_of_tilt * slopes[at]))
  misfit = @residue(List.filled_by(count, at => values[at] - slide[at]))
  (start, end) = (max(-lag, 0), count - max(lag, 0))
  tilt = fit(misfit[start..end], telltale[start..end])

  (fit(slide, slopes) + tilt * pull_of_tilt) / fit(values, @values)
}

// The multiple of `shape` that fits the values best.
fn fit(values: [F64], shape: [F64]) -> F64 { math.dot(values, shape) / math.dot(shape, shape) }

// How far the lines that bridge glitches may have pulled the shift. They pull hardest where the
// reference is steep. `values` are its even samples near the edge.
fn glitch_error(reference: Spectrum, values: [F64]) -> F64 {
  var pull = 0.0, stiffness = 0.0
  for at in 1..values.size {
    slope = (values[at] - values[at - 1]) / spacing
    pull += slope.abs() * reference.bridge_error(near_edge_start + spacing * F64(at))
    stiffness += slope * slope
  }

  pull / stiffness
}
