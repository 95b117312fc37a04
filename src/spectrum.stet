// One channel of one scan: its glitches are set aside, and it's scaled so that it's 0 below the
// absorption edge and 1 above. Energies here are in eV above the edge.
import ./statistics {
  LineFit, around, bend, calm_noise, median, min_calm_values, misfit, point_noise,
}
import ./uncertainty { Uncertainty }

// The stretch around the edge, where chemical changes show. Lines are fitted outside it.
pub const near_edge_start = -20.0
pub const near_edge_end = 40.0

const min_points_below = 5
const min_points_near = 20
const min_points_above = 20

// More glitches than this in a row, or in each hundred points, spoil the whole scan.
const max_glitch_run = 3
const max_glitch_percent = 5

// No real scan is quieter than this. It keeps the weight of a computed one finite.
pub const min_noise = 1e-6

// A smaller step than this is rounding in the fit of a flat curve.
const min_step = 1e-12

// Away from the edge, a curve hardly changes over this many eV.
const slight_drift = 0.25

// How sharply any curve may bend near the edge: its second derivative, in edge steps per square eV.
const typical_bend = 0.1

// A real peak has shoulders: the steps before those onto its top are at least this share of them.
const min_shoulder = 0.4

// A spike on a slope is at least this share of the edge step, for each eV of a step that's over 1
// eV. A smaller one may be a real peak. It's also this many times the noise, and the misfit around
// it.
const min_slope_spike = 0.04
const min_slope_spike_in_noise = 6.0
const min_slope_spike_in_misfit = 4.0

// A stretch's noise is measured over at least this many points. It counts as more than that above
// the edge from this many times as much, since less could be chance.
const min_noise_points = 30
const min_noise_excess = 1.5

// The value is none for a glitch.
pub data Point { energy: F64, value: F64? }

// An earlier scan's scaled curve, which later ones are scaled to match.
pub data Pattern { points: List<Point>, noise: F64 }

pub table Problem | message: Str {
  too_few_points  | "has too few points below, near or above the edge"
  interrupted     | "drops out for several points in a row"
  glitchy         | "has glitches in over 5% of its points"
  no_edge         | "shows no absorption edge"
}

pub type Spectrum {
  pub readonly points: List<Point>,  // in order of rising energy
  pub readonly noise: F64,  // of one point, as a share of the edge step
  pub readonly kink: F64,  // how much steeper the background that it lost is above the edge
  excess: Excess,

  // Of the line that's fitted on each side of the edge, where it meets the edge.
  line_below: Uncertainty,
  line_above: Uncertainty,
}

// How many times noisier a curve is below the edge, and near it, than above it.
data Excess { below: F64, near: F64 }

pub fn is_near_edge(energy: F64) -> Bool { near_edge_start <= energy <= near_edge_end }

pub fn Spectrum.new(take points: List<Point>) -> Spectrum {
  check_coverage(points)
  check_glitches(points)
  set_aside_spikes(edit points)
  check_glitches(points)

  noise = noise_above_edge(points, trusted: 0.9)
  lines = fit_lines(points, noise) else fail Problem.no_edge
  step = lines.step()

  // Each side loses its own slope, which depends on how thick the sample is at this spot.
  for edit point in points {
    value = point.value else continue
    point.value = (value - lines.background(point.energy)) / step
  }

  scaled_noise = max(noise / step, min_noise)
  excess = excess_noise(points, scaled_noise)
  set_aside_slope_spikes(edit points, scaled_noise * excess.near)
  check_glitches(points)

  Spectrum {
    points,
    noise: scaled_noise,
    kink: lines.kink() / step,
    excess,
    line_below: graded(lines.error_below / step, excess.below),
    line_above: graded(lines.error_above / step, excess.near),
  }
}

// `error` goes by the noise above the edge. The full grade has the excess noise where it arises,
// and any further `doubt`.
fn graded(error: F64, excess: F64, doubt: F64 = 0.0) -> Uncertainty {
  Uncertainty { plain: error, full: (error * excess).hypot(doubt) }
}

// Ripples pull on the lines, so the scale depends on just which energies they're fitted at, and one
// point more or less can change it by as much as damage does. This scales the spectrum again, so
// that its lines match an earlier one's over the energies that both have. If glitches have left too
// few of those, its own scale is the best there is.
pub fn Spectrum.scale_like(edit self, earlier: Pattern) {
  var ours = List<Point>(), theirs = List<Point>()
  for point in earlier.points {
    energy = point.energy
    if is_near_edge(energy) { continue }

    // Reading between points flattens ripples. Halfway, it flattens both curves' alike.
    halfway = (energy + nearest(@points, energy).energy) / 2.0
    ours_there = value_near(@points, halfway) else continue
    theirs_there = value_near(earlier.points, halfway) else continue
    ours.push(Point { energy, value: ours_there })
    theirs.push(Point { energy, value: theirs_there })
  }

  lines = fit_lines(ours, @noise) else return
  wanted = fit_lines(theirs, earlier.noise) else return
  gain = wanted.step() / lines.step()
  for edit point in @points {
    value = point.value else continue
    point.value = (value - lines.background(point.energy)) * gain + wanted.background(point.energy)
  }

  @noise = max(@noise * gain, min_noise)
  @kink = (@kink + lines.kink()) * gain - wanted.kink()

  // Whatever has moved the earlier curve's lines from 0 and 1 may be its noise, up to their errors.
  borrowed_below = min(wanted.below.value_at(0.0).abs(), wanted.error_below)
  borrowed_above = min((wanted.above.value_at(0.0) - 1.0).abs(), wanted.error_above)
  error_below = (max(@line_below.plain, lines.error_below) * gain).hypot(borrowed_below)
  error_above = (max(@line_above.plain, lines.error_above) * gain).hypot(borrowed_above)

  // Ripples may also have happened to cancel that noise, if only part of that curve was matched.
  whole = fit_lines(earlier.points, earlier.noise) else wanted
  doubt_below = max(wanted.error_below.powi(2) - whole.error_below.powi(2), 0.0).sqrt()
  doubt_above = max(wanted.error_above.powi(2) - whole.error_above.powi(2), 0.0).sqrt()
  @line_below = graded(error_below, @excess.below, doubt_below)
  @line_above = graded(error_above, @excess.near, doubt_above)
}

// The straight lines on each side of the edge, and their errors where they meet it.
data Lines { below: LineFit, above: LineFit, error_below: F64, error_above: F64 }

// Returns none if there's no clear step from one line to the other.
fn fit_lines(points: [Point], noise: F64) -> Lines? {
  var below = LineFit(), above = LineFit()
  for point in points {
    value = point.value else continue
    if point.energy < near_edge_start { below.add(point.energy, value) }
    if point.energy > near_edge_end { above.add(point.energy, value) }
  }

  error_below = noise * below.variance_at(0.0).sqrt()
  error_above = noise * above.variance_at(0.0).sqrt()
  lines = Lines { below, above, error_below, error_above }
  step = lines.step()
  if step > 5.0 * error_below.hypot(error_above) and step > min_step { lines } else { none }
}

fn Lines.step(self) -> F64 { @above.value_at(0.0) - @below.value_at(0.0) }

fn Lines.kink(self) -> F64 { @above.slope() - @below.slope() }

// What the curve would be with no edge.
fn Lines.background(self, energy: F64) -> F64 {
  if energy < 0.0 { @below.value_at(energy) } else { @above.value_at(energy) - @step() }
}

fn check_coverage(points: [Point]) {
  if points.count(point => point.energy < near_edge_start) < min_points_below
      or points.count(point => is_near_edge(point.energy)) < min_points_near
      or points.count(point => point.energy > near_edge_end) < min_points_above {
    fail Problem.too_few_points
  }
}

pub fn check_glitches(points: [Point]) {
  var run = 0
  for point in points {
    run = if point.value is none { run + 1 } else { 0 }
    if run > max_glitch_run { fail Problem.interrupted }
  }

  if points.count(point => point.value is none) * 100 > points.size * max_glitch_percent {
    fail Problem.glitchy
  }
}

pub fn noise_above_edge(points: [Point], trusted: F64) -> F64 {
  above = points.filter(point => point.energy > near_edge_end)
  point_noise(above.filter_map(point => point.value), trusted)
}

// Many scans count for longer above the edge, where their `noise` is measured. Near the edge,
// this goes by the noisier half of that stretch.
fn excess_noise(points: [Point], noise: F64) -> Excess {
  good = points.filter(point => point.value is not none)
  values = good.filter_map(point => point.value)
  start = good.count(point => point.energy < near_edge_start)
  end = good.count(point => point.energy <= near_edge_end)

  // Glitches may have left few points on one side.
  middle = ((start + end) / 2).clamp(min_calm_values, values.size - min_calm_values)

  below = point_noise(values.first_items(max(start, min_noise_points / 2)), trusted: 0.5)

  // Small peaks can crowd the lower half, and leave little of it calm but the points before it.
  lower = min(
    calm_noise(values[..middle].last_items(max(middle - start, min_noise_points))),
    calm_noise(values[..middle]),
  )

  upper = calm_noise(values[middle..].first_items(max(end - middle, min_noise_points)))
  Excess { below: excess_of(max(below, lower), noise), near: excess_of(max(lower, upper), noise) }
}

fn excess_of(local_noise: F64, noise: F64) -> F64 {
  if local_noise > min_noise_excess * noise { local_noise / noise } else { 1.0 }
}

pub fn Spectrum.noise_near_edge(self) -> F64 { @noise * @excess.near }

// A spike is a point, or two in a row, that stands far from its neighbors. Where the curve itself
// is changing quickly it has to stand farther, so that the edge and real peaks are kept.
fn set_aside_spikes(edit points: List<Point>) {
  noise = noise_above_edge(points, trusted: 0.5)
  values = points.filter_map(point => point.value)
  steps = List.filled_by(values.size - 1, i => (values[i + 1] - values[i]).abs())

  stands_out = List.filled_by(values.size, at => {
    excess = (values[at] - median(around(values, at, 5))).abs() - 4.0 * noise

    // Near an end, the neighbors are all on one side, so a plain slope sets a point apart too.
    allowed_steps = if 2 <= at < values.size - 2 { 3.0 } else { 5.0 }
    excess > 0.0 and excess > allowed_steps * median(around(steps, at, 10))
  })

  var at = 0
  for edit point in points {
    if point.value is none { continue }
    if stands_out[at] and not (is_near_edge(point.energy) and is_peak(values, stands_out, at)) {
      point.value = none
    }

    at += 1
  }
}

// Whether the run of points that stand out here is the top of a real peak. Adding up both sides
// cancels the slope that it's on.
fn is_peak(values: [F64], stands_out: [Bool], at: Int) -> Bool {
  left = stands_out[..at].find_last_where(is_out => not is_out) else return false
  right = at + (stands_out[at..].find(false) else return false)
  if left == 0 or right == values.size - 1 { return false }

  top = values[left + 1] - values[left] + values[right - 1] - values[right]
  shoulders = values[left] - values[left - 1] + values[right] - values[right + 1]
  shoulders / top > min_shoulder
}

// On the edge, a spike may be no larger than the steps beside it. It's still the one point that's
// off a smooth curve through the rest. The points have been scaled.
fn set_aside_slope_spikes(edit points: List<Point>, noise: F64) {
  good = readings_of(points)
  for at in 4..good.size - 4 {
    energy = good[at].0
    if not is_near_edge(energy) { continue }
    height = misfit(good[at - 2..at + 3])
    step = (good[at + 1].0 - good[at - 1].0) / 2.0
    if height <= max(min_slope_spike * max(step, 1.0), min_slope_spike_in_noise * noise) {
      continue
    }

    rest = good[at - 4..at] + good[at + 1..at + 5]
    if [0, 1, 2, 3].all(i => height > min_slope_spike_in_misfit * misfit(rest[i..i + 5])) {
      points[points.partition_point(point => point.energy < energy)].value = none
    }
  }
}

// The energy and the value of each point that isn't a glitch.
fn readings_of(points: [Point]) -> List<(F64, F64)> {
  points.filter_map(point => (point.energy, try point.value))
}

// How far noise in the fitted lines may have moved a point near the edge that has this value.
pub fn Spectrum.baseline_uncertainty(self, value: F64) -> Uncertainty {
  @line_below.times(1.0 - value).plus(@line_above.times(value))
}

// How far their own noise may have moved the mean of this many points near the edge.
pub fn Spectrum.uncertainty_of_mean(self, point_count: Int) -> Uncertainty {
  graded(@noise / F64(point_count).sqrt(), @excess.near)
}

pub fn Spectrum.glitch_count(self) -> Size { @points.count(point => point.value is none) }

fn interpolate(left: Point, right: Point, energy: F64) -> F64? {
  low = try left.value
  high = try right.value
  low + (high - low) * (energy - left.energy) / (right.energy - left.energy)
}

// Returns none outside the scan and next to a glitch.
fn value_at(points: [Point], energy: F64) -> F64? {
  at = points.partition_point(point => point.energy < energy)
  right = try points.get(at)
  if right.energy == energy { return right.value }
  interpolate(try points.get(at - 1), right, energy)
}

pub fn Spectrum.measured_at(self, energy: F64) -> F64? { value_at(@points, energy) }

fn nearest(points: [Point], energy: F64) -> Point {
  at = points.partition_point(point => point.energy < energy)
  points[max(at - 1, 0)..].first_items(2).min_by(point => (point.energy - energy).abs())
    else panic("a scan has points")
}

// As `value_at`, but a slight drift doesn't lose a point that's at an end or next to a glitch.
fn value_near(points: [Point], energy: F64) -> F64? {
  if value_at(points, energy) is some(value) { return value }
  point = nearest(points, energy)
  if (point.energy - energy).abs() <= slight_drift { point.value } else { none }
}

// Returns the nearest point on each side of the energy, among those that `counts`.
fn Spectrum.neighbors(self, energy: F64, counts: fn(Point) -> Bool) -> (Point?, Point?) {
  at = @points.partition_point(point => point.energy < energy)
  (@points[..at].last_where(counts), @points[at..].first_where(counts))
}

// Bridges glitches with a straight line, and holds the last value beyond either end.
pub fn Spectrum.estimated_at(self, energy: F64) -> F64 {
  (left, right) = @neighbors(energy, point => point.value is not none)
  value = if left is some(low) and right is some(high) {
    interpolate(low, high, energy)
  } else {
    left?.value else right?.value
  }

  value else panic("most points aren't glitches")
}

// How far a straight line between the neighbors is from a curve with a bend of 1.
fn Spectrum.sag(self, energy: F64, counts: fn(Point) -> Bool) -> F64 {
  (some(left), some(right)) = @neighbors(energy, counts) else return 0.0
  (energy - left.energy) * (right.energy - energy) / 2.0
}

// The typical bend, or that of the two good points on each side if it's sharper.
fn Spectrum.bend_at(self, energy: F64) -> F64 {
  at = @points.partition_point(point => point.energy < energy)
  reach = 2 * (max_glitch_run + 1)
  nearby = readings_of(@points[..at].last_items(reach)).last_items(2)
    + readings_of(@points[at..].first_items(reach)).first_items(2)

  var sharpest = typical_bend
  for i in 2..nearby.size {
    sharpest = max(sharpest, bend(nearby[i - 2], nearby[i - 1], nearby[i]).abs())
  }

  sharpest
}

// How far off `estimated_at` may be, for the gap between the points that it goes by.
pub fn Spectrum.gap_error(self, energy: F64) -> F64 {
  @bend_at(energy) * @sag(energy, point => point.value is not none)
}

// The part of that which is due to glitches. It's 0 away from them.
pub fn Spectrum.bridge_error(self, energy: F64) -> F64 {
  added = @sag(energy, point => point.value is not none) - @sag(energy, _ => true)
  if added > 0.0 { @bend_at(energy) * added } else { 0.0 }
}
