// A scan's signal or its reference, with its glitches set aside, and scaled so that it's 0 below
// the absorption edge and 1 above.
part interpolation

import ./noise { Excess, excess_noise, min_noise, noise_above_edge }
import ./points { Point, is_near_edge, near_edge_end, near_edge_start, readings_of }
import ./spikes
import ./statistics { LineFit, bend }
import ./uncertainty { Uncertainty }

const min_points_below = 5
const min_points_near = 20
const min_points_above = 20

// More glitches than this in a row, or in each hundred points, spoil the whole scan.
const max_glitch_run = 3
const max_glitch_percent = 5

// A smaller step than this is rounding in the fit of a flat curve.
const min_step = 1e-12

// An earlier scan's scaled curve, which later ones are scaled to match.
pub data Pattern { points: List<Point>, noise: F64 }

pub table Problem | message: Str {
  too_few_points  | "has too few points below, near or above the edge"
  interrupted     | "drops out for several points in a row"
  glitchy         | "has glitches in over 5% of its points"
  no_edge         | "shows no absorption edge"
}

pub type Spectrum {
  pub readonly points: List<Point>,  // in order of rising energy
  pub readonly noise: F64,  // of one point, as a share of the edge step
  pub readonly kink: F64,  // how much steeper the background that it lost is above the edge
  excess: Excess,

  // Of the line that's fitted on each side of the edge, where it meets the edge.
  line_below: Uncertainty,
  line_above: Uncertainty,
}

pub fn Spectrum.new(take points: List<Point>) -> Spectrum {
  check_coverage(points)
  check_glitches(points)
  spikes.set_aside_by_neighbors(edit points)
  check_glitches(points)

  noise = noise_above_edge(points, trusted: 0.9)
  lines = fit_lines(points, noise) else fail Problem.no_edge
  step = lines.step()

  // Each side loses its own slope, which depends on how thick the sample is at this spot.
  for edit point in points {
    value = point.value else continue
    point.value = (value - lines.background(point.energy)) / step
  }

  scaled_noise = max(noise / step, min_noise)
  excess = excess_noise(points, scaled_noise)
  spikes.set_aside_by_smoothness(edit points, scaled_noise * excess.near)
  check_glitches(points)

  Spectrum {
    points,
    noise: scaled_noise,
    kink: lines.kink() / step,
    excess,
    line_below: graded(lines.error_below / step, excess.below),
    line_above: graded(lines.error_above / step, excess.near),
  }
}

// `error` goes by the noise above the edge. The full grade has the excess noise where it arises,
// and any further `doubt`.
fn graded(error: F64, excess: F64, doubt: F64 = 0.0) -> Uncertainty {
  Uncertainty { plain: error, full: (error * excess).hypot(doubt) }
}

// Ripples pull on the lines, so the scale depends on just which energies they're fitted at, and one
// point more or less can change it by as much as damage does. This scales the spectrum again, so
// that its lines match an earlier one's over the energies that both have. If glitches have left too
// few of those, its own scale is the best there is.
pub fn Spectrum.scale_like(edit self, earlier: Pattern) {
  var ours = List<Point>(), theirs = List<Point>()
  for point in earlier.points {
    energy = point.energy
    if is_near_edge(energy) { continue }

    // Reading between points flattens ripples. Halfway, it flattens both curves' alike.
    halfway = (energy + nearest(@points, energy).energy) / 2.0
    ours_there = value_near(@points, halfway) else continue
    theirs_there = value_near(earlier.points, halfway) else continue
    ours.push(Point { energy, value: ours_there })
    theirs.push(Point { energy, value: theirs_there })
  }

  lines = fit_lines(ours, @noise) else return
  wanted = fit_lines(theirs, earlier.noise) else return
  gain = wanted.step() / lines.step()
  for edit point in @points {
    value = point.value else continue
    point.value = (value - lines.background(point.energy)) * gain + wanted.background(point.energy)
  }

  @noise = max(@noise * gain, min_noise)
  @kink = (@kink + lines.kink()) * gain - wanted.kink()

  // Whatever has moved the earlier curve's lines from 0 and 1 may be its noise, up to their errors.
  borrowed_below = min(wanted.below.value_at(0.0).abs(), wanted.error_below)
  borrowed_above = min((wanted.above.value_at(0.0) - 1.0).abs(), wanted.error_above)
  error_below = (max(@line_below.plain, lines.error_below) * gain).hypot(borrowed_below)
  error_above = (max(@line_above.plain, lines.error_above) * gain).hypot(borrowed_above)

  // Ripples may also have happened to cancel that noise, if only part of that curve was matched.
  whole = fit_lines(earlier.points, earlier.noise) else wanted
  doubt_below = max(wanted.error_below.powi(2) - whole.error_below.powi(2), 0.0).sqrt()
  doubt_above = max(wanted.error_above.powi(2) - whole.error_above.powi(2), 0.0).sqrt()
  @line_below = graded(error_below, @excess.below, doubt_below)
  @line_above = graded(error_above, @excess.near, doubt_above)
}

// The straight lines on each side of the edge, and their errors where they meet it.
data Lines { below: LineFit, above: LineFit, error_below: F64, error_above: F64 }

// Returns none if there's no clear step from one line to the other.
fn fit_lines(points: [Point], noise: F64) -> Lines? {
  var below = LineFit(), above = LineFit()
  for point in points {
    value = point.value else continue
    if point.energy < near_edge_start { below.add(point.energy, value) }
    if point.energy > near_edge_end { above.add(point.energy, value) }
  }

  error_below = noise * below.variance_at(0.0).sqrt()
  error_above = noise * above.variance_at(0.0).sqrt()
  lines = Lines { below, above, error_below, error_above }
  step = lines.step()
  if step > 5.0 * error_below.hypot(error_above) and step > min_step { lines } else { none }
}

fn Lines.step(self) -> F64 { @above.value_at(0.0) - @below.value_at(0.0) }

fn Lines.kink(self) -> F64 { @above.slope() - @below.slope() }

// What the curve would be with no edge.
fn Lines.background(self, energy: F64) -> F64 {
  if energy < 0.0 { @below.value_at(energy) } else { @above.value_at(energy) - @step() }
}

fn check_coverage(points: [Point]) {
  if points.count(point => point.energy < near_edge_start) < min_points_below
      or points.count(point => is_near_edge(point.energy)) < min_points_near
      or points.count(point => point.energy > near_edge_end) < min_points_above {
    fail Problem.too_few_points
  }
}

pub fn check_glitches(points: [Point]) {
  var run = 0
  for point in points {
    run = if point.value is none { run + 1 } else { 0 }
    if run > max_glitch_run { fail Problem.interrupted }
  }

  if points.count(point => point.value is none) * 100 > points.size * max_glitch_percent {
    fail Problem.glitchy
  }
}

pub fn Spectrum.noise_near_edge(self) -> F64 { @noise * @excess.near }

// How far noise in the fitted lines may have moved a point near the edge that has this value.
pub fn Spectrum.baseline_uncertainty(self, value: F64) -> Uncertainty {
  @line_below.times(1.0 - value).plus(@line_above.times(value))
}

// How far their own noise may have moved the mean of this many points near the edge.
pub fn Spectrum.uncertainty_of_mean(self, point_count: Int) -> Uncertainty {
  graded(@noise / F64(point_count).sqrt(), @excess.near)
}

pub fn Spectrum.glitch_count(self) -> Size { @points.count(point => point.value is none) }
