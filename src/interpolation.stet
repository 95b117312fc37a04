// Reads a spectrum between its points, and says how far off that may be.
part of spectrum

// Away from the edge, a curve hardly changes over this many eV.
const slight_drift = 0.25

// How sharply any curve may bend near the edge: its second derivative, in edge steps per square eV.
const typical_bend = 0.1

fn interpolate(left: Point, right: Point, energy: F64) -> F64? {
  low = try left.value
  high = try right.value
  low + (high - low) * (energy - left.energy) / (right.energy - left.energy)
}

// Returns none outside the scan and next to a glitch.
fn value_at(points: [Point], energy: F64) -> F64? {
  at = points.partition_point(point => point.energy < energy)
  right = try points.get(at)
  if right.energy == energy { return right.value }
  interpolate(try points.get(at - 1), right, energy)
}

pub fn Spectrum.measured_at(self, energy: F64) -> F64? { value_at(@points, energy) }

fn nearest(points: [Point], energy: F64) -> Point {
  at = points.partition_point(point => point.energy < energy)
  points[max(at - 1, 0)..].first_items(2).min_by(point => (point.energy - energy).abs())
    else panic("a scan has points")
}

// As `value_at`, but a slight drift doesn't lose a point that's at an end or next to a glitch.
fn value_near(points: [Point], energy: F64) -> F64? {
  if value_at(points, energy) is some(value) { return value }
  point = nearest(points, energy)
  if (point.energy - energy).abs() <= slight_drift { point.value } else { none }
}

// Returns the nearest point on each side of the energy, among those that `counts`.
fn Spectrum.neighbors(self, energy: F64, counts: fn(Point) -> Bool) -> (Point?, Point?) {
  at = @points.partition_point(point => point.energy < energy)
  (@points[..at].last_where(counts), @points[at..].first_where(counts))
}

// Bridges glitches with a straight line, and holds the last value beyond either end.
pub fn Spectrum.estimated_at(self, energy: F64) -> F64 {
  (left, right) = @neighbors(energy, point => point.value is not none)
  value = if left is some(low) and right is some(high) {
    interpolate(low, high, energy)
  } else {
    left?.value else right?.value
  }

  value else panic("most points aren't glitches")
}

// How far a straight line between the neighbors is from a curve with a bend of 1.
fn Spectrum.sag(self, energy: F64, counts: fn(Point) -> Bool) -> F64 {
  (some(left), some(right)) = @neighbors(energy, counts) else return 0.0
  (energy - left.energy) * (right.energy - energy) / 2.0
}

// The typical bend, or that of the two good points on each side if it's sharper.
fn Spectrum.bend_at(self, energy: F64) -> F64 {
  at = @points.partition_point(point => point.energy < energy)
  reach = 2 * (max_glitch_run + 1)
  nearby = readings_of(@points[..at].last_items(reach)).last_items(2)
    + readings_of(@points[at..].first_items(reach)).first_items(2)

  var sharpest = typical_bend
  for i in 2..nearby.size {
    sharpest = max(sharpest, bend(nearby[i - 2], nearby[i - 1], nearby[i]).abs())
  }

  sharpest
}

// How far off `estimated_at` may be, for the gap between the points that it goes by.
pub fn Spectrum.gap_error(self, energy: F64) -> F64 {
  @bend_at(energy) * @sag(energy, point => point.value is not none)
}

// The part of that which is due to glitches. It's 0 away from them.
pub fn Spectrum.bridge_error(self, energy: F64) -> F64 {
  added = @sag(energy, point => point.value is not none) - @sag(energy, _ => true)
  if added > 0.0 { @bend_at(energy) * added } else { 0.0 }
}
