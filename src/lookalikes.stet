// Compares scans at other spots with a damaged spot's, since the move from it may have been too
// short. Curves are compared by their bands near the edge.
import ./damage { min_significance }
import ./outliers
import ./scan { Band, band_count }
import ./statistics { median }

// All that's compared of a curve. A sample may have hundreds of damaged spots, so it's borrowed.
pub data Profile { bands: [Band], noise: F64 }

pub type Likeness =
  | unlike   // It's no nearer to any damaged curve than to the good ones' average.
  | leaning  // It's nearer to a damaged one, but within the tolerance or the noise of that average.
  | alike

// Says for each of the `later` curves how like the damaged ones it is.
pub fn compare(
  good: [Profile],
  damaged: [Profile],
  later: [Profile],
  tolerance: F64,
) -> List<Likeness> {
  require not good.is_empty()
  claim result.size == later.size

  average = average_of(without_strays(good, tolerance))
  later.map(curve => {
    from_good = distance(curve.bands, average)
    if not damaged.any(other => distance(curve.bands, other.bands) < from_good) { return :unlike }
    if differs(curve.bands, average, tolerance) { :alike } else { :leaning }
  })
}

// The good curves haven't been compared with each other yet, and a faulty one would pull their
// average away from the sound scans that follow.
fn without_strays(curves: [Profile], tolerance: F64) -> List<Profile> {
  if curves.size < outliers.min_curves { return copy curves }

  middle = List.filled_by(band_count, at => Band {
    level: median(curves.map(curve => curve.bands[at].level)),
    error: median(curves.map(curve => curve.bands[at].full_error())),
  })

  agreeing = curves.filter(curve => not differs(curve.bands, middle, tolerance))
  if agreeing.is_empty() { copy curves } else { agreeing }
}

// Quieter curves count for more, as in the sample's average.
fn average_of(curves: [Profile]) -> List<Band> {
  total = curves.sum(curve => 1.0 / curve.noise.powi(2))
  List.filled_by(band_count, at => {
    var level = 0.0, variance = 0.0
    for curve in curves {
      share = 1.0 / curve.noise.powi(2) / total
      level += share * curve.bands[at].level
      variance += (share * curve.bands[at].full_error()).powi(2)
    }

    Band { level, error: variance.sqrt() }
  })
}

fn differs(ours: [Band], theirs: [Band], tolerance: F64) -> Bool {
  for at, band in ours {
    noise = band.full_error().hypot(theirs[at].full_error())
    if (band.level - theirs[at].level).abs() > max(tolerance, min_significance * noise) {
      return true
    }
  }

  false
}

fn distance(ours: [Band], theirs: [Band]) -> F64 {
  var squares = 0.0
  for at, band in ours { squares += (band.level - theirs[at].level).powi(2) }
  squares.sqrt()
}
