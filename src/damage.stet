// Watches the scans of one spot for a steady change near the edge, which suggests that the beam is
// altering the sample.
import ./scan { Band, Curve, band_center, band_count }
import ./statistics { LineFit, mean, median }

// How many standard errors from zero a trend has to be. It's high because every band is tested
// again after every scan.
const min_significance = 5.0

// A spot's first scan is the one that the others are compared with, so it has never changed.
pub type LaterScan = Size where it >= 1

// The positions are in the list of curves.
pub data Finding {
  first_changed: LaterScan,
  detected: Int,
  energy: F64,  // in eV above the edge
  change: F64,  // as a share of the edge step
}

// Goes through the curves in the order that they were taken, and returns the first time that some
// band had steadily changed by more than `tolerance`.
pub fn detect(curves: [Curve], tolerance: F64) -> Finding? {
  findings = List.filled_by(band_count, band => {
    detect_in_band(curves.map(curve => curve.bands[band]), band_center(band), tolerance)
  })

  findings
    .filter_map(finding => finding)
    .min_by(finding => (finding.detected, -finding.change.abs()))
}

fn detect_in_band(history: [Band], energy: F64, tolerance: F64) -> Finding? {
  first = try history.first()
  var trend = LineFit()
  trend.add(0.0, first.level, 1.0 / first.error.powi(2))

  for latest in 2..history.size {
    // The median of three keeps a steady change as it is, and removes one stray scan. So a change
    // only counts once the next scan has confirmed it.
    three = history[latest - 2..latest + 1]
    error = median(three.map(band => band.error))
    trend.add(F64(latest - 1), median(three.map(band => band.level)), 1.0 / error.powi(2))

    change = trend.slope() * F64(latest - 1)
    if change.abs() > tolerance and trend.slope().abs() > min_significance * trend.slope_error() {
      first_changed = find_first_changed(history[..latest], trend.slope(), tolerance)
      return Finding { first_changed, detected: latest, energy, change }
    }
  }

  none
}

// Returns the first scan that was already beyond the tolerance, given that the last one is.
fn find_first_changed(history: [Band], slope: F64, tolerance: F64) -> LaterScan {
  // The trend places a change that began at once, and the levels place one that began late.
  early_level = mean(history[..history.size / 2].map(band => band.level))
  var first = history.size - 1
  while first > 1 {
    by_trend = slope.abs() * F64(first - 1)
    by_level = (history[first - 1].level - early_level) * slope.sign()
    if max(by_trend, by_level) <= tolerance { break }
    first -= 1
  }

  first
}
