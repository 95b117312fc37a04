// Watches the scans of one spot for a steady change near the edge, which suggests that the beam is
// altering the sample.
import ./scan { Band, Curve, band_center, band_count, median_band }
import ./statistics { LineFit }

// How many standard errors from zero a trend has to be. It's high because every band is tested
// again after every scan.
pub const min_significance = 5.0

// A change is taken to have begun with the first scan, unless a later start fits better by this
// much in chi-squared, which is three standard errors.
const late_onset_penalty = 9.0

// A spot's first scan is the one that the others are compared with, so it has never changed.
pub type LaterScan = Size where it >= 1

// The positions are in the list of curves.
pub data Finding {
  first_changed: LaterScan,
  detected: Int,
  energy: F64,  // in eV above the edge
  change: F64,  // as a share of the edge step
}

// Goes through the curves in the order that they were taken, and returns the first time that some
// band had steadily changed by more than `tolerance`.
pub fn detect(curves: [Curve], tolerance: F64) -> Finding? {
  claim if result is some(finding) { finding.first_changed < finding.detected < curves.size }

  findings = List.filled_by(band_count, band => {
    detect_in_band(history_of(curves, band), band_center(band), tolerance)
  })

  findings
    .filter_map(finding => finding)
    .min_by(finding => (finding.detected, -finding.change.abs()))
}

// A fault in the first scan's reference may only show in how badly the later ones match it. So the
// first is as uncertain as the next two, apart from any more noise that they have.
fn history_of(curves: [Curve], band: Int) -> List<Band> {
  claim result.size == curves.size

  var history = curves.map(curve => curve.bands[band])
  if curves.size < 3 { return history }

  doubts = [1, 2].map(at => {
    history[at].uncertainty().full * min(curves[0].noise / curves[at].noise, 1.0)
  })

  history[0].widen_to(min(doubts[0], doubts[1]))
  history
}

fn detect_in_band(history: [Band], energy: F64, tolerance: F64) -> Finding? {
  claim if result is some(finding) { finding.first_changed < finding.detected < history.size }

  var smoothed: List<Band> = [try history.first()], trend = Trend {}
  trend.add(0, smoothed[0])

  for latest in 2..history.size {
    // The median of three keeps a steady change as it is, and removes one stray scan. So a change
    // only counts once the next scan has confirmed it.
    middle = median_band(history[latest - 2..latest + 1])
    smoothed.push(middle)
    trend.add(latest - 1, middle)

    change = trend.slope() * F64(latest - 1)
    if change.abs() > tolerance and trend.significance() > min_significance {
      first_changed = find_first_changed(smoothed, tolerance)
      return Finding { first_changed, detected: latest, energy, change }
    }
  }

  none
}

// A line through a band's levels, weighted by each grade of their uncertainty.
data Trend { plain: LineFit = LineFit(), full: LineFit = LineFit() }

fn Trend.add(edit self, position: Int, band: Band) {
  uncertainty = band.uncertainty()
  @plain.add(F64(position), band.level, 1.0 / uncertainty.plain.powi(2))
  @full.add(F64(position), band.level, 1.0 / uncertainty.full.powi(2))
}

fn Trend.slope(self) -> F64 { @plain.slope() }

fn Trend.significance(self) -> F64 { min(significance(@plain), significance(@full)) }

fn significance(line: LineFit) -> F64 { line.slope().abs() / line.slope_error() }

// Fits a level that stays flat until the scan at `onset`, and changes steadily from there.
fn trend_from(history: [Band], onset: Int) -> Trend {
  var trend = Trend {}
  for at, band in history { trend.add(max(at - onset, 0), band) }
  trend
}

// Returns the first scan that was already beyond the tolerance, given that the last one is.
fn find_first_changed(history: [Band], tolerance: F64) -> LaterScan {
  claim result < history.size

  last = history.size - 1
  scores = List.filled_by(last, onset => {
    trend_from(history, onset).significance().powi(2)
      - if onset > 0 { late_onset_penalty } else { 0.0 }
  })

  onset = scores.find_max_by(score => score) else panic("a trend takes two scans")
  rate = trend_from(history, onset).slope().abs()

  var first = onset + 1
  while first < last and rate * F64(first - onset) <= tolerance { first += 1 }
  first
}
