// Compares scans at other spots with a damaged spot's, since the move from it may have been too
// short. Curves are compared by their bands near the edge.
import ./comparison { OddScans, curves_of }
import ./damage { min_significance }
import ./outliers
import ./scan { Band, Curve, band_count }
import ./series { Scan }
import ./spots { DamageBySpot, is_damaged }
import ./statistics { median }
import ./uncertainty { Uncertainty }

// Scans are named by their start times.
pub data Matches {
  alike: Map<Moment, Text> = Map(),  // each with the damaged spot
  spots: Set<Text> = Set(),          // where those were taken
  leaning: Set<Moment> = Set(),
  // the start of the latest damage that any scan leans toward
  latest_leaned_toward: Moment? = none,
}

// A scan is only said to look like the damaged ones of a spot that was damaged before it was taken.
pub spec fn blames_earlier_damage(alike: Map<Moment, Text>, damage: DamageBySpot) -> Bool {
  every started, spot in alike { damage.get(spot) is some(blamed) and blamed.since < started }
}

// Compares the scans that follow each damage with its damaged ones, and with the good ones from
// before it. A suspect isn't one of the good ones, but may be a lookalike.
pub fn find(
  energies: [F64],
  scans: [Scan],
  damage: DamageBySpot,
  suspects: OddScans,
  tolerance: F64,
) -> Matches {
  claim blames_earlier_damage(result.alike, damage)

  var matches = Matches {}
  if damage.is_empty() { return matches }

  curves = curves_of(energies, scans)
  positions = List.filled_by(scans.size, at => at)
  all_damaged = positions.filter(at => is_damaged(scans[at], damage))
  var unmatched = positions.filter(at => not is_damaged(scans[at], damage))

  // In this order, a damage's earlier scans have already been compared with all damage before it.
  for (since, spot) in damage.map((spot, each) => (each.since, copy spot)).sorted() {
    good = unmatched.filter(at => scans[at].started < since and not suspects.has(scans[at].started))
    if good.is_empty() { continue }

    later = unmatched.filter(at => scans[at].started > since)
    likenesses = compare(
      profiles(curves, good),
      profiles(curves, all_damaged.filter(at => scans[at].spot == spot)),
      profiles(curves, later),
      tolerance,
    )

    for seat, at in later { matches.add(scans[at], likenesses[seat], spot, since) }
    unmatched.retain(at => not matches.alike.has(scans[at].started))
  }

  matches
}

fn Matches.add(edit self, scan: Scan, likeness: Likeness, damaged_spot: Str, since: Moment) {
  match likeness {
    :alike => {
      @alike[scan.started] = damaged_spot
      @spots.add(scan.spot)
    }
    :leaning => {
      @leaning.add(scan.started)
      @latest_leaned_toward = since
    }
    :unlike => {}
  }
}

// All that's compared of a curve. A sample may have hundreds of damaged spots, so it's borrowed.
data Profile { bands: [Band], noise: F64 }

fn profiles(curves: [Curve], positions: [Int]) -> List<Profile> {
  positions.map(at => Profile { bands: curves[at].bands, noise: curves[at].noise })
}

type Likeness =
  | unlike   // It's no nearer to any damaged curve than to the good ones' average.
  | leaning  // It's nearer to a damaged one, but within the tolerance or the noise of that average.
  | alike

// Says for each of the `later` curves how like the damaged ones it is.
fn compare(
  good: [Profile],
  damaged: [Profile],
  later: [Profile],
  tolerance: F64,
) -> List<Likeness> {
  require not good.is_empty()
  claim result.size == later.size

  average = average_of(without_strays(good, tolerance))
  later.map(curve => {
    from_good = distance(curve.bands, average)
    if not damaged.any(other => distance(curve.bands, other.bands) < from_good) { return :unlike }
    if differs(curve.bands, average, tolerance) { :alike } else { :leaning }
  })
}

// The good curves haven't been compared with each other yet, and a faulty one would pull their
// average away from the sound scans that follow.
fn without_strays(curves: [Profile], tolerance: F64) -> List<Profile> {
  if curves.size < outliers.min_curves { return copy curves }

  middle = List.filled_by(band_count, at => {
    error = median(curves.map(curve => curve.bands[at].uncertainty().full))
    Band(median(curves.map(curve => curve.bands[at].level)), Uncertainty(error))
  })

  agreeing = curves.filter(curve => not differs(curve.bands, middle, tolerance))
  if agreeing.is_empty() { copy curves } else { agreeing }
}

// Quieter curves count for more, as in the sample's average.
fn average_of(curves: [Profile]) -> List<Band> {
  total = curves.sum(curve => 1.0 / curve.noise.powi(2))
  List.filled_by(band_count, at => {
    var level = 0.0, variance = 0.0
    for curve in curves {
      share = 1.0 / curve.noise.powi(2) / total
      level += share * curve.bands[at].level
      variance += (share * curve.bands[at].uncertainty().full).powi(2)
    }

    Band(level, Uncertainty(variance.sqrt()))
  })
}

fn differs(ours: [Band], theirs: [Band], tolerance: F64) -> Bool {
  for at, band in ours {
    noise = band.uncertainty().full.hypot(theirs[at].uncertainty().full)
    if (band.level - theirs[at].level).abs() > max(tolerance, min_significance * noise) {
      return true
    }
  }

  false
}

fn distance(ours: [Band], theirs: [Band]) -> F64 {
  var squares = 0.0
  for at, band in ours { squares += (band.level - theirs[at].level).powi(2) }
  squares.sqrt()
}
