// All of one sample's measured scans, and their average.
import bytes { Bytes }
import ./average { Average }
import ./beamtime { ChannelNumber }
import ./lookalikes { Profile }
import ./measured_scan { Scan, curves_of, find_odd, is_in_order }
import ./names { is_named_in, printable }
import ./scan { Curve }
import ./spectrum { Pattern }
import ./spots { Damage, examine, find_faults, is_recount }

pub type Outcome =
  | averaged
  | odd(energy: F64)       // where it's farthest from the others
  | lookalike(spot: Text)  // the other spot whose damaged scans it looks like
  | damaged
  | dropped

// The scan in this file is the same one.
pub data AlreadyTaken { file: Text }

pub type Series {
  pub readonly energies: List<F64>,  // in eV above the edge
  pub readonly scans: List<Scan> = [],
  pub readonly damage: Map<Text, Damage> = Map(),  // by spot
  odd_scans: Map<Moment, F64> = Map(),  // by start time, with the energy where each is worst
  pub readonly average: Average? = none,
  dropped_files: Set<Text> = Set(),            // those that drop_scans named at the last review
  lookalike_scans: Map<Moment, Text> = Map(),  // by start time, with the damaged spot
}
  // No scan is here twice, and they're in the order that they were taken.
  claim every i in 1..@scans.size { @scans[i - 1].started < @scans[i].started }

  // No scan is ever lost or changed. Damage is never forgotten, and never moves to a later time.
  claim every method { @keeps(old self) }

pub spec fn Series.has(self, scan: Scan) -> Bool {
  any each in @scans { identical(each, scan) }
}

pub spec fn Series.keeps(self, before: Series) -> Bool {
  identical(@energies, before.energies)
    and (every scan in before.scans { @has(scan) })
    and keeps_damage(before.damage, @damage)
}

proof fn neighbors_give_order(scans: [Scan]) {
  require every i in 1..scans.size { scans[i - 1].started < scans[i].started }
  claim is_in_order(scans)
}

spec fn keeps_damage(before: Map<Text, Damage>, after: Map<Text, Damage>) -> Bool {
  every spot, was in before { after.get(spot) is some(now) and now.since <= was.since }
}

pub Series is Bytes

pub fn Series.new(take energies: List<F64>) -> Series { Series { energies } }

// The curve that new scans are scaled to match.
pub fn Series.pattern(self) -> Pattern? { @scans.first()?.curve.pattern(@energies) }

pub spec fn Series.scans_from(self, file: Str) -> Int { @scans.count(scan => scan.file == file) }

// The scan doesn't count until the next `review`.
pub fn Series.add(edit self, take scan: Scan) {
  claim fails == (old @scans).any(other => other.started == (old scan).started)
  claim if succeeds { @scans.size == (old @scans).size + 1 }
  claim if succeeds { @has(old scan) }
  claim every each in @scans { identical(each, old scan) or (old self).has(each) }
  claim if succeeds {
    every file: Text {
      @scans_from(file) == (old self).scans_from(file) + Int((old scan).file == file)
    }
  }

  claim if fails { identical(self, old self) }

  at = @scans.find_where(other => other.started >= scan.started) else @scans.size
  if @scans.get(at) is some(other) and other.started == scan.started {
    fail AlreadyTaken { file: other.file }
  }

  @scans.insert(at, scan)
}

pub fn Series.is_dropped(self, scan: Scan) -> Bool { @dropped_files.has(scan.file) }

pub fn Series.outcome(self, scan: Scan) -> Outcome {
  claim (result is :dropped) == @dropped_files.has(scan.file)
  claim (result is :damaged)
    == (result is not :dropped
      and any spot, damage in @damage { spot == scan.spot and damage.since <= scan.started })

  claim (result is :averaged)
    == (result is not :dropped | :damaged
      and not @lookalike_scans.has(scan.started)
      and not @odd_scans.has(scan.started))

  if @is_dropped(scan) { return :dropped }
  if @damage.get(scan.spot) is some(damage) and scan.started >= damage.since { return :damaged }
  if @lookalike_scans.get(scan.started) is some(spot) { return :lookalike(spot) }
  if @odd_scans.get(scan.started) is some(energy) { :odd(energy) } else { :averaged }
}

// The scans that the average is made of.
pub fn Series.averaged_scans(self) -> List<Scan> {
  claim result.size == @scans.count(scan => @outcome(scan) is :averaged)
  claim every scan in result { @has(scan) and @outcome(scan) is :averaged }
  claim is_in_order(result)  // So none is there twice.
  claim every scan in result {
    if @damage.get(scan.spot) is some(damage) { scan.started < damage.since }
  }

  proof neighbors_give_order(@scans)
  @scans.filter(scan => @outcome(scan) is :averaged)
}

// The spot's scans that aren't dropped.
fn Series.remaining_at(self, spot: Str) -> List<Scan> {
  claim every scan in result { @has(scan) and scan.spot == spot and not @is_dropped(scan) }
  claim is_in_order(result)

  proof neighbors_give_order(@scans)
  @scans.filter(scan => scan.spot == spot and not @is_dropped(scan))
}

// The scans that were the first at their spots, and were rejected as odd while later ones there are
// averaged, oldest first. Either such a scan was faulty, or it's the spot's only undamaged one.
// Dropped scans are passed over.
pub fn Series.outvoted_first_scans(self) -> List<Scan> {
  @scans.filter(first => {
    @outcome(first) is :odd(_)
      and not @scans.any(scan => {
        scan.spot == first.spot and scan.started < first.started and not @is_dropped(scan)
      })
      and @scans.any(scan => scan.spot == first.spot and @outcome(scan) is :averaged)
  })
}

// For each channel that was dead or departing in some averaged scans, how many, lowest first.
pub fn Series.lost_channels(self) -> List<(ChannelNumber, Int)> {
  var counts = Map<ChannelNumber, Int>()
  for scan in @averaged_scans() {
    for verdict in scan.channels {
      if verdict.fate is :dead | :departing { counts.increment(verdict.channel) }
    }
  }

  counts.map((channel, count) => (channel, count)).sorted()
}

// The average is worked out from just the scans that aren't rejected.
pub spec fn Series.is_reviewed(self) -> Bool {
  identical(@average, average.combine(@energies, curves_of(@energies, @averaged_scans())))
    and (@average?.scan_count else 0) == @scans.count(scan => @outcome(scan) is :averaged)
}

// A scan is dropped just if the list has its file's name, as it's printed or as it is.
pub spec fn Series.drops_just(self, drop_scans: [Text]) -> Bool {
  every scan in @scans {
    (@outcome(scan) is :dropped)
      == (drop_scans.has(scan.file) or drop_scans.has(printable(scan.file)))
  }
}

spec fn is_dated_in_time(
  damage: Map<Text, Damage>,
  known: Map<Text, Damage>,
  scans: [Scan],
) -> Bool {
  every spot, now in damage {
    (known.get(spot) is some(was) and is_recount(was, now)) or any scan in scans {
      scan.spot == spot and scan.file == now.detected_in and now.since < scan.started
    }
  }
}

// A scan is only said to look like the damaged ones of a spot that was damaged before it was taken.
spec fn Series.blames_earlier_damage(self) -> Bool {
  every started, spot in @lookalike_scans {
    @damage.get(spot) is some(damage) and damage.since < started
  }
}

// Judges every scan again in the light of the others, and brings the average up to date. Scans may
// differ by `tolerance`, as a share of the edge step. Those that `drop_scans` names have no say.
pub fn Series.review(edit self, tolerance: F64, drop_scans: [Text] = []) {
  claim identical(@scans, old @scans)
  claim @is_reviewed()
  claim @drops_just(drop_scans)
  claim @blames_earlier_damage()

  // New damage is dated from before the scan that showed it, so that scan and all later ones at its
  // spot are rejected.
  claim is_dated_in_time(@damage, old @damage, @scans)

  // Whatever damage is found goes on record.
  claim every spots.find_damage(_, scans, _) returned found {
    found is not some(damage) or any scan in scans {
      @damage.get(scan.spot) is some(now) and now.since <= damage.since
    }
  }

  listed = Set.of(drop_scans)
  @dropped_files = Set.of(@scans.map(scan => scan.file).filter(file => is_named_in(file, listed)))
  @odd_scans.clear()
  for spot in Set.of(@scans.map(scan => scan.spot)) {
    invariant is_dated_in_time(@damage, old @damage, @scans)
    invariant keeps_damage(old @damage, @damage)

    taken = @scans.filter(scan => scan.spot == spot)
    findings = examine(@energies, taken, @dropped_files, @damage.get(spot), tolerance)
    if findings.damage is some(damage) { @damage[spot] = damage }
    for started, energy in findings.faulty { @odd_scans[started] = energy }
  }

  leaning = @find_lookalikes(tolerance)
  @discount_lookalikes()
  for started, energy in find_outvoted(@energies, @averaged_scans(), leaning, tolerance) {
    @odd_scans[started] = energy
  }

  @average = average.combine(@energies, curves_of(@energies, @averaged_scans()))
}

// Marks the scans that look like another spot's damaged ones. Returns those that only lean that
// way, by start time, each with the time of that damage.
fn Series.find_lookalikes(edit self, tolerance: F64) -> Map<Moment, Moment> {
  claim identical(self, Series { ..old self, lookalike_scans: @lookalike_scans })
  claim @blames_earlier_damage()

  @lookalike_scans.clear()
  var leaning = Map<Moment, Moment>()
  if @damage.is_empty() { return leaning }

  scans = @scans.filter(scan => not @is_dropped(scan))
  curves = curves_of(@energies, scans)
  positions = List.filled_by(scans.size, at => at)

  // In this order, a damage's earlier scans have already been compared with all damage before it.
  for (since, spot) in @damage.map((spot, damage) => (damage.since, copy spot)).sorted() {
    outcomes = scans.map(scan => @outcome(scan))
    good = positions.filter(at => scans[at].started < since and outcomes[at] is :averaged)
    if good.is_empty() { continue }

    damaged = positions.filter(at => scans[at].spot == spot and outcomes[at] is :damaged)
    later =
      positions.filter(at => scans[at].started > since and outcomes[at] is :averaged | :odd(_))
    likenesses = lookalikes.compare(
      profiles(curves, good),
      profiles(curves, damaged),
      profiles(curves, later),
      tolerance,
    )

    for seat, at in later {
      match likenesses[seat] {
        :alike => @lookalike_scans[scans[at].started] = spot
        :leaning => leaning[scans[at].started] = since
        :unlike => {}
      }
    }
  }

  leaning
}

fn profiles(curves: [Curve], positions: [Int]) -> List<Profile> {
  positions.map(at => Profile { bands: curves[at].bands, noise: curves[at].noise })
}

// Clears the scans that only seemed faulty because of lookalikes at their spots.
fn Series.discount_lookalikes(edit self) {
  claim identical(self, Series { ..old self, odd_scans: @odd_scans })

  spots = @scans.filter(scan => @outcome(scan) is :lookalike(_)).map(scan => scan.spot)
  for spot in Set.of(spots) {
    voters = @remaining_at(spot).filter(scan => @outcome(scan) is :averaged | :odd(_))
    faults = find_faults(@energies, voters)
    for scan in voters {
      if not faults.odd.has(scan.started) { _ = @odd_scans.swap_remove(scan.started) }
    }
  }
}

// A scan that leans toward a spot's damaged ones has no vote on the scans from before that damage.
fn find_outvoted(
  energies: [F64],
  scans: [Scan],
  leaning: Map<Moment, Moment>,
  tolerance: F64,
) -> Map<Moment, F64> {
  var odd = find_odd(energies, scans, tolerance)
  latest_damage = leaning.values().max() else return odd
  if odd.is_empty() { return odd }

  still_odd = find_odd(energies, scans.filter(scan => not leaning.has(scan.started)), tolerance)
  odd.retain(
    (started, _) => started > latest_damage or leaning.has(started) or still_odd.has(started)
  )
  odd
}
