// Keeps all of one sample's measured scans, what became of each, and their average. judging.stet
// decides what becomes of them.
import bytes { Bytes }
import ./average { Average }
import ./beamtime { ChannelNumber }
import ./channels { Verdict }
import ./comparison { curves_of }
import ./damage as beam_damage
import ./judging { has_all_found, is_dated_in_time, judge, keeps_damage }
import ./lookalikes { blames_earlier_damage }
import ./names { is_named_in, printable }
import ./scan { Curve }
import ./spectrum { Pattern }
import ./spots { is_damaged }

pub data Scan {
  file: Text,
  spot: Text,
  started: Moment,
  curve: Curve,
  channels: List<Verdict> = [],  // lowest first, and empty if it was measured without channels
}

pub data Damage {
  since: Moment,                        // The spot's scans from this start time on are rejected.
  scans_before: beam_damage.LaterScan,  // the most sound ones that it has had
  detected_in: Text,
  energy: F64,
  change: F64,
}

pub type Outcome =
  | averaged
  | odd(energy: F64)       // where it's farthest from the others
  | lookalike(spot: Text)  // the other spot whose damaged scans it looks like
  | damaged
  | dropped

// The scan in this file is the same one.
pub data AlreadyTaken { file: Text }

pub type Series {
  pub readonly energies: List<F64>,  // in eV above the edge
  pub readonly scans: List<Scan> = [],
  pub readonly damage: Map<Text, Damage> = Map(),  // by spot
  odd_scans: Map<Moment, F64> = Map(),  // by start time, with the energy where each is worst
  pub readonly average: Average? = none,
  dropped_files: Set<Text> = Set(),            // those that drop_scans named at the last review
  lookalike_scans: Map<Moment, Text> = Map(),  // by start time, with the damaged spot
}
  // No scan is here twice, and they're in the order that they were taken.
  claim every i in 1..@scans.size { @scans[i - 1].started < @scans[i].started }

  // No scan is ever lost or changed. Damage is never forgotten, and never moves to a later time.
  claim every method { @keeps(old self) }

pub spec fn Series.has(self, scan: Scan) -> Bool {
  any each in @scans { identical(each, scan) }
}

pub spec fn Series.keeps(self, before: Series) -> Bool {
  identical(@energies, before.energies)
    and (every scan in before.scans { @has(scan) })
    and keeps_damage(before.damage, @damage)
}

pub spec fn is_in_order(scans: [Scan]) -> Bool {
  every i in 0..scans.size, j in i + 1..scans.size { scans[i].started < scans[j].started }
}

proof fn neighbors_give_order(scans: [Scan]) {
  require every i in 1..scans.size { scans[i - 1].started < scans[i].started }
  claim is_in_order(scans)
}

pub Series is Bytes

pub fn Series.new(take energies: List<F64>) -> Series { Series { energies } }

// The curve that new scans are scaled to match.
pub fn Series.pattern(self) -> Pattern? { @scans.first()?.curve.pattern(@energies) }

pub spec fn Series.scans_from(self, file: Str) -> Int { @scans.count(scan => scan.file == file) }

// The scan doesn't count until the next `review`.
pub fn Series.add(edit self, take scan: Scan) {
  claim fails == (old @scans).any(other => other.started == (old scan).started)
  claim if succeeds { @scans.size == (old @scans).size + 1 }
  claim if succeeds { @has(old scan) }
  claim every each in @scans { identical(each, old scan) or (old self).has(each) }
  claim if succeeds {
    every file: Text {
      @scans_from(file) == (old self).scans_from(file) + Int((old scan).file == file)
    }
  }

  claim if fails { identical(self, old self) }

  at = @scans.find_where(other => other.started >= scan.started) else @scans.size
  if @scans.get(at) is some(other) and other.started == scan.started {
    fail AlreadyTaken { file: other.file }
  }

  @scans.insert(at, scan)
}

pub fn Series.is_dropped(self, scan: Scan) -> Bool { @dropped_files.has(scan.file) }

pub fn Series.outcome(self, scan: Scan) -> Outcome {
  claim (result is :dropped) == @dropped_files.has(scan.file)
  claim (result is :damaged)
    == (result is not :dropped
      and any spot, damage in @damage { spot == scan.spot and damage.since <= scan.started })

  claim (result is :averaged)
    == (result is not :dropped | :damaged
      and not @lookalike_scans.has(scan.started)
      and not @odd_scans.has(scan.started))

  if @is_dropped(scan) { return :dropped }
  if is_damaged(scan, @damage) { return :damaged }
  if @lookalike_scans.get(scan.started) is some(spot) { return :lookalike(spot) }
  if @odd_scans.get(scan.started) is some(energy) { :odd(energy) } else { :averaged }
}

// The scans that the average is made of.
pub fn Series.averaged_scans(self) -> List<Scan> {
  claim result.size == @scans.count(scan => @outcome(scan) is :averaged)
  claim every scan in result { @has(scan) and @outcome(scan) is :averaged }
  claim is_in_order(result)  // So none is there twice.
  claim every scan in result {
    if @damage.get(scan.spot) is some(damage) { scan.started < damage.since }
  }

  proof neighbors_give_order(@scans)
  @scans.filter(scan => @outcome(scan) is :averaged)
}

// The scans that were the first at their spots, and were rejected as odd while later ones there are
// averaged, oldest first. Either such a scan was faulty, or it's the spot's only undamaged one.
// Dropped scans are passed over.
pub fn Series.outvoted_first_scans(self) -> List<Scan> {
  @scans.filter(first => {
    @outcome(first) is :odd(_)
      and not @scans.any(scan => {
        scan.spot == first.spot and scan.started < first.started and not @is_dropped(scan)
      })
      and @scans.any(scan => scan.spot == first.spot and @outcome(scan) is :averaged)
  })
}

// For each channel that was dead or departing in some averaged scans, how many, lowest first.
pub fn Series.lost_channels(self) -> List<(ChannelNumber, Int)> {
  var counts = Map<ChannelNumber, Int>()
  for scan in @averaged_scans() {
    for verdict in scan.channels {
      if verdict.fate is :dead | :departing { counts.increment(verdict.channel) }
    }
  }

  counts.map((channel, count) => (channel, count)).sorted()
}

// The average is worked out from just the scans that aren't rejected.
pub spec fn Series.is_reviewed(self) -> Bool {
  identical(@average, average.combine(@energies, curves_of(@energies, @averaged_scans())))
    and (@average?.scan_count else 0) == @scans.count(scan => @outcome(scan) is :averaged)
}

// A scan is dropped just if the list has its file's name, as it's printed or as it is.
pub spec fn Series.drops_just(self, drop_scans: [Text]) -> Bool {
  every scan in @scans {
    (@outcome(scan) is :dropped)
      == (drop_scans.has(scan.file) or drop_scans.has(printable(scan.file)))
  }
}

// Judges every scan again in the light of the others, and brings the average up to date. Scans may
// differ by `tolerance`, as a share of the edge step. Those that `drop_scans` names have no say.
pub fn Series.review(edit self, tolerance: F64, drop_scans: [Text] = []) {
  claim identical(@scans, old @scans)
  claim @is_reviewed()
  claim @drops_just(drop_scans)
  claim blames_earlier_damage(@lookalike_scans, @damage)

  // New damage is dated from before the scan that showed it, so that scan and all later ones at its
  // spot are rejected.
  claim is_dated_in_time(@damage, old @damage, @scans)
  claim has_all_found(@damage)

  listed = Set.of(drop_scans)
  @dropped_files = Set.of(@scans.map(scan => scan.file).filter(file => is_named_in(file, listed)))

  proof neighbors_give_order(@scans)
  judgement = judge(@energies, @scans, @dropped_files, @damage, tolerance)
  @damage = judgement.damage
  @lookalike_scans = judgement.lookalikes
  @odd_scans = judgement.odd
  @average = average.combine(@energies, curves_of(@energies, @averaged_scans()))
}
