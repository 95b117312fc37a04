// Everything that's saved between runs, and how a run's files are folded into it.
part standards

import bytes { Bytes }
import sha256
import ./alignment { Standard }
import ./beamtime { Beamtime, Columns, Mode, Sample }
import ./readings { Digest, Readings, fingerprints_by }
import ./scan
import ./scan_file { Label, ScanFile }
import ./series { AlreadyTaken, Scan, Series }

// A file that couldn't be measured. It's tried again in each run, since it may have been finished
// or mended. It has a label if it stands for a scan of its own, which exposed a spot to the beam.
pub data Refusal {
  file: Text,
  reason: Text,
  label: Label?,
  is_unfinished: Bool = false,
  is_overwritten: Bool = false,  // Its file has since been found with other contents.
}

pub Refusal is Bytes {
  version = 2
  fn upgrade(take old: RefusalV1) -> Refusal {
    is_unfinished = old.reason.starts_with("it's unfinished")
    Refusal { file: old.file, reason: old.reason, label: old.label, is_unfinished }
  }
}

// Saved refusals are recognized by these words, so they can't change without a new version.
fn unlisted_reason(sample: Str) -> Text { "beamtime.json has no sample named {sample}" }

// Whether the scan was rejected because its sample wasn't listed, and that's still so.
pub fn Refusal.is_misnamed(self, beamtime: Beamtime) -> Bool {
  @label is some(label)
    and @reason == unlisted_reason(label.sample)
    and beamtime.sample(label.sample) is none
}

data RefusalV1 { file: Text, reason: Text, label: Label? }
pub RefusalV1 is Bytes

// A sample's curves only mean something with the settings that they were measured by.
data Setup { edge_ev: F64, mode: Mode }

pub type Logbook {
  pub readonly series: Map<Text, Series> = Map(),
  pub readonly refusals: List<Refusal> = [],
  setups: Map<Text, Setup> = Map(),
  foils: List<Foil> = [],                     // each edge's standards, oldest first
  taken_files: Set<(Text, Digest)> = Set(),   // by name and contents
  taken_readings: Map<Digest, Text> = Map(),  // the file that each came from

  // Every set of names that a scan was measured by. Earlier releases only had the default.
  used_columns: List<Columns> = [Columns {}],

  // Each sample's own standard. standards.stet says how it and `foils` are used.
  standards: Map<Text, Standard> = Map(),
}
  // No sample ever loses its series, nor a series its scans or its damage.
  claim every method { keeps_series(old @series, @series) }

  // Later runs pass over a file that's marked as taken, so that's only done as it gives a scan.
  claim every method { marks_only_taken(old self, self) }

spec fn marks_only_taken(before: Logbook, after: Logbook) -> Bool {
  every mark in after.taken_files {
    before.taken_files.has(mark)
      or scans_from(mark.0, after.series) > scans_from(mark.0, before.series)
  }
}

pub spec fn keeps_series(before: Map<Text, Series>, after: Map<Text, Series>) -> Bool {
  every sample, was in before { after.get(sample) is some(now) and now.keeps(was) }
}

proof fn kept_in_turn(
  first: Map<Text, Series>,
  second: Map<Text, Series>,
  third: Map<Text, Series>,
) {
  require keeps_series(first, second), keeps_series(second, third)
  claim keeps_series(first, third)
}

pub Logbook is Bytes { is_saved = true }

pub data SetupChanged { sample: Text }

// A finished scan that hasn't been measured yet.
data Arrival { file: Text, digest: Digest, label: Label, contents: Contents }

type Contents =
  | readings(Readings)
  | repeat(of_file: Text)  // shown by earlier names for the columns, so today's may not read it

// What one run found in the folder of scans.
pub type Delivery {
  files: Set<Text> = Set(),
  arrivals: List<Arrival> = [],
  refusals: List<Refusal> = [],
}
  claim every arrival in @arrivals { @files.has(arrival.file) }
  claim every refusal in @refusals { @files.has(refusal.file) }

// How many of the files that were found by this name have yet to be taken or listed.
spec fn Delivery.pending(self, file: Str) -> Int {
  @arrivals.count(arrival => arrival.file == file) + refusals_of(file, @refusals)
}

spec fn refusals_of(file: Str, refusals: [Refusal]) -> Int {
  refusals.count(refusal => refusal.file == file and not refusal.is_overwritten)
}

spec fn scans_from(file: Str, all_series: Map<Text, Series>) -> Int {
  all_series.values().sum(series => series.scans_from(file))
}

pub fn Delivery.new() -> Delivery { Delivery {} }

pub fn Delivery.add_unreadable(edit self, file: Str, reason: Str) {
  claim @files.has(file)
  claim every name: Text {
    @pending(name) == (old self).pending(name) + Int(name == file)
  }

  @files.add(file)
  @refusals.push(Refusal { file, reason, label: none })
}

pub fn Delivery.add(edit self, beamtime: Beamtime, logbook: Logbook, file: Str, contents: [u8]) {
  // A file is only passed over if it was taken before, by this name and with these contents.
  spec is_new = not logbook.taken_files.has((file, sha256.sha256(contents)))
  claim @files.has(file)
  claim every name: Text {
    @pending(name) == (old self).pending(name) + Int(name == file and is_new)
  }

  @files.add(file)
  digest = sha256.sha256(contents)
  if logbook.taken_files.has((file, digest)) { return }

  parsed = ScanFile(contents) catch problem { return @add_unreadable(file, problem.message()) }
  label = parsed.label() catch problem { return @add_unreadable(file, problem.message()) }
  sample = beamtime.sample(label.sample)

  if logbook.taken_by_other_names(parsed, sample, beamtime) is some(first) {
    return @arrivals.push(Arrival { file, digest, label, contents: :repeat(first) })
  }

  readings = Readings(parsed, sample, beamtime) catch problem {
    is_unfinished = not parsed.is_finished()
    return @refusals.push(Refusal { file, reason: problem.message(), label, is_unfinished })
  }

  @arrivals.push(Arrival { file, digest, label, contents: :readings(readings) })
}

// A copy of a scan that was measured before `columns` changed is only recognized by the names of
// that time. Returns the file that it was taken from.
fn Logbook.taken_by_other_names(
  self,
  file: ScanFile,
  sample: Sample?,
  beamtime: Beamtime,
) -> Text? {
  fingerprints = @used_columns
    .filter(names => names != beamtime.columns)
    .flat_map(names => fingerprints_by(names, file, sample, beamtime.skip_channels))
  @taken_from(fingerprints)
}

// The file that readings with one of these fingerprints were taken from.
fn Logbook.taken_from(self, fingerprints: [Digest]) -> Text? {
  @taken_readings[try fingerprints.first_where(fingerprint => @taken_readings.has(fingerprint))]
}

fn refuse_repeat(file: Str, first: Str) -> Refusal {
  Refusal { file, reason: "its readings were already taken from {first}", label: none }
}

pub fn Logbook.new() -> Logbook { Logbook { used_columns: [] } }

// Whether the parts of a logbook that was read from a file fit together.
pub fn Logbook.is_usable(self) -> Bool {
  @has_usable_standards() and @series.all((name, series) => {
    @setups.has(name)
      and not series.energies.is_empty()
      and not series.scans.is_empty()
      and series.scans.all(scan => scan.curve.is_usable(series.energies.size))
  })
}

// The edge that a sample's saved energies are counted from. The sample has to have a series.
pub fn Logbook.edge_ev(self, sample: Str) -> F64 { @setups[sample].edge_ev }

// The file of each scan that was measured, whether or not its sample is still listed.
pub fn Logbook.measured_files(self) -> List<Text> {
  var files = List<Text>()
  for _, series in @series { files.append(series.scans.map(scan => scan.file)) }
  files
}

spec fn Logbook.was_refused(self, label: Label) -> Bool {
  any refusal in @refusals { refusal.label == label }
}

spec fn Logbook.was_measured(self, label: Label) -> Bool {
  @series.get(label.sample) is some(series)
    and any scan in series.scans { scan.spot == label.spot and scan.started == label.started }
}

pub spec fn Logbook.is_on_record(self, label: Label) -> Bool {
  @was_refused(label) or @was_measured(label)
}

// Every scan that put beam on a sample, whether or not it was any good, each once and oldest first.
pub fn Logbook.exposures(self) -> List<Label> {
  claim every label: Label { result.has(label) == @is_on_record(label) }
  claim result.all_distinct(label => label)
  claim every i in 0..result.size, j in i..result.size { result[i].started <= result[j].started }

  var labels = Set.of(@refusals.filter_map(refusal => refusal.label))
  for sample, series in @series {
    invariant every label: Label {
      labels.has(label)
        == (@was_refused(label) or (@was_measured(label) and not _rest.has(label.sample)))
    }

    labels.extend(series.scans.map(scan => Label {
      sample,
      spot: scan.spot,
      started: scan.started,
    }))
  }

  labels.keys().sorted_by(label => label.started)
}

spec fn is_listed(name: Str, samples: [Sample]) -> Bool {
  any sample in samples { sample.name == name }
}

spec fn changes_only(
  samples: [Sample],
  before: Map<Text, Series>,
  after: Map<Text, Series>,
) -> Bool {
  every name, series in after {
    is_listed(name, samples) or identical(before.get(name), some(series))
  }
}

// Each new scan is under the sample, spot and start time that its file gave. So a copy meets the
// first in one series, which can't hold both, and a scan can't escape its spot's damage.
spec fn is_filed_by_label(
  arrivals: [Arrival],
  before: Map<Text, Series>,
  after: Map<Text, Series>,
) -> Bool {
  every sample, series in after, scan in series.scans {
    (before.get(sample) is some(was) and was.has(scan)) or any arrival in arrivals {
      arrival.file == scan.file
        and arrival.label.sample == sample
        and arrival.label.spot == scan.spot
        and arrival.label.started == scan.started
    }
  }
}

spec fn scan_count(all_series: Map<Text, Series>) -> Int {
  all_series.values().sum(series => series.scans.size)
}

// Whatever became of its file, a rejected scan is still listed, and as finished if it was. That's
// unless it has been measured since, or was read again from its file, which may have been mended.
spec fn Logbook.remembers(self, earlier: [Refusal], delivery: Delivery) -> Bool {
  every refusal in earlier {
    if refusal.label is some(label) {
      @was_started(label) or delivery.has_again(refusal, label.started) or any now in @refusals {
        now.label == label and (refusal.is_unfinished or not now.is_unfinished)
      }
    }
  }
}

spec fn Delivery.has_again(self, was: Refusal, started: Moment) -> Bool {
  (any arrival in @arrivals {
    arrival.file == was.file and arrival.label.started == started
  })
    or any now in @refusals {
      now.file == was.file
        and now.label is some(label)
        and label.started == started
        and (was.is_unfinished or not now.is_unfinished)
    }
}

spec fn Logbook.was_started(self, label: Label) -> Bool {
  @series.get(label.sample) is some(series)
    and any scan in series.scans { scan.started == label.started }
}

// Returns how many new scans were measured.
pub fn Logbook.fold_in(edit self, beamtime: Beamtime, delivery: Delivery) -> Int {
  claim fails == any sample in beamtime.samples {
    (old @setups).get(sample.name) is some(setup)
      and (setup.edge_ev != sample.edge_ev or setup.mode != sample.mode)
  }

  claim if fails { identical(self, old self) }

  // Each pending file becomes one scan or one refusal, and nothing else becomes a scan.
  claim if succeeds {
    every file: Text {
      added = scans_from(file, @series) - scans_from(file, old @series)
      if delivery.files.has(file) {
        added + refusals_of(file, @refusals) == delivery.pending(file)
      } else {
        added == 0
      }
    }
  }

  claim if succeeds { is_filed_by_label(delivery.arrivals, old @series, @series) }

  claim if succeeds { result == scan_count(@series) - scan_count(old @series) }
  claim if succeeds { @remembers(old @refusals, delivery) }

  // Only the visit's samples are added to, and each of those is then reviewed.
  claim if succeeds {
    every name, series in @series {
      if is_listed(name, beamtime.samples) {
        series.is_reviewed() and series.drops_just(beamtime.drop_scans)
      } else {
        identical((old @series).get(name), some(series))
      }
    }
  }

  for sample in beamtime.samples {
    if @setups.get(sample.name) is some(setup) and setup != setup_of(sample) {
      fail SetupChanged { sample: sample.name }
    }
  }

  refused = @take_all(beamtime, delivery.arrivals)
  new_count = delivery.arrivals.size - refused.size
  @list_refusals(delivery, delivery.refusals + refused)
  spec unreviewed = @series
  @review(beamtime.samples, beamtime.drop_scans)
  proof kept_in_turn(old @series, unreviewed, @series)
  new_count
}

// Takes the scans in the order that they were started, and returns those that were refused.
fn Logbook.take_all(edit self, beamtime: Beamtime, arrivals: [Arrival]) -> List<Refusal> {
  claim identical(@refusals, old @refusals)
  claim is_filed_by_label(arrivals, old @series, @series)
  claim scan_count(@series) + result.size == scan_count(old @series) + arrivals.size
  claim changes_only(beamtime.samples, old @series, @series)
  claim every file: Text { scans_from(file, @series) >= scans_from(file, old @series) }
  claim every file: Text {
    scans_from(file, @series) + refusals_of(file, result)
      == scans_from(file, old @series) + arrivals.count(arrival => arrival.file == file)
  }

  var refused = List<Refusal>()
  order = order_taken(arrivals)
  for done, at in order {
    invariant keeps_series(old @series, @series)
    invariant changes_only(beamtime.samples, old @series, @series)
    invariant marks_only_taken(old self, self)
    invariant is_filed_by_label(arrivals, old @series, @series)
    invariant scan_count(@series) + refused.size == scan_count(old @series) + done
    invariant every file: Text { scans_from(file, @series) >= scans_from(file, old @series) }
    invariant every file: Text {
      scans_from(file, @series) + refusals_of(file, refused)
        == scans_from(file, old @series) + order[..done].count(each => arrivals[each].file == file)
    }

    if @take_in(beamtime, arrivals[at]) is some(refusal) { refused.push(refusal) }
  }

  refused
}

// `latest` are all the delivery's files that were refused.
fn Logbook.list_refusals(edit self, delivery: Delivery, latest: [Refusal]) {
  claim identical(self, Logbook { ..old self, refusals: @refusals })
  claim @remembers(old @refusals, delivery)
  claim every file: Text {
    if delivery.files.has(file) { refusals_of(file, @refusals) == refusals_of(file, latest) }
  }

  remembered = @refusals
    .filter(refusal => {
      refusal.label is some(label)
        and not @has_scan(label)
        and not is_superseded(refusal, label, delivery, latest)
    })
    .map(refusal => Refusal {
      ..refusal,
      is_overwritten: refusal.is_overwritten or delivery.files.has(refusal.file),
    })

  @refusals = (remembered + latest).sorted_by(refusal => refusal.file[..])
}

// Whether the run found a rejected scan again, either in its own file, where its sample or spot may
// have been mended, or under another name. Part of a finished scan can't stand in for it.
fn is_superseded(was: Refusal, label: Label, delivery: Delivery, latest: [Refusal]) -> Bool {
  delivery.arrivals.any(now => now.file == was.file and now.label.started == label.started)
    or delivery.refusals.any(now => {
      now.file == was.file and now.label?.started == label.started and now.is_as_whole_as(was)
    })
    or latest.any(now => now.label == label and now.is_as_whole_as(was))
}

fn Refusal.is_as_whole_as(self, other: Refusal) -> Bool {
  other.is_unfinished or not @is_unfinished
}

spec fn has_same_scans(before: Map<Text, Series>, after: Map<Text, Series>) -> Bool {
  every name, series in after {
    before.get(name) is some(was) and identical(series.scans, was.scans)
  }
}

fn Logbook.review(edit self, samples: [Sample], drop_scans: [Text]) {
  claim identical(self, Logbook { ..old self, series: @series })
  claim has_same_scans(old @series, @series) and scan_count(@series) == scan_count(old @series)
  claim every file: Text { scans_from(file, @series) == scans_from(file, old @series) }
  claim changes_only(samples, old @series, @series)
  claim every name, series in @series {
    if is_listed(name, samples) { series.is_reviewed() and series.drops_just(drop_scans) }
  }

  for at, sample in samples {
    invariant keeps_series(old @series, @series)
    invariant changes_only(samples, old @series, @series)
    invariant has_same_scans(old @series, @series)
      and scan_count(@series) == scan_count(old @series)
    invariant every file: Text { scans_from(file, @series) == scans_from(file, old @series) }
    invariant every name, series in @series {
      if is_listed(name, samples[..at]) { series.is_reviewed() and series.drops_just(drop_scans) }
    }

    if edit @series.get(sample.name) is some(series) {
      series.review(sample.damage_tolerance, drop_scans)
    }
  }
}

fn order_taken(arrivals: [Arrival]) -> List<Int> {
  claim result.size == arrivals.size
  claim every at in result { 0 <= at < arrivals.size }
  claim every file: Text {
    result.count(at => arrivals[at].file == file) == arrivals.count(arrival => arrival.file == file)
  }

  List.filled_by(arrivals.size, at => at).sorted_by(at => arrivals[at].label.started)
}

fn setup_of(sample: Sample) -> Setup { Setup { edge_ev: sample.edge_ev, mode: sample.mode } }

fn Logbook.has_scan(self, label: Label) -> Bool {
  @series.get(label.sample) is some(series)
    and series.scans.any(each => each.started == label.started)
}

// Adds the scan to its sample's series, or says why not.
fn Logbook.take_in(edit self, beamtime: Beamtime, arrival: Arrival) -> Refusal? {
  claim changes_only(beamtime.samples, old @series, @series)
  claim if result is some(refusal) { refusal.file == arrival.file and not refusal.is_overwritten }
  claim is_filed_by_label([arrival], old @series, @series)
  claim scan_count(@series) == scan_count(old @series) + Int(result is none)
  claim every name: Text {
    scans_from(name, @series)
      == scans_from(name, old @series) + Int(result is none and name == arrival.file)
  }

  Arrival { file, digest, label, contents } = arrival
  readings = match contents {
    :readings(found) => found
    :repeat(first) => return refuse_repeat(file, first)
  }

  if @taken_from(readings.fingerprints) is some(first) { return refuse_repeat(file, first) }

  sample = beamtime.sample(label.sample)
    else return Refusal { file, reason: unlisted_reason(label.sample), label }
  standard = @standard_for(sample)
  measured = scan.measure(
    readings.rows,
    sample,
    standard,
    @series.get(sample.name)?.pattern(),
    readings.channel_fault,
  ) catch problem {
    return Refusal { file, reason: problem.message(beamtime.columns), label }
  }

  edit series = @series.get_or_insert_by(sample.name, () => Series(measured.energies))
  series.add(Scan {
    file,
    spot: label.spot,
    started: label.started,
    curve: measured.curve,
    channels: readings.verdicts,
  }) catch AlreadyTaken(first) {
    reason = "a scan with its start time was already taken from {first.file}"
    return Refusal { file, reason, label: none }
  }

  @keep_standard(sample, offered: standard, used: measured.standard)
  @setups[sample.name] = setup_of(sample)
  @taken_files.add((file, digest))
  for fingerprint in readings.fingerprints { @taken_readings[fingerprint] = file }
  @used_columns.push_unique(beamtime.columns)
  none
}
