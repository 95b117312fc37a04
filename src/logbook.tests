import codec
import random
import ./synthetic { Element, Recipe, glowing, iron }

// A file in scans/, as its name and its text.
pub type File = (Text, Text)

pub fn beamtime_of(take samples: List<Sample>) -> Beamtime {
  Beamtime { sample_change_seconds: 600, spot_move_seconds: 60, samples }
}

pub fn two_samples() -> Beamtime { beamtime_of([iron(), Sample { ..iron(), name: "rust" }]) }

// Folds in the files, and saves and loads the logbook as a run does.
pub fn run(edit logbook: Logbook, files: [File], beamtime: Beamtime = two_samples()) -> Int {
  var delivery = Delivery()
  for (name, text) in files { delivery.add(beamtime, logbook, name, text) }
  count = logbook.fold_in(beamtime, delivery)
  logbook = bytes.try_decode<Logbook>(bytes.encode(logbook)) else panic("a logbook reads back")
  count
}

pub fn logbook_after(files: [File], beamtime: Beamtime = two_samples()) -> Logbook {
  var logbook = Logbook()
  _ = run(edit logbook, files, beamtime)
  logbook
}

fn Logbook.reasons(self) -> List<Text> { @refusals.map(each => "{each.file}: {each.reason}") }

fn scan_text(minute: Int) -> Text { Recipe { seed: minute }.file("iron", "A", minute) }

test "a scan counts once, however it comes back" {
  var logbook = Logbook()
  expect run(edit logbook, [("a", scan_text(0))]) == 1
  before = logbook.series
  expect run(edit logbook, [("a", scan_text(0))]) == 0
  expect logbook.reasons() == []

  expect run(edit logbook, [
    ("copy", scan_text(0)),
    ("edited", Recipe { seed: 9 }.file("iron", "A", 0)),
    ("relabeled", Recipe { seed: 0 }.file("rust", "B", 5)),
  ]) == 0
  expect logbook.reasons() == [
    "copy: its readings were already taken from a",
    "edited: a scan with its start time was already taken from a",
    "relabeled: its readings were already taken from a",
  ]
  expect bytes.encode(logbook.series) == bytes.encode(before)
}

test "a new scan may reuse a file's name" {
  var logbook = Logbook()
  for minute in 0..2 {
    expect run(edit logbook, [("latest", scan_text(minute))]) == 1
  }
}

test "a refused file is tried again" {
  var logbook = Logbook()
  expect run(edit logbook, [("a", scan_text(0).trim_end()), ("b", "hello\n")]) == 0
  expect logbook.reasons()
    == ["a: it's unfinished, with 299 of 300 points", "b: its header has no Sample.name"]
  expect run(edit logbook, [("a", scan_text(0))], beamtime_of([])) == 0
  expect logbook.reasons() == ["a: beamtime.json has no sample named iron"]
  expect run(edit logbook, [("a", scan_text(0))]) == 1
  expect logbook.reasons() == []
}

test "a rejected scan is still listed when its file has gone, unless it was renamed" {
  var logbook = Logbook()
  _ = run(edit logbook, [("a.part", scan_text(0).trim_end())])
  _ = run(edit logbook, [])
  expect logbook.refusals.size == 1 and logbook.refusals[0].is_unfinished
  _ = run(edit logbook, [("a", scan_text(0))])
  expect logbook.reasons() == []
}

test "a refused file becomes a repeat once its readings are taken from another" {
  var logbook = Logbook()
  files: List<File> = [("a", Recipe { seed: 0 }.file("gold", "A", 0)), ("b", scan_text(0))]
  expect run(edit logbook, files) == 1
  expect logbook.reasons() == ["a: beamtime.json has no sample named gold"]
  expect run(edit logbook, files) == 0
  expect logbook.reasons() == ["a: its readings were already taken from b"]
}

test "a rejected scan that's renamed is listed once, by its new name" {
  var logbook = Logbook()
  for name in ["a", "b"] {
    _ = run(edit logbook, [(name, synthetic.missed(0).file("iron", "A", 0))])
  }

  expect logbook.reasons() == ["b: its signal shows no absorption edge"]
}

test "a rejected scan leaves the list when its sample's name is mended" {
  var logbook = Logbook()
  for sample in ["irn", "ion"] {
    _ = run(edit logbook, [("a", Recipe { seed: 0 }.file(sample, "A", 0))])
    expect logbook.reasons() == ["a: beamtime.json has no sample named {sample}"]
  }

  expect run(edit logbook, [("a", scan_text(0))]) == 1
  expect logbook.reasons() == []
}

test "damage outlives its files and its sample's place in the settings" {
  var logbook = Logbook()
  _ = run(edit logbook, List.filled_by(3, at => {
    ("{at}", Recipe { seed: at, damage: 0.1 * F64(at) }.file("iron", "A", at))
  }))

  _ = run(edit logbook, [], beamtime_of([]))

  // This scan looks as fresh as the first, and no change would count as damage now.
  lenient = beamtime_of([Sample { ..iron(), damage_tolerance: 1.0 }])
  expect run(edit logbook, [("late", scan_text(3))], lenient) == 1
  expect logbook.series["iron"].averaged_scans().map(each => each.file) == ["0"]
}

test "a logbook with the first version of refusals still tells which were unfinished" {
  saved = codec.from_base64("""
    hhJYHGzce3OdYsKs36IDuqZq4an9WCNpdCdzIHVuZmluaXNoZWQsIHdpdGggMSBvZiAyIHBvaW50
    c4NEFHjVx9tEaXJvbkFBHgBAjHWeZAZBYVghaXRzIGhlYWRlciBuYW1lcyBubyBlbmVyZ3kgY29s
    dW1ug0QUeNXH20Rpcm9uQUEeAMcfeZ5kBkFiYGBgYGA=
    """)
    else panic("it's base64")
  logbook = bytes.try_decode<Logbook>(saved) else panic("an old logbook opens")
  expect logbook.reasons()
    == ["a: it's unfinished, with 1 of 2 points", "b: its header names no energy column"]
  expect logbook.refusals.map(refusal => refusal.is_unfinished) == [true, false]
  expect logbook.exposures().size == 2
  expect logbook.used_columns == [Columns {}]
}

test "samples at one edge share an energy scale" {
  var logbook = Logbook()
  _ = run(edit logbook, [
    ("a", Recipe { seed: 1, drift: 1.5 }.file("rust", "A", 1)),
    ("b", scan_text(0)),
  ])
  expect (logbook.series["rust"].scans[0].curve.shift_ev - 1.5).abs() < 0.05
}

// Iron's twenty scans, in each of which the edge is `rate` eV lower than in the last.
fn fading_iron(rate: F64, first_seed: Int = 0) -> List<File> {
  List.filled_by(20, at => {
    recipe = Recipe { seed: first_seed + at, noise: 0.002, reduction: rate * F64(at) }
    ("{at}", recipe.file("iron", "A", at + 1))
  })
}

fn noisy_rust(reference_noise: F64, seed: Int = 99) -> List<File> {
  [("rust", Recipe { seed, reference_noise }.file("rust", "A", 0))]
}

// How many of iron's scans are averaged, or none if no damage is found.
fn good_iron_scans(files: [File]) -> Int? {
  series = logbook_after(files).series["iron"]
  if series.damage.is_empty() { none } else { series.averaged_scans().size }
}

test "one sample's noisy reference doesn't hide another's damage" {
  alone = good_iron_scans(fading_iron(0.012)) else panic("it's damaged")
  expect good_iron_scans(noisy_rust(0.04) + fading_iron(0.012)) is some(count)
    and (count - alone).abs() <= 2
}

type Quietness = Int where 0 <= it <= 8  // in halves of a percent of noise, below 4.5%
type FadeRate = Int where 0 <= it <= 4   // or 0 for no damage
type Seed = Int where 0 <= it <= 9

test "however noisy the visit's first reference is, another sample is judged as it is alone" (
  quietness: Quietness,
  rate: FadeRate,
  seed: Seed,
) {
  files = fading_iron(if rate == 0 { 0.0 } else { 0.008 + 0.004 * F64(rate) }, 100 * seed)
  alone = good_iron_scans(files)
  after_rust = good_iron_scans(noisy_rust(0.045 - 0.005 * F64(quietness), 50 + seed) + files)
  expect (alone is none) == (rate == 0) and (after_rust is none) == (rate == 0)
  expect ((alone else 0) - (after_rust else 0)).abs() <= 2
}

test "after a noisy reference, later samples still share a scale, and earlier ones keep theirs" {
  beamtime = beamtime_of(["iron", "rust", "soil"].map(name => Sample { ..iron(), name }))
  drift = each(0.0, 1.5)
  var logbook = Logbook()
  _ = run(edit logbook, noisy_rust(0.04, each(0..5)), beamtime)
  for at, (sample, more) in [("iron", 0.0), ("soil", 0.1), ("rust", 0.0), ("rust", 0.1)] {
    text = Recipe { seed: 10 + at, drift: drift + more }.file(sample, "A", 1 + at)
    _ = run(edit logbook, [("{at}", text)], beamtime)
  }

  shifts = ["iron", "soil", "rust"].flat_map(name => {
    logbook.series[name].scans.map(scan => scan.curve.shift_ev)
  })

  [of_iron, of_soil, _, of_rust, later] = shifts else panic("there are five")
  expect (of_iron - drift).abs() < 0.3 and (of_rust - drift).abs() < 0.3
  expect (of_soil - of_iron - 0.1).abs() < 0.04 and (later - of_rust - 0.1).abs() < 0.04
}

test "a sample whose standard an earlier release didn't save keeps to its edge's first" {
  var logbook = Logbook()
  _ = run(edit logbook, noisy_rust(0.04))
  first = logbook.standards["rust"]
  logbook.standards.clear()

  _ = run(edit logbook, [("iron", scan_text(1))])
  expect logbook.latest_standard(7112.0) != first
  expect logbook.standard_for(Sample { ..iron(), name: "rust" }) == first
}

test "a noisy reference in a sample's own first scan neither passes for damage nor hides it" {
  recipe = Recipe { seed: 1000 + each(0..5), noise: 0.002, reference_noise: 0.04 }
  first: List<File> = [("first", recipe.file("iron", "A", 0))]
  expect good_iron_scans(first + fading_iron(0.0)) is none
  expect good_iron_scans(first + fading_iron(0.02)) is not none
}

test "curves that were measured in different ways aren't mixed" {
  var logbook = Logbook()
  _ = run(edit logbook, [("a", scan_text(0))])
  changed = each(Sample { ..iron(), edge_ev: 7110.0 }, Sample { ..iron(), mode: :fluorescence })
  expect run(edit logbook, [], beamtime_of([changed])) fails SetupChanged { sample: "iron" }
}

type Minute = Int where 0 <= it <= 4
type Kind = sound | damaged | jumpy | unfinished | unknown_sample | junk
data NewFile { kind: Kind, minute: Minute, ends_run: Bool }
type NewFiles = List<NewFile> where it.size <= 8

fn NewFile.text(self) -> Text {
  recipe = Recipe { seed: @minute }
  match @kind {
    :sound => recipe.file("iron", "A", @minute)
    :damaged => Recipe { ..recipe, damage: 0.2 }.file("iron", "A", @minute)
    :jumpy => Recipe { ..recipe, jump: 0.3 }.file("rust", "A", @minute)
    :unfinished => recipe.file("iron", "A", @minute).trim_end()
    :unknown_sample => recipe.file("gold", "A", @minute)
    :junk => "junk\n"
  }
}

test "however files arrive, each is accounted for exactly once" (new_files: NewFiles) {
  var logbook = Logbook(), files = List<File>()
  for at, new_file in new_files {
    files.push(("{at}", new_file.text()))
    if new_file.ends_run { _ = run(edit logbook, files) }
  }

  _ = run(edit logbook, files)
  taken = logbook.series.values().flat_map(series => series.scans.map(each => each.file))
  expect (taken + logbook.refusals.map(refusal => refusal.file)).sorted()
    == files.map(file => file.0)
}

type Slot = Int where 0 <= it <= 2
type Edit = write(Slot, NewFile) | remove(Slot) | copy_to(Slot, Slot)
type Edits = List<Edit> where it.size <= 8

test "however files are overwritten, copied or removed, no scan is lost or counted twice" (
  edits: Edits,
) {
  var logbook = Logbook(), folder = Map<Text, Text>(), new_count = 0, sound_minutes = Set<Minute>()
  for change in edits {
    match change {
      :write(slot, new_file) => {
        folder["{slot}"] = new_file.text()
        if new_file.kind is :sound | :damaged { sound_minutes.add(new_file.minute) }
      }
      :remove(slot) => _ = folder.swap_remove("{slot}")
      :copy_to(from, to) => if folder.get("{from}") is some(text) { folder["{to}"] = text }
    }

    files = folder.map((name, text) => (name, text))
    new_count += run(edit logbook, files)
    expect (logbook.series.get("iron")?.scans.size else 0) == sound_minutes.size
    expect new_count == logbook.series.values().sum(series => series.scans.size)

    // A second run may find that a refused file repeats a scan that the first went on to take.
    first = copy logbook
    expect run(edit logbook, files) == 0
    expect bytes.encode(logbook.series) == bytes.encode(first.series)
    expect logbook.refusals.size == first.refusals.size
    for at, now in logbook.refusals {
      expect now.file == first.refusals[at].file
      expect now == first.refusals[at] or now.reason.starts_with("its readings were already taken")
    }

    settled = bytes.encode(logbook)
    expect run(edit logbook, files) == 0
    expect bytes.encode(logbook) == settled
  }
}

test "absurd numbers are glitches or refusals, and never reach the average" {
  absurd = each("0", "-1", "nan", "1e308", "-1e308", "1e-320", "1e25")
  column = each(0..4)
  (start, end) = each((0, 1), (70, 72), (299, 300), (0, 300))

  var lines = scan_text(0).lines().map(line => "{line}")
  for edit line in lines[8 + start..8 + end] {
    var cells = line.words().list().map(cell => "{cell}")
    cells[column] = absurd
    line = cells.join(" ")
  }

  var logbook = Logbook()
  files: List<File> = [
    ("a", lines.join("\n") + "\n"),
    ("b", scan_text(1)),
    ("c", scan_text(2)),
    ("d", scan_text(3)),
  ]
  _ = run(edit logbook, files)
  average = logbook.series["iron"].average else panic("three scans are sound")
  expect average.scan_count >= 3 and 0.001 < average.noise < 0.004
  expect average.points.all(point => -0.1 < point.value < 1.6)
}

fn by_channels(take skip_channels: List<Size> = []) -> Beamtime {
  Beamtime {
    ..beamtime_of([glowing(), Sample { ..iron(), name: "rust" }]),
    columns: Columns { ifluor: "roi#" },
    skip_channels,
  }
}

test "losing channels that differ in gain, background and noise neither fakes damage nor hides it" {
  seed = each(0..20)
  rate = each(0.0, 0.03)
  var rng = random.new(seed), logbook = Logbook()
  elements = List.filled_by(6, _ => synthetic.sound_element(edit rng))
  for minute in 0..6 {
    // Each scan has up to two channels that count nothing or see no edge, and one that's skipped.
    var now = copy elements
    now[rng.below(6)] = Element { gain: 0.0, background: 0.0 }
    now[rng.below(6)] = Element { gain: 0.0 }
    recipe = Recipe {
      seed: 10 * seed + minute,
      damage: rate * F64(minute),
      drift: 0.1 * F64(minute),
    }

    file = ("{minute}", recipe.channel_file(now, "iron", "A", minute))
    expect run(edit logbook, [file], by_channels([rng.below(7)])) == 1
  }

  series = logbook.series["iron"]
  expect series.damage.has("A") == (rate > 0.0)
  expect if rate > 0.0 {
    series.averaged_scans().size <= 2
  } else {
    series.averaged_scans().size == 6
  }
}

type Fluorescence = first_channel | channels | corrected_channels | missing
type Skip = Size where it <= 4
type Skips = List<Skip> where it.size <= 4
data Naming { fluorescence: Fluorescence, finds_reference: Bool, skips: Skips }

fn Naming.beamtime(self) -> Beamtime {
  columns = match @fluorescence {
    :first_channel => Columns { ifluor: "roi1" }
    :channels => Columns { ifluor: "roi#" }
    :corrected_channels => Columns { ifluor: "roi#", icr: "roi#", ocr: "ROI#" }
    :missing => Columns { ifluor: "mca#" }
  }

  Beamtime {
    ..by_channels(@skips.map(skip => Size(skip))),
    columns: if @finds_reference { columns } else { Columns { ..columns, irefer: "foil" } },
  }
}

fn four_channels(sample: Str, minute: Int, last: Element = Element {}) -> Text {
  coarse = Recipe { seed: 0, stride: 4 }
  coarse.channel_file([Element {}, Element {}, Element {}, last], sample, "A", minute)
}

test "however the columns and the skipped channels change, a copy is a repeat" (
  namings: [Naming; 3],
  is_transmission: Bool,
) {
  var logbook = Logbook()
  var files: List<File> = [("a", four_channels(if is_transmission { "rust" } else { "iron" }, 0))]
  for naming in namings {
    if logbook.series.is_empty() {
      _ = run(edit logbook, files, naming.beamtime())
      continue
    }

    before = bytes.encode(logbook.series)
    files.truncate(1)
    files.push(("b", files[0].1))
    files.push(("c", four_channels("iron", 1).replace(" 1000000 ", " 1e6 ")))
    files.push(("d", four_channels("rust", 2)))
    files.push(("e", four_channels("gold", 3)))
    expect run(edit logbook, files, naming.beamtime()) == 0
    expect logbook.reasons()
      == ["b", "c", "d", "e"].map(file => "{file}: its readings were already taken from a")
    expect bytes.encode(logbook.series) == before
  }
}

test "a channel that's skipped or ignored can't make a copy look new, but any other does" {
  (sample, skip, is_repeat) = each(("iron", 4, true), ("rust", 0, true), ("iron", 3, false))
  var logbook = Logbook()
  files: List<File> = [
    ("a", four_channels(sample, 0)),
    ("b", four_channels(sample, 1, last: Element { gain: 2.0 })),
  ]
  expect run(edit logbook, files, by_channels([skip])) == 2 - Int(is_repeat)
}

test "a copy of a scan that an earlier release measured is a repeat by any names" {
  text = four_channels("rust", 0)
  var logbook = Logbook {}
  logbook.taken_readings[sha256.sha256(bytes.encode(ScanFile(text).rows(Columns {})))] = "a"
  naming = Naming {
    fluorescence: each(Fluorescence.all),
    finds_reference: each(true, false),
    skips: [],
  }

  expect run(edit logbook, [("b", text)], naming.beamtime()) == 0
  expect logbook.reasons() == ["b: its readings were already taken from a"]
}

test "absurd numbers in a scan with channels cost points, channels or the scan, and no more" {
  absurd = each("0", "-1", "nan", "1e308", "-1e308", "1e-320", "1e25", "1e153", "-1e154")
  columns = each((0, 1), (1, 2), (4, 5), (4, 7), (4, 8))
  (start, end) = each((0, 1), (30, 32), (179, 180), (0, 180))

  var lines = four_channels("iron", 0).lines().map(line => "{line}")
  for edit line in lines[12 + start..12 + end] {
    var cells = line.words().list().map(cell => "{cell}")
    for edit cell in cells[columns.0..columns.1] { cell = absurd }
    line = cells.join(" ")
  }

  var logbook = Logbook()
  if run(edit logbook, [("a", lines.join("\n") + "\n")], by_channels()) == 0 { return }
  average = logbook.series["iron"].average else panic("it was measured")
  expect logbook.is_usable()

  // A dip that most channels share is in their sum, and on the edge it can't be told for a spike.
  is_shared = columns.1 - columns.0 > 1
  expect average.points.all(
    point => -0.1 < point.value < 1.6 or (is_shared and -11.0 < point.energy < -7.0)
  )
}
