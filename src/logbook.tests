import ./synthetic { Recipe, iron }

fn beamtime_of(take samples: List<Sample>) -> Beamtime {
  Beamtime { sample_change_seconds: 600, spot_move_seconds: 60, samples }
}

fn two_samples() -> Beamtime { beamtime_of([iron(), Sample { ..iron(), name: "rust" }]) }

// Folds in the files, and saves and loads the logbook as a run does.
fn Logbook.run(edit self, files: [(Text, Text)], beamtime: Beamtime = two_samples()) -> Int {
  var delivery = Delivery()
  for (name, text) in files { delivery.add(self, name, text) }
  count = @fold_in(beamtime, delivery)
  self = bytes.try_decode<Logbook>(bytes.encode(self)) else panic("a logbook reads back")
  count
}

fn Logbook.reasons(self) -> List<Text> { @refusals.map(each => "{each.file}: {each.reason}") }

fn scan_text(minute: Int) -> Text { Recipe { seed: minute }.file("iron", "A", minute) }

test "a scan counts once, however it comes back" {
  var logbook = Logbook()
  expect logbook.run([("a", scan_text(0))]) == 1
  before = logbook.series
  expect logbook.run([("a", scan_text(0))]) == 0
  expect logbook.reasons() == []

  expect logbook.run([
    ("copy", scan_text(0)),
    ("edited", Recipe { seed: 9 }.file("iron", "A", 0)),
    ("relabeled", Recipe { seed: 0 }.file("rust", "B", 5)),
  ]) == 0
  expect logbook.reasons() == [
    "copy: its readings were already taken from a",
    "edited: a scan with its start time was already taken from a",
    "relabeled: its readings were already taken from a",
  ]
  expect bytes.encode(logbook.series) == bytes.encode(before)
}

test "a new scan may reuse a file's name" {
  var logbook = Logbook()
  for minute in 0..2 { expect logbook.run([("latest", scan_text(minute))]) == 1 }
}

test "a refused file is tried again" {
  var logbook = Logbook()
  expect logbook.run([("a", scan_text(0).trim_end()), ("b", "hello\n")]) == 0
  expect logbook.reasons()
    == ["a: it's unfinished, with 299 of 300 points", "b: its header has no Sample.name"]
  expect logbook.run([("a", scan_text(0))], beamtime_of([])) == 0
  expect logbook.reasons() == ["a: beamtime.json has no sample named iron"]
  expect logbook.run([("a", scan_text(0))]) == 1
  expect logbook.reasons() == []
}

test "a rejected scan is still listed when its file has gone, unless it was renamed" {
  var logbook = Logbook()
  _ = logbook.run([("a.part", scan_text(0).trim_end())])
  _ = logbook.run([])
  expect logbook.refusals.size == 1
  _ = logbook.run([("a", scan_text(0))])
  expect logbook.reasons() == []
}

test "samples at one edge share an energy scale" {
  var logbook = Logbook()
  _ = logbook.run([("a", Recipe { seed: 1, drift: 1.5 }.file("rust", "A", 1)), ("b", scan_text(0))])
  expect (logbook.series["rust"].scans[0].curve.shift_ev - 1.5).abs() < 0.05
}

test "curves that were measured in different ways aren't mixed" {
  var logbook = Logbook()
  _ = logbook.run([("a", scan_text(0))])
  changed = each(Sample { ..iron(), edge_ev: 7110.0 }, Sample { ..iron(), mode: :fluorescence })
  expect logbook.run([], beamtime_of([changed])) fails SetupChanged { sample: "iron" }
}
