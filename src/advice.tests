import ./logbook { File, beamtime_of, logbook_after, run, two_samples }
import ./report
import ./synthetic { Recipe, iron, missed }

type Minute = Int where 0 <= it <= 5
type UpToAnHour = Int where 0 <= it <= 60
type Kind = missed | garbled | sound | quiet | damaged | jumpy | unfinished | cut_header | no_spot

// A file that turns up in scans/. Files with the same sample and minute are copies of one scan.
data NewFile {
  kind: Kind,
  minute: Minute,
  is_rust: Bool = false,
  is_moved: Bool = false,
  ends_run: Bool = false,
  is_in_drop_scans: Bool = false,
}

fn NewFile.sample(self) -> Text {
  if @is_rust { "rust" } else { "iron" }
}

fn NewFile.text(self) -> Text {
  seed = 2 * @minute + if @is_rust { 1 } else { 0 }
  recipe = match @kind {
    :missed => missed(seed)
    :quiet => Recipe { seed, noise: 0.001 }
    :damaged => Recipe { seed, damage: 0.1 * F64(@minute) }
    :jumpy => Recipe { seed, jump: 0.3 }
    else => Recipe { seed }
  }

  text = recipe.file(@sample(), if @is_moved { "B" } else { "A" }, @minute)
  match @kind {
    :garbled => text.replace("irefer", "other")
    :unfinished => text.trim_end()
    :cut_header => text.cut_text("points").0
    :no_spot => text.replace("Sample.spot", "Sample.place")
    else => text
  }
}

// There's a run after each file that ends one, and after the last.
fn after_runs(new_files: [NewFile]) -> Logbook {
  var logbook = Logbook(), beamtime = two_samples(), files = List<File>()
  for at, new_file in new_files {
    files.push(("{at}", new_file.text()))
    if new_file.is_in_drop_scans { beamtime.drop_scans.push("{at}") }
    if new_file.ends_run or at == new_files.size - 1 { _ = run(edit logbook, files, beamtime) }
  }

  logbook
}

// Returns a letter for each of the sample's finished scans, oldest first: a if it was averaged, d
// if it was rejected for beam damage, and r if it was rejected for anything else. A dropped scan
// has none.
fn model_history(sample: Str, new_files: [NewFile], logbook: Logbook) -> Text {
  var history = ""
  for minute in 0..=5 {
    started = Moment.from_seconds(1_800_000_000) + 1m * minute
    if logbook.series.get(sample) is some(series)
        and series.scans.first_where(scan => scan.started == started) is some(scan) {
      history.add(match series.outcome(scan) {
        :averaged => "a"
        :damaged => "d"
        :odd(_) | :lookalike(_) => "r"
        :dropped => ""
      })
    } else if new_files.any(new_file => {
      new_file.sample() == sample
        and new_file.minute == minute
        and new_file.kind is not :unfinished | :cut_header | :no_spot
    }) {
      history.add("r")
    }
  }

  history
}

fn check_advice(new_files: [NewFile], minutes: Minutes, mounted: Str) {
  logbook = after_runs(new_files)
  short = two_samples().samples.filter(sample => {
    (logbook.series.get(sample.name)?.average?.noise else 1.0) > sample.target_noise
      or model_history(sample.name, new_files, logbook).count("a") < 3
  })

  held = short
    .map(sample => sample.name)
    .filter(name => model_history(name, new_files, logbook).ends_with("rrr"))

  // The plan is the one that there'd be if the held samples weren't there at all.
  advised = advise(two_samples(), logbook, minutes, mounted)
  others = two_samples().samples.filter(sample => not held.has(sample.name))
  expect advised.plan == advise(beamtime_of(others), logbook, minutes, mounted).plan

  text = report.plan(advised, logbook, minutes)
  expect text.contains("every target is met") == short.is_empty()
  for name in ["iron", "rust"] {
    is_held = held.any(each => each == name)
    expect text.contains("\n  {name} is on hold") == is_held
    expect text.contains("Next: check {name}, or else ") == (is_held and name == mounted)
    if is_held {
      expect text.count(name) == if name == mounted { 2 } else { 1 }
    }
  }
}

fn iron_misses(minutes: [Minute]) -> List<NewFile> {
  minutes.map(minute => NewFile { kind: :missed, minute })
}

test "after two rejected scans, only a third puts a sample on hold" {
  new_file = NewFile { kind: each(Kind.all), minute: each(0, 3, 4), is_moved: each(false, true) }
  check_advice(iron_misses([1, 3]) + [new_file], 60, "iron")
}

test "a dropped scan neither counts toward a hold nor lifts one, and nor does a broken copy of it" {
  dropped = NewFile { kind: :sound, minute: each(0, 2, 5), is_in_drop_scans: true }
  copies: List<NewFile> = each([], [NewFile { ..dropped, kind: :garbled }])
  for misses in 2..=3 {
    new_files = iron_misses([1, 3, 4]).first_items(misses) + [dropped] + copies
    advised = advise(two_samples(), after_runs(new_files), 60, none)
    expect (advised.to_check == "iron") == (misses == 3)
    check_advice(new_files, 60, "iron")
  }
}

test "a hold outlives the rejected files" {
  var logbook = after_runs(iron_misses([0, 1, 2]))
  _ = run(edit logbook, [])
  expect advise(two_samples(), logbook, 60, none).to_check == "iron"
}

type NewFiles = List<NewFile> where it.size <= 6

// Few drawn visits would have a hold by chance, so each begins with one.
test "whatever files follow, a sample is held just while its latest scans are rejected" (
  new_files: NewFiles,
  minutes: UpToAnHour,
) {
  for mounted in ["iron", "rust"] {
    check_advice(iron_misses([1, 2, 4]) + new_files, minutes, mounted)
  }
}

type Header = iron | gold | lead
type Body = sound | missed | garbled | unfinished
data Named { header: Header, body: Body, minute: Minute }
type NamedFiles = List<Named> where it.size <= 5

fn Named.text(self, seed: Int) -> Text {
  recipe = if @body is :missed { missed(seed) } else { Recipe { seed } }
  text = recipe.file(@header.name, "A", @minute)
  match @body {
    :garbled => text.replace("irefer", "other")
    :unfinished => text.trim_end()
    else => text
  }
}

// Only iron is listed.
fn after_named(files: [Named]) -> Logbook {
  logbook_after(
    List.filled_by(files.size, at => ("{at}", files[at].text(at))),
    beamtime_of([iron()]),
  )
}

fn next_after(logbook: Logbook, take samples: List<Sample>) -> Text {
  report.plan(advise(beamtime_of(samples), logbook, 60, none), logbook, 60).cut_text("Next: ").1
    else panic("there's always a next step")
}

test "whatever files arrive, a name is to be checked just while it cost the latest scan" (
  files: NamedFiles,
) {
  finished = files.filter(file => file.body is not :unfinished)
  latest = finished.map(file => file.minute).max()
  misnamed = finished.first_where(file => {
    file.minute == latest and file.header is not :iron and file.body is not :garbled
  })

  next = next_after(after_named(files), [iron()])
  if misnamed is some(file) {
    expect next.starts_with("check the name {file.header.name}, or else ")
  } else {
    expect not next.contains("name")
  }
}

test "a name is to be checked though its file has gone, until the name is listed" {
  var logbook = after_named([Named { header: :gold, body: :sound, minute: 0 }])
  _ = run(edit logbook, [], beamtime_of([iron()]))
  expect next_after(logbook, [iron()]) == "check the name gold, or else change samples, to iron.\n"
  expect next_after(logbook, [Sample { ..iron(), name: "gold" }])
    == "continue scanning gold at spot A.\n"
}

test "a measured scan's name isn't to be checked when its sample leaves the list" {
  logbook = after_named([Named { header: :iron, body: :sound, minute: 0 }])
  expect next_after(logbook, [Sample { ..iron(), name: "gold" }]) == "change samples, to gold.\n"
}

test "in a tie, the name to check is the first that's listed as rejected" {
  (first, second) = each((Header.gold, Header.lead), (Header.lead, Header.gold))
  logbook = after_named([Header.iron, first, second].map(header => Named {
    header,
    body: :sound,
    minute: 0,
  }))

  expect next_after(logbook, [iron()]).starts_with("check the name {first.name}, or else ")
}
