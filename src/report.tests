// Reads a printed plan as a scientist would, and acts it out.
import ./average
import ./logbook { File, beamtime_of, logbook_after, run }
import ./synthetic { Recipe, iron, missed }

type Name = iron | rust
type Spot = a | b | c
type Kind = sound | missed | unfinished
data Exposure { sample: Name, spot: Spot, kind: Kind }
type Exposures = List<Exposure> where it.size <= 4

type Length = Int where 1 <= it <= 400
type Room = Int where 1 <= it <= 5
type UpToAnHour = Int where 0 <= it <= 60

data Settings {
  change_seconds: Length,
  move_seconds: Length,
  scan_seconds: Length,
  spots: Room?,
  minutes: UpToAnHour,
  mounted: Name?,
}

fn Settings.beamtime(self) -> Beamtime {
  samples = Name.all.map(name => {
    Sample {
      ..iron(),
      name: name.name,
      scan_seconds: @scan_seconds,
      target_noise: 0.001,
      spots: if @spots is some(room) { room } else { none },
    }
  })

  Beamtime { sample_change_seconds: @change_seconds, spot_move_seconds: @move_seconds, samples }
}

// Each visit begins with these, which damage iron's first spot after two good scans.
const opening = List.filled(4, Exposure { sample: :iron, spot: :a, kind: :sound })
const spot_life = 2

fn files_of(exposures: [Exposure]) -> List<File> {
  List.filled_by(exposures.size, at => {
    exposure = exposures[at]
    damage = if at < opening.size { 0.018 * F64(at) } else { 0.0 }
    recipe = if exposure.kind is :missed { missed(at) } else { Recipe { seed: at, damage } }
    text = recipe.file(exposure.sample.name, exposure.spot.name, at)
    ("{at}", if exposure.kind is :unfinished { text.trim_end() } else { text })
  })
}

// Returns how many scans the sample's current spot can stand, and how many fresh spots it has. Only
// iron is known to be fragile.
fn model_spots(sample: Name, exposures: [Exposure], room: Room?) -> (Int, Int) {
  if sample is :rust { return (Int.max_value(), 0) }
  spots = exposures.filter(each => each.sample == sample).map(each => each.spot)
  current = spots[spots.size - 1]
  left_here = if current is :a {
    0
  } else {
    max(spot_life - spots.count(each => each == current), 0)
  }

  (
    left_here,
    if room is some(count) { max(count - Set.of(spots).size, 0) } else { Int.max_value() },
  )
}

// Returns the seconds that the scans take and the moves between them, or none if spots run out.
fn act_out(sample: Name, scans: Int, exposures: [Exposure], settings: Settings) -> (Int, Int)? {
  (left_at_first, fresh_spots) = model_spots(sample, exposures, settings.spots)
  var left_here = left_at_first, seconds = 0, moves = 0
  for _ in 0..scans {
    if left_here == 0 {
      if moves == fresh_spots { return none }
      moves += 1
      seconds += settings.move_seconds
      left_here = spot_life
    }

    left_here -= 1
    seconds += settings.scan_seconds
  }

  (seconds, moves)
}

// Returns the number that comes just before `words`, or 0 if the line doesn't have them.
fn number_before(line: Str, words: Str) -> Int {
  (before, some(_)) = line.cut_text(words) else return 0
  before.replace("(", "").words().list().last()?.to_int() else panic("no number in {line}")
}

fn check_printed_plan(later: [Exposure], settings: Settings) {
  exposures = opening + later
  logbook = logbook_after(files_of(exposures), settings.beamtime())
  named = settings.mounted.map(name => "{name.name}")
  text = plan(
    advice.advise(settings.beamtime(), logbook, settings.minutes, named),
    logbook,
    settings.minutes,
  )

  in_beam = settings.mounted else exposures[exposures.size - 1].sample
  var visited = List<Name>(), total = 0
  for line in text.lines().filter(line => line.contains(" min  ")) {
    sample: Name = if line.contains(" iron: ") { :iron } else { :rust }
    is_stay = sample == in_beam and visited.is_empty()
    expect line.contains(" min  {if is_stay { "stay on" } else { "mount" }} {sample.name}: ")
    expect not visited.has(sample)
    visited.push(sample)

    (seconds, moves) = act_out(sample, number_before(line, " scan"), exposures, settings)
      else panic("there aren't enough spots for {line}")
    minutes = (seconds + if is_stay { 0 } else { settings.change_seconds }).ceil_div(60)
    expect (number_before(line, " min"), number_before(line, " fresh spot")) == (minutes, moves)
    if moves > 0 {
      expect number_before(line, " a spot") == spot_life
      expect number_before(line, " at its current spot")
        == model_spots(sample, exposures, settings.spots).0
    }

    total += minutes
  }

  expect total <= settings.minutes
  expect text.starts_with("\nPlan for {total} of the {settings.minutes} minutes left:\n")

  first = visited.first() else {
    // Neither sample is near its target, so there's no stopping while a scan of one would fit.
    expect text.ends_with("stop, as no useful scan fits the time and spots that are left.\n")
    for sample in Name.all {
      if text.contains("{sample.name} is on hold") { continue }
      (seconds, _) = act_out(sample, 1, exposures, settings) else continue
      expect seconds + (if sample == in_beam { 0 } else { settings.change_seconds })
        > settings.minutes * 60
    }

    return
  }

  here = exposures.last_where(each => each.sample == first).map(each => "spot {each.spot.name}")
  step = match (first == in_beam, model_spots(first, exposures, settings.spots).0 == 0) {
    (true, false) => "continue scanning {first.name} at {here else "this spot"}"
    (true, true) => "move to a fresh spot on {first.name}"
    (false, false) => "change samples, to {first.name}"
    (false, true) => "change samples, to a fresh spot on {first.name}"
  }

  expect text.ends_with(" {step}.\n")
}

test "the printed plan can be carried out, from a damaged spot, a used one or a spent one" {
  spots: List<Spot> = each([], [:b], [:b, :b], [:b, :a])
  check_printed_plan(spots.map(spot => Exposure { sample: :iron, spot, kind: :sound }), Settings {
    change_seconds: 130,
    move_seconds: 45,
    scan_seconds: 100,
    spots: 4,
    minutes: each(2, 9, 60),
    mounted: each(Name.all),
  })
}

test "the printed plan can be carried out, whatever has been scanned" (
  later: Exposures,
  settings: Settings,
) {
  check_printed_plan(later, settings)
}

type Shape = usual | changed | missed
data Shot { spot: Spot, shape: Shape }
type Shots = List<Shot> where it.size <= 6

// Says which spots are to be checked, going by nothing but the printed list of scans.
fn model_checks(logbook: Logbook) -> List<Text> {
  measured = scans(logbook).lines()[1..].filter(line => line.words().get(3) != "-")
  var seen = Set<Text>(), checks = List<Text>()
  for line in measured {
    [file, _, spot, ..] = line.words().list() else panic("it's a row of the table")
    is_first = not seen.has(spot)
    seen.add(spot)
    if is_first
        and line.contains("rejected: it departs")
        and measured.any(other => other.words().get(2) == spot and other.ends_with("averaged")) {
      checks.push(
        "  Check spot {spot}: its first scan, {file}, departs from the later ones, "
          + "so they may be damaged."
      )
    }
  }

  checks
}

// Returns how many spots are to be checked. The files' names run the other way from their times.
fn check_warnings(shots: [Shot]) -> Int {
  beamtime = beamtime_of([iron()])
  var logbook = logbook_after(files_of(opening), beamtime), files = List<File>()
  for at, shot in shots {
    minute = opening.size + at
    recipe = match shot.shape {
      :usual => Recipe { seed: minute }
      :changed => Recipe { seed: minute, jump: 0.3 }
      :missed => missed(minute)
    }

    files.push(("{99 - at}", recipe.file("iron", shot.spot.name, minute)))
  }

  _ = run(edit logbook, files, beamtime)
  after_plot = summary(beamtime, logbook, 0).cut_text("  Beam damage at spot a").1
    else panic("the opening damages it")
  checks = model_checks(logbook)
  expect after_plot.cut_text("\n\n").0
      .lines()
      .filter(line => not line.contains("detected in"))
      .join("\n")
    == checks.join("\n")
  expect after_plot.cut_text("Check spot").1?.contains("Beam damage") != true
  checks.size
}

test "spots to check follow the damage, oldest first" {
  shots = [
    Shot { spot: :c, shape: :missed },
    Shot { spot: :c, shape: :changed },
    Shot { spot: :b, shape: :changed },
    Shot { spot: :b, shape: :usual },
    Shot { spot: :c, shape: :usual },
  ]
  expect check_warnings(shots[..3]) == 0
  expect check_warnings(shots) == 2
}

test "a spot's first scan is never outvoted by later ones without a warning" (shots: Shots) {
  _ = check_warnings(shots)
  _ = check_warnings([Shot { spot: :c, shape: :changed }] + shots)
}

test "a curve's value that rounds to zero is printed without a sign" {
  points = [average.Point { energy: -50.0, value: -1e-17, error: 0.001, scan_count: 1 }]
  expect curve(iron(), 7112.0, Average { scan_count: 1, noise: 0.001, points })
    .ends_with("\n7062.000 0.0000000 0.0010000 1\n")
}
