// The text that the commands print.
import unicode
import ./advice { Advice, has_met_target, is_quiet_enough, rejections_for_hold }
import ./average { Average }
import ./beamtime { Beamtime, Minutes, Sample }
import ./channels { Fate }
import ./logbook { Logbook, Refusal }
import ./names { printable }
import ./plan { Need, Plan, Visit, total_minutes }
import ./plot
import ./series { Damage, Outcome, Scan, Series }

// Shows a small number to three significant digits.
fn three_digits(value: F64) -> Text {
  places = (2.0 - value.log10().floor()).to_int_clamped(0, 12)
  value.to_fixed(places).without_trailing_zeros()
}

fn sample_heading(sample: Sample, average: Average?) -> Text {
  name = printable(sample.name)
  target = three_digits(sample.target_noise)
  measured = average else return "{name}: no scans averaged yet (target {target})"
  count = measured.scan_count.with_noun("scan", "scans")
  status = if has_met_target(sample, average) {
    ", met"
  } else if is_quiet_enough(sample, measured) {
    ", unconfirmed"
  } else {
    ""
  }

  "{name}: {count} averaged, noise {three_digits(measured.noise)} (target {target}{status})"
}

fn damage_note(spot: Str, damage: Damage, edge_ev: F64) -> Text {
  direction = if damage.change < 0.0 { "fell" } else { "rose" }
  energy = (edge_ev + damage.energy).to_fixed(0)
  percent = (100.0 * damage.change.abs()).to_fixed(1)
  printable(
    "  Beam damage at spot {spot}, detected in {damage.detected_in}: "
      + "the curve near {energy} eV {direction} by {percent}% of the edge step."
  )
}

fn check_note(first: Scan) -> Text {
  printable(
    "  Check spot {first.spot}: its first scan, {first.file}, departs from the later ones, "
      + "so they may be damaged."
  )
}

// Returns none for a scan that's in the average.
fn rejection_reason(outcome: Outcome, edge_ev: F64) -> Text? {
  claim if outcome is :dropped { result == "it's in drop_scans" }

  match outcome {
    :averaged => none
    :damaged => "the beam had damaged its spot"
    :dropped => "it's in drop_scans"
    :lookalike(spot) => "it looks like the damaged scans at spot {spot}"
    :odd(energy) => "it departs from the other scans near {(edge_ev + energy).to_fixed(0)} eV"
  }
}

fn refusal_reason(refusal: Refusal) -> Text {
  if refusal.is_overwritten {
    "{refusal.reason} (an earlier version of the file)"
  } else {
    refusal.reason
  }
}

spec fn left_out(series: Series) -> Int {
  series.scans.count(scan => series.outcome(scan) is not :averaged)
}

fn rejections(logbook: Logbook) -> List<Text> {
  // There's a line for each scan that isn't in an average, and for each file that was refused.
  claim result.size
    == logbook.series.values().sum(series => left_out(series)) + logbook.refusals.size

  var lines = List<Text>()
  for name, series in logbook.series {
    for scan in series.scans {
      reason = rejection_reason(series.outcome(scan), logbook.edge_ev(name)) else continue
      lines.push("  {scan.file}: {reason}")
    }
  }

  for refusal in logbook.refusals { lines.push("  {refusal.file}: {refusal_reason(refusal)}") }
  lines.map(line => printable(line))
}

pub fn summary(beamtime: Beamtime, logbook: Logbook, new_count: Int) -> Text {
  var text = "Took in {new_count.with_noun("new scan", "new scans")}.\n"
  for name in names.unmatched(beamtime.drop_scans, logbook.measured_files()) {
    text.add("No measured scan is named {printable(name)}, so it isn't dropped.\n")
  }

  for sample in beamtime.samples {
    text.add("\n{sample_heading(sample, logbook.series.get(sample.name)?.average)}\n")
    series = logbook.series.get(sample.name) else continue
    edge_ev = logbook.edge_ev(sample.name)
    if series.average is some(average) and not average.points.is_empty() {
      text.add(plot.draw(average.points.map(point => (edge_ev + point.energy, point.value))))
    }

    for spot, damage in series.damage { text.add("{damage_note(spot, damage, edge_ev)}\n") }
    for first in series.outvoted_first_scans() { text.add("{check_note(first)}\n") }
    for (channel, count) in series.lost_channels() {
      averaged = count.with_noun("averaged scan", "averaged scans")
      text.add("  Channel {channel} is left out of {averaged}.\n")
    }
  }

  rejected = rejections(logbook)
  if not rejected.is_empty() { text.add("\nRejected:\n{rejected.join("\n")}\n") }
  text
}

fn visit_line(visit: Visit, is_change: Bool, logbook: Logbook) -> Text {
  need = visit.need
  var line = "{visit.minutes}".pad_start(6) + " min  "
  line.add("{if is_change { "mount" } else { "stay on" }} {printable(need.sample)}: ")
  line.add(visit.scans.with_noun("scan", "scans"))

  if need.wear is some(wear) and visit.moves > 0 {
    here = if wear.scans_left_here > 0 {
      "{wear.scans_left_here} at its current spot, then "
    } else {
      ""
    }

    spots = visit.moves.with_noun("fresh spot", "fresh spots")
    line.add(" ({here}up to {wear.scans_per_spot} a spot at {spots})")
  }

  average = logbook.series.get(need.sample)?.average else return "{line}, as a trial"
  noise = average.noise * (F64(need.scans_done) / F64(need.scans_done + visit.scans)).sqrt()
  "{line}, for noise near {three_digits(noise)}"
}

fn hold_line(need: Need) -> Text {
  "  {printable(need.sample)} is on hold, as its last {rejections_for_hold} scans were "
    + "rejected. One good scan lifts the hold."
}

// Returns none if the plan has all the scans that the sample wants.
fn shortfall_line(need: Need, visits: [Visit]) -> Text? {
  planned = visits.filter(visit => visit.need.sample == need.sample).sum(visit => visit.scans)
  if planned == need.scans_wanted { return none }
  lack = if need.moves_for(planned + 1) is none { "fresh spots" } else { "time" }
  short = (need.scans_wanted - planned).with_noun("scan", "scans")
  "  {printable(need.sample)} is left {short} short, for lack of {lack}."
}

fn next_line(advice: Advice) -> Text {
  sample = printable(advice.plan.visits().first()?.need.sample else "")
  match advice.next {
    :keep_scanning(some(spot)) => "continue scanning {sample} at spot {printable(spot)}"
    :keep_scanning(none) => "continue scanning {sample} at this spot"
    :move_spot => "move to a fresh spot on {sample}"
    :change_sample(false) => "change samples, to {sample}"
    :change_sample(true) => "change samples, to a fresh spot on {sample}"
    :stop(true) => "stop, as every target is met"
    :stop(false) => "stop, as no useful scan fits the time and spots that are left"
  }
}

fn plan_heading(chosen: Plan, minutes: Minutes) -> Text {
  proved require total_minutes(chosen) <= minutes
  claim result == "Plan for {total_minutes(chosen)} of the {minutes} minutes left:"

  "Plan for {chosen.visits().sum(visit => visit.minutes)} of the {minutes} minutes left:"
}

pub fn plan(advice: Advice, logbook: Logbook, minutes: Minutes) -> Text {
  // No plan is printed that takes more minutes than it says are left.
  proved require total_minutes(advice.plan) <= minutes

  visits = advice.plan.visits()
  var lines: List<Text> = [plan_heading(advice.plan, minutes)]
  if advice.plan.stay is some(visit) { lines.push(visit_line(visit, false, logbook)) }
  for visit in advice.plan.changes { lines.push(visit_line(visit, true, logbook)) }
  for need in advice.needs {
    if need.is_on_hold {
      lines.push(hold_line(need))
    } else if shortfall_line(need, visits) is some(line) {
      lines.push(line)
    }
  }

  var steps = List<Text>()
  if advice.name_to_check is some(name) { steps.push("check the name {printable(name)}") }
  if advice.to_check is some(sample) { steps.push("check {printable(sample)}") }
  steps.push(next_line(advice))
  "\n{lines.join("\n")}\n\nNext: {steps.join(", or else ")}.\n"
}

// An averaged curve, as columns for a plotting or fitting program.
pub fn curve(sample: Sample, edge_ev: F64, average: Average) -> Text {
  var text = "# {sample_heading(sample, average)}\n# energy_ev absorption error scans\n"
  for point in average.points {
    energy = (edge_ev + point.energy).to_fixed(3)
    value = point.value.round_to(7).to_fixed(7)
    text.add("{energy} {value} {point.error.to_fixed(7)} {point.scan_count}\n")
  }

  text
}

// What became of each of a scan's channels.
pub fn channels_line(scan: Scan) -> Text {
  groups = Fate.all.filter_map(fate => {
    numbers = scan.channels.filter(each => each.fate == fate).map(each => "{each.channel}")
    if numbers.is_empty() { none } else { "{fate.name} {numbers.join(" ")}" }
  })

  "{printable(scan.file)}: {if groups.is_empty() { "no channels" } else { groups.join("; ") }}\n"
}

// Every scan, and what became of it.
pub fn scans(logbook: Logbook) -> Text {
  var rows: List<List<Text>> = [
    ["file", "sample", "spot", "shift_ev", "noise", "glitches", "outcome"],
  ]
  for name, series in logbook.series {
    for scan in series.scans {
      reason = rejection_reason(series.outcome(scan), logbook.edge_ev(name))
      rows.push([
        scan.file,
        name,
        scan.spot,
        scan.curve.shift_ev.round_to(2).to_fixed(2),
        three_digits(scan.curve.noise),
        "{scan.curve.glitch_count}",
        if reason is some(why) { "rejected: {why}" } else { "averaged" },
      ])
    }
  }

  for refusal in logbook.refusals {
    sample = refusal.label?.sample else "-"
    spot = refusal.label?.spot else "-"
    rows.push([refusal.file, sample, spot, "-", "-", "-", "rejected: {refusal_reason(refusal)}"])
  }

  unicode.format_table(rows.map(row => row.map(cell => printable(cell))), [
    :left,
    :left,
    :left,
    :right,
    :right,
    :right,
    :left,
  ])
}
