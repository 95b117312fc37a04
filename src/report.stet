// The text that the commands print.
import printf
import unicode
import ./average { Average }
import ./beamtime { Beamtime, Sample }
import ./logbook { Logbook }
import ./series { Damage, Outcome }

// Names come from files that other people's software wrote, so they can't be trusted on a terminal.
fn printable(text: Str) -> Text { printf.replace_control_chars(text).replace("\n", " ") }

// Shows a small number to three significant digits.
fn three_digits(value: F64) -> Text {
  places = (2.0 - value.log10().floor()).to_int_clamped(0, 12)
  value.to_fixed(places).without_trailing_zeros()
}

fn sample_heading(sample: Sample, average: Average?) -> Text {
  name = printable(sample.name)
  target = three_digits(sample.target_noise)
  measured = average else return "{name}: no scans averaged yet (target {target})"
  count = measured.scan_count.with_noun("scan", "scans")
  "{name}: {count} averaged, noise {three_digits(measured.noise)} (target {target})"
}

fn damage_note(spot: Str, damage: Damage, edge_ev: F64) -> Text {
  direction = if damage.change < 0.0 { "fell" } else { "rose" }
  energy = (edge_ev + damage.energy).to_fixed(0)
  percent = (100.0 * damage.change.abs()).to_fixed(1)
  printable(
    "  Beam damage at spot {spot}, detected in {damage.detected_in}: "
      + "the curve near {energy} eV {direction} by {percent}% of the edge step."
  )
}

// Returns none for a scan that's in the average.
fn rejection_reason(outcome: Outcome, edge_ev: F64) -> Text? {
  match outcome {
    :averaged => none
    :damaged => "the beam had damaged its spot"
    :odd(energy) => "it departs from the other scans near {(edge_ev + energy).to_fixed(0)} eV"
  }
}

fn rejections(logbook: Logbook) -> List<Text> {
  var lines = List<Text>()
  for name, series in logbook.series {
    for scan in series.scans {
      reason = rejection_reason(series.outcome(scan), logbook.edge_ev(name)) else continue
      lines.push("  {scan.file}: {reason}")
    }
  }

  for refusal in logbook.refusals { lines.push("  {refusal.file}: {refusal.reason}") }
  lines.map(line => printable(line))
}

pub fn summary(beamtime: Beamtime, logbook: Logbook, new_count: Int) -> Text {
  var text = "Took in {new_count.with_noun("new scan", "new scans")}.\n"
  for sample in beamtime.samples {
    text.add("\n{sample_heading(sample, logbook.series.get(sample.name)?.average)}\n")
    series = logbook.series.get(sample.name) else continue
    edge_ev = logbook.edge_ev(sample.name)
    for spot, damage in series.damage { text.add("{damage_note(spot, damage, edge_ev)}\n") }
  }

  rejected = rejections(logbook)
  if not rejected.is_empty() { text.add("\nRejected:\n{rejected.join("\n")}\n") }
  text
}

// An averaged curve, as columns for a plotting or fitting program.
pub fn curve(sample: Sample, edge_ev: F64, average: Average) -> Text {
  var text = "# {sample_heading(sample, average)}\n# energy_ev absorption error scans\n"
  for point in average.points {
    energy = (edge_ev + point.energy).to_fixed(3)
    text.add("{energy} {point.value.to_fixed(7)} {point.error.to_fixed(7)} {point.scan_count}\n")
  }

  text
}

// Every scan, and what became of it.
pub fn scans(logbook: Logbook) -> Text {
  var rows: List<List<Text>> = [
    ["file", "sample", "spot", "shift_ev", "noise", "glitches", "outcome"],
  ]
  for name, series in logbook.series {
    for scan in series.scans {
      reason = rejection_reason(series.outcome(scan), logbook.edge_ev(name))
      rows.push([
        scan.file,
        name,
        scan.spot,
        scan.curve.shift_ev.to_fixed(2),
        three_digits(scan.curve.noise),
        "{scan.curve.glitch_count}",
        if reason is some(why) { "rejected: {why}" } else { "averaged" },
      ])
    }
  }

  for refusal in logbook.refusals {
    sample = refusal.label?.sample else "-"
    spot = refusal.label?.spot else "-"
    rows.push([refusal.file, sample, spot, "-", "-", "-", "rejected: {refusal.reason}"])
  }

  unicode.format_table(rows.map(row => row.map(cell => printable(cell))), [
    :left,
    :left,
    :left,
    :right,
    :right,
    :right,
    :left,
  ])
}
