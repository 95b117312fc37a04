// Fluorescence detectors with many channels.
import server/scenarios { run_command, write_file }
import ../main {
  expect_true_curve, failure, finish_scan, iron_on_hold, output_of, settings, settings_with, update,
  with_visit,
}
import ../synthetic { Element, Recipe, missed }

// Iron is measured in fluorescence, by channels, and rust in transmission.
fn skip_channels(numbers: Str) {
  write_file(
    "visit/beamtime.json",
    settings_with(
      `"columns": {"ifluor": "roi#"}, "skip_channels": [` + numbers + "]",
      settings.replace("0.002", `0.002, "mode": "fluorescence"`),
    ),
  )
}

fn finish_channels(minute: Int, elements: [Element], damage: F64 = 0.0) {
  text = Recipe { seed: minute, damage }.channel_file(elements, "iron", "A", minute)
  write_file("visit/scans/iron-{minute}.xdi", text)
}

const good = Element {}
const silent = Element { gain: 0.0, background: 0.0 }

test "scans with too few channels make a hold, until the dead ones are skipped" with scenarios {
  with_visit(() => {
    skip_channels("")
    for minute in 0..3 { finish_channels(minute, [good, silent, silent, silent]) }
    output = output_of(update)
    expect output.contains("  iron-2.xdi: too few of its channels are usable: 1 of 4\n")
    expect output.contains(iron_on_hold)

    skip_channels("2, 3")
    expect output_of(update).starts_with("Took in 3 new scans.\n\niron: 3 scans averaged")
    expect not output_of(update).contains("Rejected")
  })
}

test "the report counts the averaged scans that lost a channel, and `channels` lists them all"
    with scenarios {
  with_visit(() => {
    skip_channels("4, 30")
    expect output_of("visit channels iron") == ""

    // The last two scans are damaged, so their dead channels aren't counted.
    for minute, dead in [(10, 4), (10, 2), (3, 2), (4, 4)] {
      elements =
        List.filled_by(10, at => if at + 1 == dead.0 or at + 1 == dead.1 { silent } else { good })
      finish_channels(8 + minute, elements, damage: 0.018 * F64(minute))
    }

    finish_scan("rust", "A", 0, Recipe { seed: 0 })
    expect output_of(update).contains("""
      of the edge step.
        Channel 2 is left out of 1 averaged scan.
        Channel 10 is left out of 2 averaged scans.

      rust:
      """)

    // What was measured stays as it is.
    skip_channels("1")
    _ = output_of(update)
    expect output_of("visit channels iron") == """
      iron-8.xdi: summed 1 2 3 5 6 7 8 9; skipped 4; dead 10
      iron-9.xdi: summed 1 3 5 6 7 8 9; skipped 4; dead 2 10
      iron-10.xdi: summed 1 5 6 7 8 9 10; skipped 4; dead 2 3
      iron-11.xdi: summed 1 2 3 5 6 7 8 9 10; skipped 4

      """
    expect output_of("visit channels rust") == "rust-0.xdi: no channels\n"
    expect run_command("visit channels gold") == failure("beamtime.json has no sample named gold")
  })
}

test "a peak that grows in one of seven channels isn't beam damage, and isn't averaged"
    with scenarios {
  with_visit(() => {
    skip_channels("")
    for minute in 0..8 {
      peaked = Element { peak: 0.08 * F64(minute), peak_at: 25.0, peak_width: 6.0 }
      finish_channels(minute, [good, good, peaked, good, good, good, good])
    }

    output = output_of(update)
    expect output.contains("iron: 8 scans averaged")
    expect output.contains(" eV\n  Channel 3 is left out of 7 averaged scans.\n\n")
    expect_true_curve()
  })
}

test "a scan with channels is rejected for its first fault" with scenarios {
  with_visit(() => {
    skip_channels("")
    dead = [good, silent, silent]
    sound = Recipe { seed: 0 }.channel_file([good, good], "iron", "A", 0)
    files = [
      sound,
      Recipe { seed: 1 }.file("iron", "A", 1),
      Recipe { seed: 2 }.channel_file([good, good], "iron", "A", 2).replace("roi2", "roi01"),
      Recipe { seed: 3 }.channel_file([good], "iron", "A", 3).replace(".5: roi1", ".6: roi1"),
      missed(4).channel_file([good, good, good, silent], "iron", "A", 4),
      Recipe { seed: 5, drift: 15.0 }.channel_file(dead, "iron", "A", 5),
      Recipe { seed: 6 }.channel_file(dead, "iron", "A", 6)
        .replace(" 1000000 ", " 0 ")
        .replace(" 999950 ", " 0 ")
        .replace(" 999900 ", " 0 ")
        .replace(" 999850 ", " 0 "),
      Recipe { seed: 7, points: 100 }.channel_file(dead, "iron", "A", 7),

      // Transmission ignores channels.
      Recipe { seed: 8 }.channel_file(dead, "rust", "A", 8).replace("roi2", "roi01"),
      Recipe { seed: 9 }.channel_file(dead, "rust", "A", 9).replace(" 0.00\n", " x\n"),
      Recipe { seed: 10 }.file("rust", "A", 10),
    ]

    for at, text in files { write_file("visit/scans/{at}", text) }
    expect output_of(update).contains("""
      Rejected:
        1: its header names no roi# column
        2: its header names channel 1 twice
        3: line 10 isn't a full row of numbers
        4: its signal shows no absorption edge
        5: its reference doesn't match the first scan's reference within 10 eV
        6: its reference drops out for several points in a row
        7: its reference has too few points below, near or above the edge

      Plan
      """)
    expect output_of(update).contains("rust: 3 scans averaged")
  })
}
