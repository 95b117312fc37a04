// These helpers run the real main on a simulated machine. Most tests that use them are in topics/.
import file_details
import server/scenarios {
  CommandResult, check_all_or_nothing, check_concurrent, read_file, read_file_bytes, run_command,
  write_file,
}
import ./synthetic { Element, Recipe, missed }

pub const settings = `
  {"sample_change_seconds": 600, "spot_move_seconds": 60, "samples": [
    {"name": "iron", "edge_ev": 7112, "scan_seconds": 300, "target_noise": 0.002},
    {"name": "rust", "edge_ev": 7112, "scan_seconds": 120, "target_noise": 0.01}]}
  `

pub const only_iron = `
  {"sample_change_seconds": 600, "spot_move_seconds": 60, "samples": [
    {"name": "iron", "edge_ev": 7112, "scan_seconds": 300, "target_noise": 0.002}]}
  `

pub const update = "visit update --minutes-left 60"

pub const iron_on_hold =
  "  iron is on hold, as its last 3 scans were rejected. One good scan lifts the hold."

// The settings, with more members in front.
pub fn settings_with(members: Str, base: Str = settings) -> Text {
  base.replace(`"samples"`, members + `, "samples"`)
}

pub fn with_visit(scene: fn()) {
  files = [("visit/beamtime.json", settings), ("visit/scans/.hidden", "")]
  scenarios.run(main, autostart: false, files: files.map(x => (x.0, x.1.bytes)), scene)
}

pub fn finish_scan(sample: Str, spot: Str, minute: Int, recipe: Recipe) {
  write_file("visit/scans/{sample}-{minute}.xdi", recipe.file(sample, spot, minute))
}

pub fn output_of(command: Str) -> Text {
  result = run_command(command)
  expect (result.exit_code, result.stderr) == (0, "")
  result.stdout
}

pub fn plan_of(command: Str) -> Text { "Plan" + (output_of(command).cut_text("\nPlan").1 else "") }

pub fn failure(message: Str) -> CommandResult {
  CommandResult { exit_code: 1, stderr: "enough: {message}\n" }
}

// Iron's printed curve has every point, each within its error of the one that scans are made from.
pub fn expect_true_curve() {
  rows = output_of("visit curve iron")
    .lines()[2..]
    .map(line => line.words().filter_map(word => word.to_float()))
  expect rows.size == 300
  for row in rows {
    expect (row[1] - synthetic.absorption(row[0] - 7112.0)).abs() < 0.009 + 4.0 * row[2]
  }
}

test "each run takes in what's new" with scenarios {
  with_visit(() => {
    expect output_of(update).contains("iron: no scans averaged yet (target 0.002)\n")

    for minute in 0..2 { finish_scan("iron", "A", minute, Recipe { seed: minute }) }
    write_file("visit/scans/iron-2.xdi", Recipe { seed: 2 }.file("iron", "A", 2).trim_end())
    first = output_of(update)
    expect first.starts_with("Took in 2 new scans.\n\niron: 2 scans averaged, noise 0.003")
    expect first.lines()[14].words().list() == ["6982", "7460", "eV"]  // the foot of the plot
    expect first.contains("Rejected:\n  iron-2.xdi: it's unfinished, with 299 of 300 points\n")

    finish_scan("iron", "A", 2, Recipe { seed: 2, drift: 0.5 })
    expect output_of(update).starts_with("Took in 1 new scan.\n\niron: 3 scans averaged")
    expect output_of(update).starts_with("Took in 0 new scans.\n\niron: 3 scans averaged")

    listed = output_of("visit scans").lines().map(line => line.words().list().join(" "))
    expect listed.size == 4
    expect listed[3].starts_with("iron-2.xdi iron A 0.5") and listed[3].ends_with(" 0 averaged")
  })
}

test "a fluorescence scan is measured from its own column" with scenarios {
  with_visit(() => {
    write_file("visit/beamtime.json", settings.replace("0.002", `0.002, "mode": "fluorescence"`))
    finish_scan("iron", "A", 0, Recipe { seed: 0 })

    // This one's transmission has a taller peak than its fluorescence, so the two can't be mixed
    // up.
    lines = Recipe { seed: 1, damage: -0.3 }.file("iron", "A", 1).lines().map(line => "{line}")
    var text = lines[..8].join("\n") + "\n# Column.5: ifluor\n"
    for at, row in (Recipe { seed: 1 }).rows() {
      text.add("{lines[8 + at]} {row.fluorescence else panic("it's made up")}\n")
    }

    write_file("visit/scans/glow.xdi", text)

    expect output_of(update)
      .contains("Rejected:\n  iron-0.xdi: its header names no ifluor column\n\n")
    expect_true_curve()
  })
}

test "a missing column is named as beamtime.json spells it" with scenarios {
  with_visit(() => {
    write_file(
      "visit/beamtime.json",
      settings_with(
        `"columns": {"irefer": "Iref", "ifluor": "Diode"}`,
        settings.replace("0.01", `0.01, "mode": "fluorescence"`),
      ),
    )
    for minute, sample in ["iron", "rust"] {
      text = Recipe { seed: minute }.file(sample, "A", minute)
      write_file("visit/scans/{sample}.xdi", text.replace("irefer", "iREF"))
    }

    finish_scan("iron", "A", 2, Recipe { seed: 2 })
    output = output_of(update)
    expect output.starts_with("Took in 1 new scan.\n\niron: 1 scan averaged")
    expect output.contains(
      "Rejected:\n  iron-2.xdi: its header names no Iref column\n"
        + "  rust.xdi: its header names no Diode column\n\n"
    )
  })
}

// Iron is measured in fluorescence, by channels, and rust in transmission.
fn skip_channels(numbers: Str) {
  write_file(
    "visit/beamtime.json",
    settings_with(
      `"columns": {"ifluor": "roi#"}, "skip_channels": [` + numbers + "]",
      settings.replace("0.002", `0.002, "mode": "fluorescence"`),
    ),
  )
}

fn finish_channels(minute: Int, elements: [Element], damage: F64 = 0.0) {
  text = Recipe { seed: minute, damage }.channel_file(elements, "iron", "A", minute)
  write_file("visit/scans/iron-{minute}.xdi", text)
}

const good = Element {}
const silent = Element { gain: 0.0, background: 0.0 }

test "scans with too few channels make a hold, until the dead ones are skipped" with scenarios {
  with_visit(() => {
    skip_channels("")
    for minute in 0..3 { finish_channels(minute, [good, silent, silent, silent]) }
    output = output_of(update)
    expect output.contains("  iron-2.xdi: too few of its channels are usable: 1 of 4\n")
    expect output.contains(iron_on_hold)

    skip_channels("2, 3")
    expect output_of(update).starts_with("Took in 3 new scans.\n\niron: 3 scans averaged")
    expect not output_of(update).contains("Rejected")
  })
}

test "the report counts the averaged scans that lost a channel, and `channels` lists them all"
    with scenarios {
  with_visit(() => {
    skip_channels("4, 30")
    expect output_of("visit channels iron") == ""

    // The last two scans are damaged, so their dead channels aren't counted.
    for minute, dead in [(10, 4), (10, 2), (3, 2), (4, 4)] {
      elements =
        List.filled_by(10, at => if at + 1 == dead.0 or at + 1 == dead.1 { silent } else { good })
      finish_channels(8 + minute, elements, damage: 0.018 * F64(minute))
    }

    finish_scan("rust", "A", 0, Recipe { seed: 0 })
    expect output_of(update).contains("""
      of the edge step.
        Channel 2 is left out of 1 averaged scan.
        Channel 10 is left out of 2 averaged scans.

      rust:
      """)

    // What was measured stays as it is.
    skip_channels("1")
    _ = output_of(update)
    expect output_of("visit channels iron") == """
      iron-8.xdi: summed 1 2 3 5 6 7 8 9; skipped 4; dead 10
      iron-9.xdi: summed 1 3 5 6 7 8 9; skipped 4; dead 2 10
      iron-10.xdi: summed 1 5 6 7 8 9 10; skipped 4; dead 2 3
      iron-11.xdi: summed 1 2 3 5 6 7 8 9 10; skipped 4

      """
    expect output_of("visit channels rust") == "rust-0.xdi: no channels\n"
    expect run_command("visit channels gold") == failure("beamtime.json has no sample named gold")
  })
}

test "a peak that grows in one of seven channels isn't beam damage, and isn't averaged"
    with scenarios {
  with_visit(() => {
    skip_channels("")
    for minute in 0..8 {
      peaked = Element { peak: 0.08 * F64(minute), peak_at: 25.0, peak_width: 6.0 }
      finish_channels(minute, [good, good, peaked, good, good, good, good])
    }

    output = output_of(update)
    expect output.contains("iron: 8 scans averaged")
    expect output.contains(" eV\n  Channel 3 is left out of 7 averaged scans.\n\n")
    expect_true_curve()
  })
}

test "a scan with channels is rejected for its first fault" with scenarios {
  with_visit(() => {
    skip_channels("")
    dead = [good, silent, silent]
    sound = Recipe { seed: 0 }.channel_file([good, good], "iron", "A", 0)
    files = [
      sound,
      Recipe { seed: 1 }.file("iron", "A", 1),
      Recipe { seed: 2 }.channel_file([good, good], "iron", "A", 2).replace("roi2", "roi01"),
      Recipe { seed: 3 }.channel_file([good], "iron", "A", 3).replace(".5: roi1", ".6: roi1"),
      missed(4).channel_file([good, good, good, silent], "iron", "A", 4),
      Recipe { seed: 5, drift: 15.0 }.channel_file(dead, "iron", "A", 5),
      Recipe { seed: 6 }.channel_file(dead, "iron", "A", 6)
        .replace(" 1000000 ", " 0 ")
        .replace(" 999950 ", " 0 ")
        .replace(" 999900 ", " 0 ")
        .replace(" 999850 ", " 0 "),
      Recipe { seed: 7, points: 100 }.channel_file(dead, "iron", "A", 7),

      // Transmission ignores channels.
      Recipe { seed: 8 }.channel_file(dead, "rust", "A", 8).replace("roi2", "roi01"),
      Recipe { seed: 9 }.channel_file(dead, "rust", "A", 9).replace(" 0.00\n", " x\n"),
      Recipe { seed: 10 }.file("rust", "A", 10),
    ]

    for at, text in files { write_file("visit/scans/{at}", text) }
    expect output_of(update).contains("""
      Rejected:
        1: its header names no roi# column
        2: its header names channel 1 twice
        3: line 10 isn't a full row of numbers
        4: its signal shows no absorption edge
        5: its reference doesn't match the first scan's reference within 10 eV
        6: its reference drops out for several points in a row
        7: its reference has too few points below, near or above the edge

      Plan
      """)
    expect output_of(update).contains("rust: 3 scans averaged")
  })
}

test "every file is listed with what became of it, unless it's hidden" with scenarios {
  with_visit(() => {
    for at in 0..3 {
      write_file(
        "visit/scans/day/{at}",
        Recipe { seed: at, damage: 0.1 * F64(at) }.file("iron", "A", at),
      )
    }

    finish_scan("rust", "B", 3, missed(3))
    write_file("visit/scans/binary", [0xff, '\n'])
    for at, name in ["locked", "day/.swap", ".trash/old"] {
      write_file("visit/scans/{name}", Recipe { seed: 4 + at }.file("rust", "C", 4 + at))
    }

    file_details.chmod("visit/scans/locked", 0)
    expect output_of(update).starts_with("Took in 3 new scans.")

    // The measurements are left out.
    listed = output_of("visit scans").lines()[1..].map(line => {
      cells = line.words().list()
      (cells[..3] + cells[6..]).join(" ")
    })

    expect listed == [
      "day/0 iron A averaged",
      "day/1 iron A rejected: the beam had damaged its spot",
      "day/2 iron A rejected: the beam had damaged its spot",
      "binary - - rejected: it isn't UTF-8 text",
      "locked - - rejected: it can't be read",
      "rust-3.xdi rust B rejected: its signal shows no absorption edge",
    ]

    file_details.chmod("visit/scans/locked", 0o644)
    expect output_of(update).starts_with("Took in 1 new scan.")
  })
}

test "a Latin-1 degree sign in a header doesn't cost the scan" with scenarios {
  with_visit(() => {
    text = Recipe { seed: 0 }.file("iron", "A", 0)
    write_file("visit/scans/warm.xdi", concat(["# Sample.temperature: 20 ", [0xb0], "C\n", text]))
    expect output_of(update).starts_with("Took in 1 new scan.\n\niron: 1 scan averaged")
  })
}

test "a folder that can't be read is listed, and doesn't hold up the rest" with scenarios {
  with_visit(() => {
    finish_scan("iron", "A", 0, Recipe { seed: 0 })
    write_file("visit/scans/lost+found/scan", Recipe { seed: 1 }.file("iron", "A", 1))
    file_details.chmod("visit/scans/lost+found", 0)

    output = output_of(update)
    expect output.starts_with("Took in 1 new scan.")
    expect output.contains("Rejected:\n  lost+found: it's a folder that can't be read\n\n")

    file_details.chmod("visit/scans/lost+found", 0o755)
    expect output_of(update).starts_with("Took in 1 new scan.")
    expect not output_of(update).contains("Rejected")

    // With no scans to be seen at all, the advice would be wrong.
    file_details.chmod("visit/scans", 0)
    expect run_command(update).exit_code == 1
  })
}

test "mistakes are explained" with scenarios {
  with_visit(() => {
    expect run_command("visit curve gold") == failure("beamtime.json has no sample named gold")
    expect run_command("visit curve iron") == failure("no scans of iron have been averaged yet")
    expect run_command("elsewhere scans")
      == failure("\"elsewhere/beamtime.json\": no such file or folder")
    expect run_command("{update} --mounted gold")
      == failure("beamtime.json has no sample named gold")
    for command in ["visit", "visit update", "visit update -m -1", "visit update -m 2881"] {
      expect run_command(command).exit_code == 2
    }

    write_file("visit/beamtime.json", settings.replace("0.002", "0"))
    expect run_command(update).stderr.contains("samples[0].target_noise")
  })
}

const start_over = "To start over from the files in scans/, remove saved/"
const damaged_logbook = "saved/logbook is damaged, or from a newer version. {start_over}"

test "a damaged logbook is reported, and isn't overwritten" with scenarios {
  with_visit(() => {
    _ = output_of(update)
    write_file("visit/saved/logbook", "junk")
    expect run_command(update) == failure(damaged_logbook)
    expect read_file("visit/saved/logbook") == "junk"
  })
}

fn one_saved_and_one_new() {
  finish_scan("iron", "A", 0, Recipe { seed: 0 })
  _ = output_of(update)
  finish_scan("iron", "A", 1, Recipe { seed: 1 })
}

fn saved_bytes() -> List<u8> {
  read_file_bytes("visit/saved/logbook") else panic("it was saved")
}

test "a logbook with one wrong letter is reported" with scenarios {
  is_from_before_digests = each(false, true)
  with_visit(() => {
    one_saved_and_one_new()
    var saved = saved_bytes()
    if is_from_before_digests { saved.truncate(saved.size - 32) }
    at = saved.find_bytes("iron") else panic("it names its sample")
    saved[at + 1] = 'u'
    write_file("visit/saved/logbook", saved)
    expect run_command("visit scans") == failure(damaged_logbook)
  })
}

type Thousandths = Int where 0 <= it <= 1000
type BitFlips = u8 where it > 0

test "wherever a logbook is damaged, it's reported and isn't overwritten" (
  place: Thousandths,
  flips: BitFlips,
) with scenarios {
  with_visit(() => {
    one_saved_and_one_new()
    var saved = saved_bytes()
    saved[(saved.size - 1) * place / 1000] ^= flips
    write_file("visit/saved/logbook", saved)
    for command in [update[..], "visit scans", "visit curve iron"] {
      expect run_command(command) == failure(damaged_logbook)
    }

    expect saved_bytes() == saved
  })
}

test "a logbook from before there were digests still opens" with scenarios {
  with_visit(() => {
    one_saved_and_one_new()
    saved = saved_bytes()
    write_file("visit/saved/logbook", saved[..saved.size - 32])
    expect output_of(update).starts_with("Took in 1 new scan.\n\niron: 2 scans averaged")
  })
}

test "a changed edge is reported, and nothing is saved" with scenarios {
  with_visit(() => {
    one_saved_and_one_new()
    saved = read_file_bytes("visit/saved/logbook")
    write_file("visit/beamtime.json", settings.replace("7112", "7110"))
    expect run_command(update)
      == failure("iron's edge_ev or mode has changed since its first scan. {start_over}")
    expect read_file_bytes("visit/saved/logbook") == saved
  })
}

test "two commands at once act as if one ran after the other" with scenarios {
  second = each(update[..], "visit scans")
  with_visit(() => {
    one_saved_and_one_new()
    check_concurrent(update, second, reads: ["visit scans"])
  })
}

test "whatever fails, the saved averages are the old ones or the new" with scenarios {
  with_visit(() => {
    one_saved_and_one_new()
    check_all_or_nothing(update, reads: ["visit scans", "visit curve iron"])
  })
}
