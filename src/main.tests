// These tests run the real main on a simulated machine.
import server/scenarios {
  CommandResult, check_all_or_nothing, check_concurrent, read_file, run_command, write_file,
}
import ./synthetic { Recipe }

const settings = `
  {"sample_change_seconds": 600, "spot_move_seconds": 60, "samples": [
    {"name": "iron", "edge_ev": 7112, "scan_seconds": 300, "target_noise": 0.002},
    {"name": "rust", "edge_ev": 7112, "scan_seconds": 120, "target_noise": 0.01}]}
  `

const update = "visit update"

fn with_visit(scene: fn()) {
  files = [("visit/beamtime.json", settings), ("visit/scans/.hidden", "")]
  scenarios.run(main, autostart: false, files: files.map(x => (x.0, x.1.bytes)), scene)
}

fn finish_scan(sample: Str, spot: Str, minute: Int, recipe: Recipe) {
  write_file("visit/scans/{sample}-{minute}.xdi", recipe.file(sample, spot, minute))
}

fn output_of(command: Str) -> Text {
  result = run_command(command)
  expect (result.exit_code, result.stderr) == (0, "")
  result.stdout
}

fn failure(message: Str) -> CommandResult {
  CommandResult { exit_code: 1, stderr: "enough: {message}\n" }
}

test "each run takes in what's new" with scenarios {
  with_visit(() => {
    expect output_of(update).contains("iron: no scans averaged yet (target 0.002)\n")

    for minute in 0..2 { finish_scan("iron", "A", minute, Recipe { seed: minute }) }
    write_file("visit/scans/iron-2.xdi", Recipe { seed: 2 }.file("iron", "A", 2).trim_end())
    first = output_of(update)
    expect first.starts_with("Took in 2 new scans.\n\niron: 2 scans averaged, noise 0.003")
    expect first.contains("Rejected:\n  iron-2.xdi: it's unfinished, with 299 of 300 points\n")

    finish_scan("iron", "A", 2, Recipe { seed: 2, drift: 0.5 })
    expect output_of(update).starts_with("Took in 1 new scan.\n\niron: 3 scans averaged")
    expect output_of(update).starts_with("Took in 0 new scans.\n\niron: 3 scans averaged")

    listed = output_of("visit scans").lines().map(line => line.words().list().join(" "))
    expect listed.size == 4
    expect listed[3].starts_with("iron-2.xdi iron A 0.5") and listed[3].ends_with(" 0 averaged")
  })
}

test "the printed curve is the sample's true one, however the scans drifted" with scenarios {
  with_visit(() => {
    for minute in 0..9 {
      finish_scan("iron", "A", minute, Recipe { seed: minute, drift: 0.3 * F64(minute) })
    }

    _ = output_of(update)
    rows = output_of("visit curve iron")
      .lines()[2..]
      .map(line => line.words().filter_map(word => word.to_float()))
    expect rows.size == 300
    for row in rows {
      expect (row[1] - synthetic.absorption(row[0] - 7112.0)).abs() < 0.009 + 4.0 * row[2]
    }
  })
}

test "mistakes are explained" with scenarios {
  with_visit(() => {
    expect run_command("visit curve gold") == failure("beamtime.json has no sample named gold")
    expect run_command("visit curve iron") == failure("no scans of iron have been averaged yet")
    expect run_command("elsewhere scans")
      == failure("\"elsewhere/beamtime.json\": no such file or folder")
    expect run_command("visit").exit_code == 2

    write_file("visit/beamtime.json", settings.replace("0.002", "0"))
    expect run_command(update).stderr.contains("samples[0].target_noise")
  })
}

test "a damaged logbook is reported, and isn't overwritten" with scenarios {
  with_visit(() => {
    _ = output_of(update)
    write_file("visit/saved/logbook", "junk")
    expect run_command(update).stderr.starts_with("enough: saved/logbook is damaged")
    expect read_file("visit/saved/logbook") == "junk"
  })
}

fn one_saved_and_one_new() {
  finish_scan("iron", "A", 0, Recipe { seed: 0 })
  _ = output_of(update)
  finish_scan("iron", "A", 1, Recipe { seed: 1 })
}

test "two commands at once act as if one ran after the other" with scenarios {
  second = each(update[..], "visit scans")
  with_visit(() => {
    one_saved_and_one_new()
    check_concurrent(update, second, reads: ["visit scans"])
  })
}

test "whatever fails, the saved averages are the old ones or the new" with scenarios {
  with_visit(() => {
    one_saved_and_one_new()
    check_all_or_nothing(update, reads: ["visit scans", "visit curve iron"])
  })
}
