// These helpers run the real main on a simulated machine. Most tests that use them are in topics/.
import server/scenarios { CommandResult, run_command, write_file }
import ./synthetic { Recipe }

pub const settings = `
  {"sample_change_seconds": 600, "spot_move_seconds": 60, "samples": [
    {"name": "iron", "edge_ev": 7112, "scan_seconds": 300, "target_noise": 0.002},
    {"name": "rust", "edge_ev": 7112, "scan_seconds": 120, "target_noise": 0.01}]}
  `

pub const only_iron = `
  {"sample_change_seconds": 600, "spot_move_seconds": 60, "samples": [
    {"name": "iron", "edge_ev": 7112, "scan_seconds": 300, "target_noise": 0.002}]}
  `

pub const update = "visit update --minutes-left 60"

pub const iron_on_hold =
  "  iron is on hold, as its last 3 scans were rejected. One good scan lifts the hold."

// The settings, with more members in front.
pub fn settings_with(members: Str, base: Str = settings) -> Text {
  base.replace(`"samples"`, members + `, "samples"`)
}

pub fn with_visit(scene: fn()) {
  files = [("visit/beamtime.json", settings), ("visit/scans/.hidden", "")]
  scenarios.run(main, autostart: false, files: files.map(x => (x.0, x.1.bytes)), scene)
}

pub fn finish_scan(sample: Str, spot: Str, minute: Int, recipe: Recipe) {
  write_file("visit/scans/{sample}-{minute}.xdi", recipe.file(sample, spot, minute))
}

pub fn output_of(command: Str) -> Text {
  result = run_command(command)
  expect (result.exit_code, result.stderr) == (0, "")
  result.stdout
}

pub fn plan_of(command: Str) -> Text { "Plan" + (output_of(command).cut_text("\nPlan").1 else "") }

pub fn failure(message: Str) -> CommandResult {
  CommandResult { exit_code: 1, stderr: "enough: {message}\n" }
}

// Iron's printed curve has every point, each within its error of the one that scans are made from.
pub fn expect_true_curve() {
  rows = output_of("visit curve iron")
    .lines()[2..]
    .map(line => line.words().filter_map(word => word.to_float()))
  expect rows.size == 300
  for row in rows {
    expect (row[1] - synthetic.absorption(row[0] - 7112.0)).abs() < 0.009 + 4.0 * row[2]
  }
}

test "each run takes in what's new" with scenarios {
  with_visit(() => {
    expect output_of(update).contains("iron: no scans averaged yet (target 0.002)\n")

    for minute in 0..2 { finish_scan("iron", "A", minute, Recipe { seed: minute }) }
    write_file("visit/scans/iron-2.xdi", Recipe { seed: 2 }.file("iron", "A", 2).trim_end())
    first = output_of(update)
    expect first.starts_with("Took in 2 new scans.\n\niron: 2 scans averaged, noise 0.003")
    expect first.lines()[14].words().list() == ["6982", "7460", "eV"]  // the foot of the plot
    expect first.contains("Rejected:\n  iron-2.xdi: it's unfinished, with 299 of 300 points\n")

    finish_scan("iron", "A", 2, Recipe { seed: 2, drift: 0.5 })
    expect output_of(update).starts_with("Took in 1 new scan.\n\niron: 3 scans averaged")
    expect output_of(update).starts_with("Took in 0 new scans.\n\niron: 3 scans averaged")

    listed = output_of("visit scans").lines().map(line => line.words().list().join(" "))
    expect listed.size == 4
    expect listed[3].starts_with("iron-2.xdi iron A 0.5") and listed[3].ends_with(" 0 averaged")
  })
}

test "mistakes are explained" with scenarios {
  with_visit(() => {
    expect run_command("visit curve gold") == failure("beamtime.json has no sample named gold")
    expect run_command("visit curve iron") == failure("no scans of iron have been averaged yet")
    expect run_command("elsewhere scans")
      == failure("\"elsewhere/beamtime.json\": no such file or folder")
    expect run_command("{update} --mounted gold")
      == failure("beamtime.json has no sample named gold")
    for command in ["visit", "visit update", "visit update -m -1", "visit update -m 2881"] {
      expect run_command(command).exit_code == 2
    }

    write_file("visit/beamtime.json", settings.replace("0.002", "0"))
    expect run_command(update).stderr.contains("samples[0].target_noise")
  })
}
