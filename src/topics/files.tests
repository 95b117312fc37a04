// Finding the files in scans/, and reading their headers and columns.
import file_details
import server/scenarios { run_command, write_file }
import ../main {
  expect_true_curve, finish_scan, output_of, settings, settings_with, update, with_visit,
}
import ../synthetic { Recipe, missed }

test "every file is listed with what became of it, unless it's hidden" with scenarios {
  with_visit(() => {
    for at in 0..3 {
      write_file(
        "visit/scans/day/{at}",
        Recipe { seed: at, damage: 0.1 * F64(at) }.file("iron", "A", at),
      )
    }

    finish_scan("rust", "B", 3, missed(3))
    write_file("visit/scans/binary", [0xff, '\n'])
    for at, name in ["locked", "day/.swap", ".trash/old"] {
      write_file("visit/scans/{name}", Recipe { seed: 4 + at }.file("rust", "C", 4 + at))
    }

    file_details.chmod("visit/scans/locked", 0)
    expect output_of(update).starts_with("Took in 3 new scans.")

    // The measurements are left out.
    listed = output_of("visit scans").lines()[1..].map(line => {
      cells = line.words().list()
      (cells[..3] + cells[6..]).join(" ")
    })

    expect listed == [
      "day/0 iron A averaged",
      "day/1 iron A rejected: the beam had damaged its spot",
      "day/2 iron A rejected: the beam had damaged its spot",
      "binary - - rejected: it isn't UTF-8 text",
      "locked - - rejected: it can't be read",
      "rust-3.xdi rust B rejected: its signal shows no absorption edge",
    ]

    file_details.chmod("visit/scans/locked", 0o644)
    expect output_of(update).starts_with("Took in 1 new scan.")
  })
}

test "a folder that can't be read is listed, and doesn't hold up the rest" with scenarios {
  with_visit(() => {
    finish_scan("iron", "A", 0, Recipe { seed: 0 })
    write_file("visit/scans/lost+found/scan", Recipe { seed: 1 }.file("iron", "A", 1))
    file_details.chmod("visit/scans/lost+found", 0)

    output = output_of(update)
    expect output.starts_with("Took in 1 new scan.")
    expect output.contains("Rejected:\n  lost+found: it's a folder that can't be read\n\n")

    file_details.chmod("visit/scans/lost+found", 0o755)
    expect output_of(update).starts_with("Took in 1 new scan.")
    expect not output_of(update).contains("Rejected")

    // With no scans to be seen at all, the advice would be wrong.
    file_details.chmod("visit/scans", 0)
    expect run_command(update).exit_code == 1
  })
}

test "a Latin-1 degree sign in a header doesn't cost the scan" with scenarios {
  with_visit(() => {
    text = Recipe { seed: 0 }.file("iron", "A", 0)
    write_file("visit/scans/warm.xdi", concat(["# Sample.temperature: 20 ", [0xb0], "C\n", text]))
    expect output_of(update).starts_with("Took in 1 new scan.\n\niron: 1 scan averaged")
  })
}

test "a fluorescence scan is measured from its own column" with scenarios {
  with_visit(() => {
    write_file("visit/beamtime.json", settings.replace("0.002", `0.002, "mode": "fluorescence"`))
    finish_scan("iron", "A", 0, Recipe { seed: 0 })

    // This one's transmission has a taller peak than its fluorescence, so the two can't be mixed
    // up.
    lines = Recipe { seed: 1, damage: -0.3 }.file("iron", "A", 1).lines().map(line => "{line}")
    var text = lines[..8].join("\n") + "\n# Column.5: ifluor\n"
    for at, row in (Recipe { seed: 1 }).rows() {
      text.add("{lines[8 + at]} {row.fluorescence else panic("it's made up")}\n")
    }

    write_file("visit/scans/glow.xdi", text)

    expect output_of(update)
      .contains("Rejected:\n  iron-0.xdi: its header names no ifluor column\n\n")
    expect_true_curve()
  })
}

test "a missing column is named as beamtime.json spells it" with scenarios {
  with_visit(() => {
    write_file(
      "visit/beamtime.json",
      settings_with(
        `"columns": {"irefer": "Iref", "ifluor": "Diode"}`,
        settings.replace("0.01", `0.01, "mode": "fluorescence"`),
      ),
    )
    for minute, sample in ["iron", "rust"] {
      text = Recipe { seed: minute }.file(sample, "A", minute)
      write_file("visit/scans/{sample}.xdi", text.replace("irefer", "iREF"))
    }

    finish_scan("iron", "A", 2, Recipe { seed: 2 })
    output = output_of(update)
    expect output.starts_with("Took in 1 new scan.\n\niron: 1 scan averaged")
    expect output.contains(
      "Rejected:\n  iron-2.xdi: its header names no Iref column\n"
        + "  rust.xdi: its header names no Diode column\n\n"
    )
  })
}
