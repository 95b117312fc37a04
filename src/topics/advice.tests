// The plan and the next step, as they're printed.
import server/scenarios { write_file }
import ../main {
  finish_scan, iron_on_hold, only_iron, output_of, plan_of, settings, update, with_visit,
}
import ../synthetic { Recipe, missed }

test "the advice follows a visit from the first trial to the last target" with scenarios {
  with_visit(() => {
    expect plan_of(update) == """
      Plan for 41 of the 60 minutes left:
          16 min  mount rust: 3 scans, as a trial
          25 min  mount iron: 3 scans, as a trial

      Next: change samples, to rust.

      """
    expect plan_of("{update} --mounted iron")
      .ends_with("Next: continue scanning iron at this spot.\n")

    for at in 0..4 {
      finish_scan("iron", "A", at, Recipe { seed: at, damage: 0.018 * F64(at) })
    }

    damaged = output_of(update)
    expect damaged.contains("iron: 2 scans averaged")
    expect damaged.contains(
      "Beam damage at spot A, detected in iron-3.xdi: the curve near 7120 eV fell"
    )
    expect damaged.contains("  iron-2.xdi: the beam had damaged its spot\n")
    expect damaged.contains("a spot at ")
    expect damaged.ends_with("Next: move to a fresh spot on iron.\n")
    expect plan_of("visit update -m 5")
      .ends_with("no useful scan fits the time and spots that are left.\n")

    // A fresh spot is left as soon as it has had what the first one could stand.
    finish_scan("iron", "B", 4, Recipe { seed: 4 })
    expect plan_of(update).ends_with("Next: continue scanning iron at spot B.\n")
    write_file("visit/scans/running", Recipe { seed: 5 }.file("iron", "B", 5).trim_end())
    expect plan_of(update).ends_with("Next: move to a fresh spot on iron.\n")

    finish_scan("iron", "C", 6, Recipe { seed: 6, noise: 0.001 })
    expect plan_of(update) == """
      Plan for 16 of the 60 minutes left:
          16 min  mount rust: 3 scans, as a trial

      Next: change samples, to rust.

      """

    for at in 7..10 { finish_scan("rust", "A", at, Recipe { seed: at }) }
    expect plan_of(update)
      == "Plan for 0 of the 60 minutes left:\n\nNext: stop, as every target is met.\n"
  })
}

test "a scan dated next year doesn't make a damaged spot sound like the one to scan"
    with scenarios {
  with_visit(() => {
    finish_scan("iron", "west 2", 365 * 24 * 60, Recipe { seed: 9 })
    for at in 0..4 {
      finish_scan("iron", "B", at, Recipe { seed: at, damage: 0.018 * F64(at) })
    }

    output = output_of(update)
    expect output.contains("Beam damage at spot B")
    expect output.ends_with("Next: continue scanning iron at spot west 2.\n")
  })
}

test "a damaged sample is only planned for while it has fresh spots" with scenarios {
  with_visit(() => {
    for at in 0..3 {
      finish_scan("iron", "A", at, Recipe { seed: at, damage: 0.1 * F64(at) })
    }

    for at in 3..6 { finish_scan("rust", "A", at, Recipe { seed: at }) }

    write_file("visit/beamtime.json", settings.replace("0.002", `0.002, "spots": 3`))
    planned = plan_of(update)
    expect planned.contains("22 min  mount iron: 2 scans (up to 1 a spot at 2 fresh spots)")
    expect planned.ends_with(
      "for lack of fresh spots.\n\nNext: change samples, to a fresh spot on iron.\n"
    )

    write_file("visit/beamtime.json", settings.replace("0.002", `0.002, "spots": 1`))
    expect plan_of(update).starts_with("Plan for 0 of")
  })
}

test "good scans that arrive after their spot's damage count toward what a spot can stand"
    with scenarios {
  with_visit(() => {
    write_file("visit/beamtime.json", only_iron.replace("0.002", `0.001, "spots": 4`))
    for at in [0, 5, 6, 7] {
      finish_scan("iron", "A", at, Recipe { seed: at, damage: 0.1 * F64(max(at - 4, 0)) })
    }

    expect plan_of(update).contains("(up to 1 a spot at 3 fresh spots)")
    for at in 1..5 { finish_scan("iron", "A", at, Recipe { seed: at }) }
    expect plan_of(update).contains("(up to 5 a spot at 3 fresh spots)")
  })
}

test "a name that isn't listed is checked first, until a later scan finishes" with scenarios {
  with_visit(() => {
    for minute in 0..3 { finish_scan("iron", "A", minute, missed(minute)) }
    finish_scan("Iron", "B", 3, Recipe { seed: 3 })
    write_file("visit/scans/running.xdi", Recipe { seed: 4 }.file("Iron", "B", 4).trim_end())
    expect plan_of("{update} --mounted iron") == """
      Plan for 16 of the 60 minutes left:
          16 min  mount rust: 3 scans, as a trial
      {iron_on_hold}

      Next: check the name Iron, or else check iron, or else change samples, to rust.

      """

    finish_scan("rust", "west 2", 5, Recipe { seed: 5 })
    expect plan_of(update).ends_with("\nNext: continue scanning rust at spot west 2.\n")
  })
}

test "a target is unconfirmed until three scans are averaged" with scenarios {
  with_visit(() => {
    write_file("visit/beamtime.json", only_iron.replace("0.002", "0.01"))
    finish_scan("iron", "A", 0, Recipe { seed: 0, jump: 0.3 })
    expect output_of(update).lines()[2].ends_with("(target 0.01, unconfirmed)")
    expect output_of("visit curve iron").lines()[0].ends_with("(target 0.01, unconfirmed)")
    expect plan_of(update).contains("    10 min  stay on iron: 2 scans, for noise near ")

    // The third scan shows up the first, so it takes a fourth.
    for minute in 1..3 { finish_scan("iron", "B", minute, Recipe { seed: minute }) }
    expect plan_of("visit update -m 4") == """
      Plan for 0 of the 4 minutes left:
        iron is left 1 scan short, for lack of time.

      Next: stop, as no useful scan fits the time and spots that are left.

      """

    expect output_of(update).lines()[2].starts_with("iron: 2 scans averaged")
    expect output_of(update).lines()[2].ends_with("(target 0.01, unconfirmed)")
    for minute in 3..6 { finish_scan("iron", "C", minute, missed(minute)) }
    expect plan_of(update)
      .contains("{iron_on_hold}\n\nNext: check iron, or else stop, as no useful")

    finish_scan("iron", "C", 6, Recipe { seed: 6 })
    expect output_of(update).lines()[2].ends_with("(target 0.01, met)")
    expect plan_of(update).ends_with("Next: stop, as every target is met.\n")
  })
}

test "a sample that one more scan would bring to its target still wants three" with scenarios {
  with_visit(() => {
    finish_scan("iron", "A", 0, Recipe { seed: 0, noise: 0.0025 })
    expect output_of(update).lines()[2].ends_with("(target 0.002)")
    expect plan_of(update).contains("    10 min  stay on iron: 2 scans, for noise near ")
  })
}
