// When a sample goes on hold, and what lifts it. advice.tests checks the rule against a model.
import server/scenarios { write_file }
import ../main { finish_scan, iron_on_hold, output_of, plan_of, update, with_visit }
import ../synthetic { Recipe, missed }

test "a sample is on hold from its third rejected scan until a good one" with scenarios {
  with_visit(() => {
    for minute in 0..2 { finish_scan("iron", "A", minute, missed(minute)) }
    write_file("visit/scans/copy.xdi", missed(0).file("iron", "A", 0))
    write_file("visit/scans/running.xdi", missed(2).file("iron", "A", 2).trim_end())
    expect output_of(update).contains("  iron-0.xdi: its signal shows no absorption edge\n")
    expect plan_of(update) == """
      Plan for 31 of the 60 minutes left:
          15 min  stay on iron: 3 scans, as a trial
          16 min  mount rust: 3 scans, as a trial

      Next: continue scanning iron at spot A.

      """

    finish_scan("iron", "B", 3, missed(3))
    expect plan_of(update) == """
      Plan for 16 of the 60 minutes left:
          16 min  mount rust: 3 scans, as a trial
      {iron_on_hold}

      Next: check iron, or else change samples, to rust.

      """
    expect plan_of("visit update -m 5 --mounted rust") == """
      Plan for 4 of the 5 minutes left:
           4 min  stay on rust: 2 scans, as a trial
      {iron_on_hold}
        rust is left 1 scan short, for lack of time.

      Next: continue scanning rust at this spot.

      """

    finish_scan("iron", "C", 4, Recipe { seed: 4 })
    expect not plan_of(update).contains("hold")
    expect plan_of(update).ends_with("Next: continue scanning iron at spot C.\n")
  })
}

test "rejected scans that are written to one file are all listed, and make a hold" with scenarios {
  with_visit(() => {
    for minute in 0..3 {
      write_file("visit/scans/latest.xdi", missed(minute).file("iron", "A", minute))
      expect output_of(update).count("its signal shows no absorption edge") == minute + 1
    }

    expect plan_of(update).contains(iron_on_hold)
    expect output_of(update).count("edge (an earlier version of the file)\n") == 2
  })
}

test "rejected scans with the same readings count separately if their start times differ"
    with scenarios {
  with_visit(() => {
    for minute in 0..3 { finish_scan("iron", "A", minute, missed(0)) }
    expect plan_of(update).contains(iron_on_hold)
  })
}

test "half a copy of a rejected scan doesn't lift a hold" with scenarios {
  with_visit(() => {
    for minute in 0..3 { finish_scan("iron", "A", minute, missed(minute)) }
    expect plan_of(update).contains(iron_on_hold)

    write_file("visit/scans/iron-2.xdi", missed(2).file("iron", "A", 2).first_bytes(1000))
    expect plan_of(update).contains(iron_on_hold)
  })
}

test "long scans after a short first look put a sample on hold, short of its target"
    with scenarios {
  with_visit(() => {
    for minute in 0..3 { finish_scan("rust", "A", minute, Recipe { seed: minute }) }
    finish_scan("iron", "A", 3, Recipe { seed: 3, points: 250 })
    for minute in 4..7 { finish_scan("iron", "A", minute, Recipe { seed: minute }) }

    expect output_of(update).contains("  iron-4.xdi: it covers other energies")
    plan = "Plan for 0 of the 60 minutes left:\n{iron_on_hold}\n\n"
    stop = "stop, as no useful scan fits the time and spots that are left.\n"
    expect plan_of(update) == "{plan}Next: check iron, or else {stop}"
    expect plan_of("{update} --mounted rust") == "{plan}Next: {stop}"
  })
}

test "scans that depart from the rest put a sample on hold, and others get its time"
    with scenarios {
  with_visit(() => {
    for minute in 0..5 { finish_scan("iron", "A", minute, Recipe { seed: minute }) }
    for minute in 5..8 {
      finish_scan("iron", "B", minute, Recipe { seed: minute, damage: 0.2 })
    }

    expect output_of(update).contains("  iron-7.xdi: it departs from the other scans")
    expect plan_of("visit update -m 16") == """
      Plan for 16 of the 16 minutes left:
          16 min  mount rust: 3 scans, as a trial
      {iron_on_hold}

      Next: check iron, or else change samples, to rust.

      """
  })
}

test "a sample that has met its target isn't put on hold" with scenarios {
  with_visit(() => {
    for minute in 0..3 {
      finish_scan("iron", "A", minute, Recipe { seed: minute, noise: 0.001 })
    }

    for minute in 3..6 { finish_scan("rust", "A", minute, Recipe { seed: minute }) }
    for minute in 6..9 { finish_scan("rust", "A", minute, missed(minute)) }

    expect plan_of(update)
      == "Plan for 0 of the 60 minutes left:\n\nNext: stop, as every target is met.\n"
  })
}

test "scans that are rejected for beam damage don't put a sample on hold" with scenarios {
  with_visit(() => {
    for at in 0..4 {
      finish_scan("iron", "A", at, Recipe { seed: at, damage: 0.1 * F64(at) })
    }

    expect output_of(update).count("the beam had damaged its spot") == 3
    expect not plan_of(update).contains("hold")
    expect plan_of(update).ends_with("Next: move to a fresh spot on iron.\n")
  })
}
