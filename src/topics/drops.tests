// The scans that drop_scans names.
import bytes
import io
import server/scenarios { write_file }
import ../average
import ../main {
  finish_scan, iron_on_hold, only_iron, output_of, plan_of, settings, settings_with, update,
  with_visit,
}
import ../series { Series, outcomes, reviewed, scans_of }
import ../synthetic { Recipe, measure_all, missed }

test "a scan that was outvoted comes back when the others are dropped, until they're put back" {
  var series =
    reviewed([Recipe { seed: 0 }, Recipe { seed: 1, jump: 0.2 }, Recipe { seed: 2, jump: 0.2 }])
  before = bytes.encode(series)
  expect outcomes(series) == "oaa"

  series.review(0.02, ["1.xdi", "2.xdi"])
  expect outcomes(series) == "axx"
  expect series.average == average.combine(series.energies, [series.scans[0].curve])

  series.review(0.02)
  expect bytes.encode(series) == before
}

test "dropping the scans that showed damage doesn't undo it" {
  var series = reviewed(List.filled_by(5, at => Recipe {
    seed: at,
    damage: if at < 4 { 0.018 * F64(at) } else { 0.0 },
  }))

  damage = series.damage
  series.review(0.02, ["2.xdi", "3.xdi"])
  expect outcomes(series) == "aaxxd"
  expect series.damage == damage
}

type Flaw = sound | jumpy | changed | ruined
data Taken { flaw: Flaw, is_moved: Bool, is_dropped: Bool }
type Takings = List<Taken> where it.size <= 8

test "the other scans are judged as if the dropped ones had never been taken" (takings: Takings) {
  (energies, curves) = measure_all(
    [Recipe { seed: 99 }] + List.filled_by(takings.size, at => {
      Recipe {
        seed: at,
        damage: if takings[at].flaw is :changed | :ruined { 0.03 * F64(at) } else { 0.0 },
        jump: if takings[at].flaw is :jumpy | :ruined { 0.3 } else { 0.0 },
      }
    })
  )

  var series = Series(energies), without = Series(energies), names = List<Text>()
  for at, taken in takings {
    scan = scans_of(if taken.is_moved { "B" } else { "A" }, at, [curves[at + 1]])[0]
    series.add(scan)
    if taken.is_dropped { names.push(scan.file) } else { without.add(scan) }
  }

  without.review(0.02)
  for _ in 0..2 {
    series.review(0.02, names)
    expect outcomes(series).chars.list().map(letter => letter == 'x')
      == takings.map(taken => taken.is_dropped)
    expect outcomes(series).replace("x", "") == outcomes(without)
    expect (series.average, series.damage) == (without.average, without.damage)
    expect series.outvoted_first_scans() == without.outvoted_first_scans()
  }
}

// Two good scans, two that show damage, and a night of ruined ones.
fn ruined_spot() -> Series {
  reviewed(List.filled_by(10, at => {
    if at < 4 {
      Recipe { seed: at, damage: 0.018 * F64(at) }
    } else {
      Recipe { seed: at, damage: 0.06, jump: 0.3 }
    }
  }))
}

test "whichever scans showed the damage are dropped, the ruined ones can't outvote the good" {
  is_dropped = List.filled_by(10, at => at < 5 and each(false, true))
  var series = ruined_spot()
  names = List.filled_by(10, at => at).filter(at => is_dropped[at]).map(at => "{at}.xdi")
  expected = List.filled_by(10, at => if is_dropped[at] { "x" } else if at < 2 { "a" } else { "d" })
  for _ in 0..2 {
    series.review(0.02, names)
    expect outcomes(series) == expected.join("")
  }
}

test "a faulty scan from before the damage stays out when the one that showed it is dropped" {
  var series = reviewed(
    [Recipe { seed: 9, jump: 0.3 }]
      + List.filled_by(4, at => { Recipe { seed: at, damage: 0.018 * F64(at) } })
  )

  expect outcomes(series) == "oaadd"
  series.review(0.02, ["1.xdi", "4.xdi"])
  expect outcomes(series) == "oxadx"
}

fn drop_scans(names: [Str], base: Str = settings) {
  listed = names.map(name => "\"{name}\"").join(", ")
  write_file("visit/beamtime.json", settings_with("\"drop_scans\": [{listed}]", base))
}

test "a scan is dropped at the next update, and comes back though its file has gone"
    with scenarios {
  with_visit(() => {
    for at in 0..3 { finish_scan("iron", "A", at, Recipe { seed: at }) }
    _ = output_of(update)
    (listed, curve) = (output_of("visit scans"), output_of("visit curve iron"))

    drop_scans(["iron-0.xdi"])
    expect output_of("visit scans") == listed
    output = output_of(update)
    expect output.starts_with("Took in 0 new scans.\n\niron: 2 scans averaged")
    expect output.contains("Rejected:\n  iron-0.xdi: it's in drop_scans\n\n")
    expect output_of("visit scans").lines()[1]
      == listed.lines()[1].replace("averaged", "rejected: it's in drop_scans")

    io.remove("visit/scans/iron-0.xdi")
    expect output_of(update) == output
    drop_scans([])
    _ = output_of(update)
    expect (output_of("visit scans"), output_of("visit curve iron")) == (listed, curve)
  })
}

test "every scan from a listed name is dropped, and a copy is only a repeat" with scenarios {
  with_visit(() => {
    drop_scans(["latest"])
    for at, sample in ["iron", "rust", "iron"] {
      write_file("visit/scans/latest", Recipe { seed: at }.file(sample, "A", at))
      expect output_of(update).starts_with("Took in 1 new scan.\n\niron: no scans averaged yet")
    }

    write_file("visit/scans/latest", missed(3).file("iron", "A", 3))
    finish_scan("iron", "A", 0, Recipe { seed: 0 })
    expect output_of(update).contains("""
      Rejected:
        latest: it's in drop_scans
        latest: it's in drop_scans
        latest: it's in drop_scans
        iron-0.xdi: its readings were already taken from latest
        latest: its signal shows no absorption edge

      """)
  })
}

test "a sample that isn't listed keeps the drops that it had" with scenarios {
  with_visit(() => {
    for at in 0..2 { finish_scan("rust", "A", at, Recipe { seed: at }) }
    drop_scans(["rust-0.xdi"])
    _ = output_of(update)

    drop_scans(["rust-1.xdi"], only_iron)
    output = output_of(update)
    expect output.starts_with("Took in 0 new scans.\n\n")
    expect output.contains("Rejected:\n  rust-0.xdi: it's in drop_scans\n\n")

    drop_scans(["rust-1.xdi"])
    expect output_of(update).contains("Rejected:\n  rust-1.xdi: it's in drop_scans\n\n")
  })
}

test "a dropped scan still says what's in the beam, and uses up its spot" with scenarios {
  with_visit(() => {
    for at in 0..4 {
      finish_scan("iron", "A", at, Recipe { seed: at, damage: 0.018 * F64(at) })
    }

    finish_scan("rust", "A", 4, Recipe { seed: 4 })
    drop_scans(["iron-5.xdi", "iron-6.xdi"])

    finish_scan("iron", "B", 5, Recipe { seed: 5 })
    expect plan_of(update).ends_with("Next: continue scanning iron at spot B.\n")
    finish_scan("iron", "B", 6, Recipe { seed: 6 })
    expect plan_of(update).ends_with("Next: move to a fresh spot on iron.\n")
  })
}

test "a scan at a damaged spot no longer lifts a hold once it's dropped" with scenarios {
  with_visit(() => {
    for at in 0..3 {
      finish_scan("iron", "A", at, Recipe { seed: at, damage: 0.1 * F64(at) })
    }

    for at in 3..6 { finish_scan("iron", "A", at, missed(at)) }
    finish_scan("iron", "A", 6, Recipe { seed: 6 })
    expect not plan_of(update).contains("hold")

    drop_scans(["iron-6.xdi"])
    expect plan_of(update).contains(iron_on_hold)
  })
}

test "each name that no measured scan has gets one line, until there is one" with scenarios {
  with_visit(() => {
    finish_scan("iron", "A", 0, Recipe { seed: 0 })
    finish_scan("iron", "A", 1, missed(1))
    drop_scans(["iron-2.xdi", "iron-0.xdi", "iron-1.xdi", "iron-2.xdi", "IRON-0.xdi"])
    expect output_of(update).starts_with("""
      Took in 1 new scan.
      No measured scan is named iron-2.xdi, so it isn't dropped.
      No measured scan is named iron-1.xdi, so it isn't dropped.
      No measured scan is named IRON-0.xdi, so it isn't dropped.

      iron: no scans averaged yet
      """)

    for at in 1..3 { finish_scan("iron", "A", at, Recipe { seed: at }) }
    expect output_of(update).starts_with("""
      Took in 2 new scans.
      No measured scan is named IRON-0.xdi, so it isn't dropped.

      iron: no scans averaged yet
      """)
  })
}

test "a file with a control character is dropped by its printed name, or its own" with scenarios {
  with_visit(() => {
    write_file("visit/scans/a\tb", Recipe { seed: 0 }.file("iron", "A", 0))
    _ = output_of(update)
    printed = "{output_of("visit scans").lines()[1].cut(' ').0}"

    for name in [printed[..], `a\tb`] {
      drop_scans([name, `x\ny`])
      output = output_of(update)
      expect output.lines()[1..3]
        == ["No measured scan is named x\u{FFFD}y, so it isn't dropped.", ""]
      expect output.contains("Rejected:\n  {printed}: it's in drop_scans\n\n")
    }
  })
}
