// The saved logbook, through damage, crashes and several runs at once.
import server/scenarios {
  check_all_or_nothing, check_concurrent, read_file, read_file_bytes, run_command, write_file,
}
import ../main { failure, finish_scan, output_of, settings, update, with_visit }
import ../synthetic { Recipe }

const start_over = "To start over from the files in scans/, remove saved/"
const damaged_logbook = "saved/logbook is damaged, or from a newer version. {start_over}"

test "a damaged logbook is reported, and isn't overwritten" with scenarios {
  with_visit(() => {
    _ = output_of(update)
    write_file("visit/saved/logbook", "junk")
    expect run_command(update) == failure(damaged_logbook)
    expect read_file("visit/saved/logbook") == "junk"
  })
}

fn one_saved_and_one_new() {
  finish_scan("iron", "A", 0, Recipe { seed: 0 })
  _ = output_of(update)
  finish_scan("iron", "A", 1, Recipe { seed: 1 })
}

fn saved_bytes() -> List<u8> {
  read_file_bytes("visit/saved/logbook") else panic("it was saved")
}

test "a logbook with one wrong letter is reported" with scenarios {
  is_from_before_digests = each(false, true)
  with_visit(() => {
    one_saved_and_one_new()
    var saved = saved_bytes()
    if is_from_before_digests { saved.truncate(saved.size - 32) }
    at = saved.find_bytes("iron") else panic("it names its sample")
    saved[at + 1] = 'u'
    write_file("visit/saved/logbook", saved)
    expect run_command("visit scans") == failure(damaged_logbook)
  })
}

type Thousandths = Int where 0 <= it <= 1000
type BitFlips = u8 where it > 0

test "wherever a logbook is damaged, it's reported and isn't overwritten" (
  place: Thousandths,
  flips: BitFlips,
) with scenarios {
  with_visit(() => {
    one_saved_and_one_new()
    var saved = saved_bytes()
    saved[(saved.size - 1) * place / 1000] ^= flips
    write_file("visit/saved/logbook", saved)
    for command in [update[..], "visit scans", "visit curve iron"] {
      expect run_command(command) == failure(damaged_logbook)
    }

    expect saved_bytes() == saved
  })
}

test "a logbook from before there were digests still opens" with scenarios {
  with_visit(() => {
    one_saved_and_one_new()
    saved = saved_bytes()
    write_file("visit/saved/logbook", saved[..saved.size - 32])
    expect output_of(update).starts_with("Took in 1 new scan.\n\niron: 2 scans averaged")
  })
}

test "a changed edge is reported, and nothing is saved" with scenarios {
  with_visit(() => {
    one_saved_and_one_new()
    saved = read_file_bytes("visit/saved/logbook")
    write_file("visit/beamtime.json", settings.replace("7112", "7110"))
    expect run_command(update)
      == failure("iron's edge_ev or mode has changed since its first scan. {start_over}")
    expect read_file_bytes("visit/saved/logbook") == saved
  })
}

test "two commands at once act as if one ran after the other" with scenarios {
  second = each(update[..], "visit scans")
  with_visit(() => {
    one_saved_and_one_new()
    check_concurrent(update, second, reads: ["visit scans"])
  })
}

test "whatever fails, the saved averages are the old ones or the new" with scenarios {
  with_visit(() => {
    one_saved_and_one_new()
    check_all_or_nothing(update, reads: ["visit scans", "visit curve iron"])
  })
}
