// The visit's folder. beamtime.json and scans/ are only read, and saved/ is the program's own.
import bytes
import error
import io
import json
import sha256
import system
import ./beamtime { Beamtime }
import ./logbook { Delivery, Logbook, SetupChanged, keeps_series }

const start_over: LogLine = "To start over from the files in scans/, remove saved/"
const digest_size = 32

pub fn read_beamtime(folder: Path) -> Beamtime {
  Beamtime.read(io.read("{folder}/beamtime.json")) catch json.Error(problem) {
    fail error.other("beamtime.json: {problem}")
  }
}

pub fn read_logbook(folder: Path) -> Logbook {
  saved = io.read("{folder}/saved/logbook") catch io.Error { reason: :missing, .. } {
    return Logbook()
  }

  // One that has no digest may have been damaged, and still decode.
  if bytes.try_decode<Logbook>(without_digest(saved)) is some(logbook) and logbook.is_usable() {
    return logbook
  }

  fail error.other("saved/logbook is damaged, or from a newer version. {start_over}")
}

// A saved logbook ends with the digest of the rest, since most changed bytes would still decode.
fn with_digest(encoded: [u8]) -> List<u8> { concat([encoded, sha256.sha256(encoded)]) }

// Earlier releases saved no digest. A wrong one is left on, and nothing decodes with bytes to
// spare.
fn without_digest(saved: [u8]) -> [u8] {
  encoded = saved.first_items(max(saved.size - digest_size, 0))
  if saved[encoded.size..] == sha256.sha256(encoded)[..] { encoded } else { saved }
}

fn is_hidden(name: Str) -> Bool { name.starts_with(".") or name.contains("/.") }

fn read_scans(folder: Path, beamtime: Beamtime, logbook: Logbook) -> Delivery {
  var delivery = Delivery()

  // What's locked or has just gone shouldn't hold up the rest, but a failing disk does.
  entries = io.walk("{folder}/scans", below => not is_hidden(below), on_failure: (below, e) => {
    if e.reason is not :denied { fail e }
    delivery.add_unreadable(below, "it's a folder that can't be read")
  })

  for entry in entries {
    if is_hidden(entry.name) or entry.stat.kind is :folder { continue }
    if entry.stat.kind is not :file {
      delivery.add_unreadable(entry.name, "it isn't a regular file")
      continue
    }

    contents = io.read(entry.path) catch io.Error { reason: :missing | :denied | :changed, .. } {
      delivery.add_unreadable(entry.name, "it can't be read")
      continue
    }

    delivery.add(beamtime, logbook, entry.name, contents)
  }

  delivery
}

fn save_logbook(folder: Path, logbook: Logbook) {
  claim before io.save(_, contents) { contents == with_digest(bytes.encode(logbook)) }
  claim if succeeds { io.save returned _ }

  io.save("{folder}/saved/logbook", with_digest(bytes.encode(logbook)))
}

// Folds in the newly finished scans. Returns the logbook as it was saved, and how many there were.
pub fn update(folder: Path, beamtime: Beamtime) -> (Logbook, Int) {
  // The lock is taken first, so that another run can't save between this one's read and its save.
  claim before read_logbook(_) { io.lock returned _ }
  claim before save_logbook(_, now) {
    last read_logbook(_) returned was and keeps_series(was.series, now.series)
  }

  // The advice is worked out from averages that are up to date, and that have been saved.
  claim if succeeds {
    last save_logbook(_, saved) returned _ and identical(saved, result.0)
  }

  claim if succeeds {
    every sample in beamtime.samples {
      result.0.series.get(sample.name) is not some(series)
        or (series.is_reviewed() and series.drops_just(beamtime.drop_scans))
    }
  }

  // Nothing that I asked to drop is in what's averaged.
  claim if succeeds {
    every sample in beamtime.samples {
      result.0.series.get(sample.name) is not some(series)
        or every scan in series.averaged_scans() { not beamtime.drop_scans.has(scan.file) }
    }
  }

  claim never uses files except [files.read, io.make_folders, io.lock, save_logbook]

  io.make_folders("{folder}/saved")
  _lock = io.lock("{folder}/saved/")

  var logbook = read_logbook(folder)
  delivery = read_scans(folder, beamtime, logbook)
  new_count = logbook.fold_in(beamtime, delivery) catch SetupChanged(changed) {
    name = system.unquoted_line(changed.sample)
    fail error.other("{name}'s edge_ev or mode has changed since its first scan. {start_over}")
  }

  save_logbook(folder, logbook)
  (logbook, new_count)
}
