// The visit's folder. beamtime.json and scans/ are only read, and saved/ is the program's own.
import bytes
import error
import io
import json
import ./beamtime { Beamtime }
import ./logbook { Delivery, Logbook, SetupChanged }

const start_over = "To start over from the files in scans/, remove saved/"

pub fn read_beamtime(folder: Path) -> Beamtime {
  Beamtime.read(io.read("{folder}/beamtime.json")) catch json.Error(problem) {
    fail error.other("beamtime.json: {problem}")
  }
}

pub fn read_logbook(folder: Path) -> Logbook {
  saved = io.read("{folder}/saved/logbook") catch io.Error { reason: :missing, .. } {
    return Logbook()
  }

  bytes.try_decode<Logbook>(saved)
    else fail error.other("saved/logbook is damaged, or from a newer version. {start_over}")
}

fn is_hidden(name: Str) -> Bool { name.starts_with(".") or name.contains("/.") }

fn read_scans(folder: Path, logbook: Logbook) -> Delivery {
  var delivery = Delivery()
  for entry in io.walk("{folder}/scans", below => not is_hidden(below)) {
    if is_hidden(entry.name) or entry.stat.kind is :folder { continue }
    if entry.stat.kind is not :file {
      delivery.add_unreadable(entry.name, "it isn't a regular file")
      continue
    }

    // One file that's locked or has just gone shouldn't hold up the rest, but a failing disk does.
    contents = io.read(entry.path) catch io.Error { reason: :missing | :denied | :changed, .. } {
      delivery.add_unreadable(entry.name, "it can't be read")
      continue
    }

    delivery.add(logbook, entry.name, contents)
  }

  delivery
}

// Folds in the newly finished scans. Returns the logbook as it was saved, and how many there were.
pub fn update(folder: Path, beamtime: Beamtime) -> (Logbook, Int) {
  io.make_folders("{folder}/saved")
  _lock = io.lock("{folder}/saved/")

  var logbook = read_logbook(folder)
  new_count = logbook.fold_in(beamtime, read_scans(folder, logbook)) catch SetupChanged(changed) {
    fail error.other(
      "{changed.sample}'s edge_ev or mode has changed since its first scan. {start_over}"
    )
  }

  io.save("{folder}/saved/logbook", bytes.encode(logbook))
  (logbook, new_count)
}
