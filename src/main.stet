import cli
import error
import io
import system
import ./advice
import ./beamtime { Beamtime, Minutes, Sample }
import ./folder
import ./report

// Whatever commands are added, files only change through `folder.update`, which loses nothing.
claim never uses files except [files.read, folder.update]

// Folds repeated X-ray scans into a running average for each sample, watches for beam damage, and
// advises where the remaining time will help most.
data Options {
  folder: cli.File,  // holds beamtime.json and scans/
  command: Command,
}

type Command =
  | update(Update)          // take in newly finished scans, and print the averages and a plan
  | curve(sample: Text)     // print a sample's saved average, as columns of numbers
  | scans                   // list every scan, and what became of it
  | channels(sample: Text)  // list which detector channels each of a sample's scans was summed from

data Update {
  minutes_left: Minutes,  // the beam time that remains, from the start of the next scan
  mounted: Text?,         // the sample that's in the beam, if it isn't that of the latest scan
}

Options is cli.Cli { folder as "FOLDER", command as "COMMAND" }

Update is cli.Cli {
  minutes_left as "-m --minutes-left N", mounted as "--mounted SAMPLE"
}

fn find_sample(settings: Beamtime, name: Str) -> Sample {
  settings.sample(name) else fail error.other("beamtime.json has no sample named {name}")
}

fn run_update(path: Path, update: Update) -> Text {
  // The plan is for the minutes and the sample that were given, and the logbook that was just
  // saved.
  claim before advice.advise(_, advised_from, minutes, named) {
    minutes == update.minutes_left
      and named == update.mounted
      and last folder.update(_, _) returned updated
      and identical(advised_from, updated.0)
  }

  settings = folder.read_beamtime(path)
  if update.mounted is some(name) { _ = find_sample(settings, name) }

  (logbook, new_count) = folder.update(path, settings)
  advised = advice.advise(settings, logbook, update.minutes_left, update.mounted)
  report.summary(settings, logbook, new_count) + report.plan(advised, logbook, update.minutes_left)
}

fn run_curve(path: Path, name: Str) -> Text {
  sample = find_sample(folder.read_beamtime(path), name)
  logbook = folder.read_logbook(path)
  average = logbook.series.get(name)?.average
    else fail error.other("no scans of {name} have been averaged yet")
  report.curve(sample, logbook.edge_ev(name), average)
}

fn run_scans(path: Path) -> Text {
  _ = folder.read_beamtime(path)  // A mistyped folder shouldn't look like one with no scans.
  report.scans(folder.read_logbook(path))
}

fn run_channels(path: Path, name: Str) -> Text {
  _ = find_sample(folder.read_beamtime(path), name)
  logbook = folder.read_logbook(path)
  series = logbook.series.get(name) else return ""
  series.scans.map(scan => report.channels_line(scan)).join("")
}

fn run(path: Path, command: Command) -> Text {
  claim if command is not :update(_) { folder.update never called }

  match command {
    :update(update) => run_update(path, update)
    :curve(name) => run_curve(path, name)
    :scans => run_scans(path)
    :channels(name) => run_channels(path, name)
  }
}

fn main() -> u8 {
  options = cli.read<Options>("enough") catch e { return cli.report(e) }
  output = run(options.folder.path(), options.command) catch e {
    return io.report(1, "enough: {system.unquoted_line("{e}")}")
  }

  io.with_stdout(add => add(output)) catch e { return io.report(3, "enough: output was lost: {e}") }
  0
}
