import cli
import error
import io
import system
import ./folder
import ./report

// Folds repeated X-ray scans into a running average for each sample, watches for beam damage, and
// advises where the remaining time will help most.
data Options {
  folder: cli.File,  // holds beamtime.json and scans/
  command: Command,
}

type Command =
  | update               // take in newly finished scans, and print the averages
  | curve(sample: Text)  // print a sample's saved average, as columns of numbers
  | scans                // list every scan, and what became of it

Options is cli.Cli { folder as "FOLDER", command as "COMMAND" }

fn run(path: Path, command: Command) -> Text {
  beamtime = folder.read_beamtime(path)
  match command {
    :update => {
      (logbook, new_count) = folder.update(path, beamtime)
      report.summary(beamtime, logbook, new_count)
    }
    :curve(name) => {
      sample =
        beamtime.sample(name) else fail error.other("beamtime.json has no sample named {name}")
      logbook = folder.read_logbook(path)
      average = logbook.series.get(name)?.average
        else fail error.other("no scans of {name} have been averaged yet")
      report.curve(sample, logbook.edge_ev(name), average)
    }
    :scans => report.scans(folder.read_logbook(path))
  }
}

fn main() -> u8 {
  options = cli.read<Options>("enough") catch e { return cli.report(e) }
  output = run(options.folder.path(), options.command) catch e {
    return io.report(1, "enough: {system.unquoted_line("{e}")}")
  }

  io.with_stdout(add => add(output)) catch e { return io.report(3, "enough: output was lost: {e}") }
  0
}
