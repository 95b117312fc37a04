// Turns a scan's detector readings into an aligned, normalized curve that's ready to be averaged.
part band

import bytes { Bytes }
import ./alignment { Shift, Standard }
import ./beamtime { Columns, Mode, Sample }
import ./points { Point, is_near_edge, near_edge_start }
import ./scan_file { Row }
import ./spectrum { Pattern, Spectrum }
import ./statistics { around, mean, median }
import ./uncertainty { Uncertainty }

// A scan's ends may be this many eV from those of the sample's first scan.
const max_range_difference = 15.0

// A longer step than this is a misread energy, which would put the scan's range far out.
const max_energy_step = 100.0

// A detector that gives the same reading at this many points in a row is stuck or saturated.
const stuck_run = 10

// A compound's edge may rise as late as this many eV above its sample's `edge_ev`.
const latest_rise = 20.0

pub data Curve {
  shift_ev: F64,
  noise: F64,
  glitch_count: Size,
  values: List<F64?>,  // at the sample's energies, with none where nothing good was measured
  bands: List<Band>,
}

pub Curve is Bytes

// Whether the curve has all its parts, and numbers that can be worked with.
pub fn Curve.is_usable(self, energy_count: Int) -> Bool {
  @values.size == energy_count
    and @bands.size == band_count
    and @values.all(value => is_workable(value else 0.0))
    and @bands.all(band => band.is_usable())
}

pub fn Curve.pattern(self, energies: [F64]) -> Pattern {
  points = List.filled_by(energies.size, at => Point { energy: energies[at], value: @values[at] })
  Pattern { points, noise: @noise }
}

fn is_workable(value: F64) -> Bool { value.abs() < 1e100 }

pub type Problem =
  | reference(spectrum.Problem)
  | signal(spectrum.Problem)
  | alignment(alignment.Problem)
  | beam_lost
  | energy_gap
  | stuck_detector
  | no_fluorescence
  | other_range
  | unreadable(scan_file.Problem)
  | too_few_channels(summed: Int, wanted: Int)

pub fn Problem.message(self, names: Columns) -> Text {
  match self {
    :reference(problem) => "its reference {problem.message}"
    :signal(problem) => "its signal {problem.message}"
    :alignment(problem) => "its reference {problem.message}"
    :beam_lost => "the beam was lost for part of it"
    :energy_gap => "its energy leaps by over {max_energy_step} eV between two points"
    :stuck_detector =>
      "a detector reads the same for {stuck_run} points in a row, so it's stuck or saturated"
    :no_fluorescence => "its header names no {names.ifluor} column"
    :other_range => "it covers other energies than the sample's first scan"
    :unreadable(problem) => problem.message()
    :too_few_channels(summed, wanted) => "too few of its channels are usable: {summed} of {wanted}"
  }
}

// The standard and the energies are the ones that were given, or this scan's own if it's the first.
// So is the standard if this scan's reference is far quieter.
pub data Measurement { curve: Curve, standard: Standard, energies: List<F64> }

// `earlier` is the curve of the sample's earliest scan, whose energies and scale this one takes.
// `channel_fault` is why the rows have no sum of channels. The beam and the reference come first.
pub fn measure(
  raw_rows: [Row],
  sample: Sample,
  known_standard: Standard?,
  earlier: Pattern?,
  channel_fault: Problem? = none,
) -> Measurement {
  rows = mark_beam_dips(raw_rows)
  check_energy_steps(rows)
  if sample.mode is :fluorescence and channel_fault is none { check_fluorescence(rows, sample) }
  check_transmission(rows, sample)

  reference = read_spectrum(
    rows,
    -sample.edge_ev,
    row => absorbance(row.transmitted, row.reference),
  ) catch problem {
    fail Problem.reference(problem)
  }

  standard = match known_standard {
    some(known) => known.improved_by(reference, is_new_sample: earlier is none)
    none => Standard(reference)
  } catch problem {
    fail Problem.alignment(problem)
  }

  shift = standard.align(reference) catch problem { fail Problem.alignment(problem) }
  if channel_fault is some(problem) { fail problem }

  var signal = read_spectrum(
    rows,
    shift.ev - sample.edge_ev,
    row => absorption(row, sample.mode),
  ) catch problem {
    fail Problem.signal(problem)
  }

  own_energies = signal.points.map(point => point.energy)
  energies = earlier?.points.map(point => point.energy) else own_energies
  if not covers_same_range(own_energies, energies) { fail Problem.other_range }
  if earlier is some(pattern) { signal.scale_like(pattern) }

  curve = Curve {
    shift_ev: shift.ev,
    noise: signal.noise,
    glitch_count: signal.glitch_count(),
    values: energies.map(energy => signal.measured_at(energy)),
    bands: List.filled_by(band_count, band => measure_band(signal, shift, band)),
  }

  Measurement { curve, standard, energies }
}

pub fn check_energy_steps(rows: [Row]) {
  for at in 1..rows.size {
    if rows[at].energy - rows[at - 1].energy > max_energy_step { fail Problem.energy_gap }
  }
}

fn check_fluorescence(rows: [Row], sample: Sample) {
  if rows.any(row => row.fluorescence is none) { fail Problem.no_fluorescence }
  if is_stuck(rows, sample, row => row.fluorescence) { fail Problem.stuck_detector }
}

// A scan needs the detectors on each side of the foil in either mode, for its reference.
pub fn check_transmission(rows: [Row], sample: Sample) {
  if is_stuck(rows, sample, row => row.transmitted)
      or is_stuck(rows, sample, row => row.reference) {
    fail Problem.stuck_detector
  }
}

// A weak detector may count nothing until the edge has risen, and isn't stuck for that.
pub fn is_stuck(rows: [Row], sample: Sample, reading: fn(Row) -> F64?) -> Bool {
  rows.chunks_by(reading).any(run => {
    is_below_edge = run[run.size - 1].energy - sample.edge_ev < latest_rise
    run.size >= stuck_run and not (reading(run[0]) == 0.0 and is_below_edge)
  })
}

// Curves with different ranges have their backgrounds fitted differently, so they can't be mixed.
fn covers_same_range(first: [F64], second: [F64]) -> Bool {
  (first[0] - second[0]).abs() <= max_range_difference
    and (first[first.size - 1] - second[second.size - 1]).abs() <= max_range_difference
}

fn absorbance(before: F64, after: F64) -> F64? {
  if before > 0.0 and after > 0.0 { (before / after).ln() } else { none }
}

pub fn absorption(row: Row, mode: Mode) -> F64? {
  match mode {
    :transmission => absorbance(row.incident, row.transmitted)
    :fluorescence => (try row.fluorescence) / row.incident
  }
}

// No detector gives a ratio this large, and the square of one could overflow.
const absurd_value = 1e30

// Returns the rows with no incident reading wherever the beam dipped below a fifth of its strength.
// The strength is a local one, since many scans count for longer as the energy rises.
pub fn mark_beam_dips(rows: [Row]) -> List<Row> {
  strengths = rows.map(row => if row.incident > 0.0 { row.incident } else { 0.0 })
  usual = List.filled_by(rows.size, at => median(around(strengths, at, min(9, rows.size))))
  for at in 1..rows.size {
    if max(usual[at - 1], usual[at]) > 10.0 * min(usual[at - 1], usual[at]) {
      fail Problem.beam_lost
    }
  }

  List.filled_by(rows.size, at => {
    if strengths[at] > usual[at] / 5.0 { rows[at] } else { Row { ..rows[at], incident: 0.0 } }
  })
}

fn read_spectrum(rows: [Row], offset_ev: F64, value_of: fn(Row) -> F64?) -> Spectrum {
  Spectrum(points_of(rows, offset_ev, value_of))
}

// A point is a glitch if it had no beam, or its reading is absurd.
pub fn points_of(rows: [Row], offset_ev: F64, value_of: fn(Row) -> F64?) -> List<Point> {
  rows.map(row => {
    energy = row.energy + offset_ev
    if row.incident > 0.0 and value_of(row) is some(value) and value.abs() < absurd_value {
      Point { energy, value }
    } else {
      Point { energy, value: none }
    }
  })
}
