// Reads the text of a scan file: a header of `# Family.field: value` lines, as in XDI, and then a
// row of detector readings for each energy.
import bytes { Bytes }
import time
import unicode
import ./beamtime { ChannelNumber, Columns }

// Says which scan this is, and where the beam was.
pub data Label { sample: Text, spot: Text, started: Moment }
pub Label is Bytes

// The detectors' readings at one energy, in eV. A reading may be zero, negative or not a number.
pub data Row { energy: F64, incident: F64, transmitted: F64, reference: F64, fluorescence: F64? }
pub Row is Bytes

// One channel of a fluorescence detector, with a reading for each row.
pub data Channel {
  number: ChannelNumber,
  counts: List<F64> = [],
  corrected: List<F64> = [],  // for dead time
  problem: Problem? = none,   // why it can't be read, which only matters if it's to be used
}

pub type Problem =
  | not_text
  | missing_field(Text)
  | bad_field(Text)
  | missing_column(Text)
  | repeated_channel(ChannelNumber)
  | bad_row(line_number: Int)
  | unfinished(found: Int, expected: Int)
  | extra_rows(found: Int, expected: Int)
  | repeated_energy(F64)

pub fn Problem.message(self) -> Text {
  match self {
    :not_text => "it isn't UTF-8 text"
    :missing_field(name) => "its header has no {name}"
    :bad_field(name) => "its header's {name} can't be read"
    :missing_column(name) => "its header names no {name} column"
    :repeated_channel(number) => "its header names channel {number} twice"
    :bad_row(line_number) => "line {line_number} isn't a full row of numbers"
    :unfinished(found, expected) => "it's unfinished, with {found} of {expected} points"
    :extra_rows(found, expected) => "it has {found} points, but its header says {expected}"
    :repeated_energy(energy) => "it has two points at {energy} eV"
  }
}

pub type ScanFile {
  fields: Map<Text, Text>,  // The keys are in lower case.
  lines: List<Line>,
}

type Line { number: Int, text: Str }

pub fn ScanFile.new(contents: [u8]) -> ScanFile {
  // A line that hasn't ended may stop in the middle of a number, so it doesn't count yet.
  end = if contents.find_last('\n') is some(at) { at + 1 } else { 0 }
  ended = contents[..end].strip_prefix("\u{feff}") else contents[..end]

  var fields = Map<Text, Text>(), lines = List<Line>()
  var number = 0, is_past_fields = false
  for line in ended.split('\n') {
    number += 1
    if line.trim().strip_prefix("#") is some(comment) {
      if ends_fields(comment.trim()) { is_past_fields = true }
      if is_past_fields { continue }

      // Some beamline software writes its degree signs in Latin-1.
      text = if comment.utf8() is some(valid) { copy valid } else { Text.from_latin1(comment) }
      (name, some(value)) = text.cut(':') else continue
      fields[name.trim().lower_ascii()] = value.trim()
    } else {
      text = line.utf8() else fail Problem.not_text
      if not text.is_blank() { lines.push(Line { number, text }) }
    }
  }

  ScanFile { fields, lines }
}

// In XDI, a line of three or more slashes comes between the fields and the free comments.
fn ends_fields(comment: [u8]) -> Bool { comment.size >= 3 and comment.all(byte => byte == '/') }

fn ScanFile.field(self, name: Str) -> Text {
  value = @fields.get(name.lower_ascii()) else fail Problem.missing_field(name)
  if value.is_empty() { fail Problem.missing_field(name) }
  value
}

pub fn ScanFile.label(self) -> Label {
  sample = @field("Sample.name")
  spot = @field("Sample.spot")
  start = @field("Scan.start_time")
  started =
    time.parse(start) else time.parse("{start}Z") else fail Problem.bad_field("Scan.start_time")
  Label { sample, spot, started }
}

// What a line such as `# Column.1: energy eV` says. The name and the unit are in lower case.
data Column { position: Int, name: Text, unit: Text? }

fn ScanFile.columns(self) -> List<Column> {
  @fields.filter_map((key, value) => {
    number = try key.strip_prefix("column.")?.to_int()
    if number < 1 { return none }
    words = value.words().map(word => unicode.lower(word))
    Column { position: number - 1, name: try words.first(), unit: words.get(1) }
  })
}

fn find_column(header: [Column], name: Str) -> Column? {
  wanted = unicode.lower(name)
  header.first_where(column => column.name == wanted)
}

fn column_named(header: [Column], name: Str) -> Column {
  find_column(header, name) else fail Problem.missing_column(name)
}

// Returns the columns that a name with a # stands for, lowest channel first.
fn numbered_columns(header: [Column], name: Str) -> List<(ChannelNumber, Column)> {
  wanted = unicode.lower(name)
  (prefix, some(suffix)) = wanted.cut('#') else return []
  header
    .filter_map(column => {
      digits = try column.name.strip_prefix(prefix)?.strip_suffix(suffix)
      (try ChannelNumber.of(try digits.parse_digits(10)), column)
    })
    .sorted_by(found => found.0)
}

// Returns a channel's own, among the columns that a name with a # stands for.
fn column_of(number: ChannelNumber, numbered: [(ChannelNumber, Column)], name: Str) -> Column {
  if numbered.is_empty() { fail Problem.missing_column(name) }
  own = numbered.filter(found => found.0 == number)
  if own.size > 1 { fail Problem.repeated_channel(number) }
  own.first()?.1 else fail Problem.missing_column(name.replace("#", "{number}"))
}

fn Line.reading(self, cells: [Str], column: Column) -> F64 {
  cell = cells.get(column.position) else fail Problem.bad_row(@number)

  // Beamline software writes these when a detector drops out. That's a glitch, and not a bad file.
  if cell.lower_ascii() is "nan" | "-nan" | "inf" | "-inf" { return F64.nan() }
  cell.to_float() else fail Problem.bad_row(@number)
}

// The rounding makes 7.092 keV just what 7092 eV is, which a product may miss by a hair.
fn Line.energy(self, cells: [Str], column: Column) -> F64 {
  reading = @reading(cells, column)
  if column.unit == "kev" { (reading * 1e9).round() / 1e6 } else { reading }
}

fn ScanFile.point_count(self) -> Int {
  @field("Scan.points").to_int() else fail Problem.bad_field("Scan.points")
}

// Until there's a row, a header that gives no count of points may itself be unfinished.
pub fn ScanFile.is_finished(self) -> Bool {
  expected = @point_count() catch _ { return not @lines.is_empty() }
  @lines.size >= expected
}

// Returns the rows of a finished scan, in order of rising energy.
pub fn ScanFile.rows(self, names: Columns) -> List<Row> {
  expected = @point_count()
  if @lines.size < expected { fail Problem.unfinished(@lines.size, expected) }
  if @lines.size > expected { fail Problem.extra_rows(@lines.size, expected) }

  header = @columns()
  energy = column_named(header, names.energy)
  incident = column_named(header, names.i0)
  transmitted = column_named(header, names.itrans)
  reference = column_named(header, names.irefer)
  fluorescence = find_column(header, names.ifluor)

  var rows = List<Row>()
  for line in @lines {
    cells = line.text.words().list()
    row = Row {
      energy: line.energy(cells, energy),
      incident: line.reading(cells, incident),
      transmitted: line.reading(cells, transmitted),
      reference: line.reading(cells, reference),
      fluorescence: if fluorescence is some(column) { line.reading(cells, column) } else { none },
    }

    if not row.energy.is_finite() { fail Problem.bad_row(line.number) }
    rows.push(row)
  }

  rows.sort_by(row => row.energy)
  for i in 1..rows.size {
    if rows[i].energy == rows[i - 1].energy { fail Problem.repeated_energy(rows[i].energy) }
  }

  rows
}

// Returns the channels that the header names, lowest first. Their readings are in the order of
// `rows`.
pub fn ScanFile.channels(self, names: Columns) -> List<Channel> {
  claim if succeeds {
    every at in 1..result.size { result[at - 1].number < result[at].number }
  }

  header = @columns()
  counters = numbered_columns(header, names.ifluor)
  if counters.is_empty() { fail Problem.missing_column(names.ifluor) }
  for at in 1..counters.size {
    if counters[at].0 == counters[at - 1].0 { fail Problem.repeated_channel(counters[at].0) }
  }

  energy = column_named(header, names.energy)
  var table = @lines.map(line => {
    cells = line.text.words().list()
    SplitLine { line, energy: line.energy(cells, energy), cells }
  })

  table.sort_by(split => split.energy)
  var channels = counters.map(((number, column)) => {
    var channel = Channel { number }
    channel.counts = channel.read_column(table, column)
    channel.corrected = channel.counts
    channel
  })

  (some(icr), some(ocr)) = (names.icr, names.ocr) else return channels
  (inputs, outputs) = (numbered_columns(header, icr), numbered_columns(header, ocr))
  for edit channel in channels {
    number = channel.number
    (input, output) = (column_of(number, inputs, icr), column_of(number, outputs, ocr)) catch e {
      channel.problem = e
      continue
    }

    // An output rate of 0 gives no finite number, and so is a glitch.
    for at, rate in channel.read_column(table, input) { channel.corrected[at] *= rate }
    for at, rate in channel.read_column(table, output) { channel.corrected[at] /= rate }
  }

  channels
}

type SplitLine { line: Line, energy: F64, cells: List<Str> }

// A cell that can't be read becomes the channel's problem, if it's the first.
fn Channel.read_column(edit self, table: [SplitLine], column: Column) -> List<F64> {
  table.map(split => split.line.reading(split.cells, column) catch problem {
    if @problem is none { @problem = problem }
    F64.nan()
  })
}
