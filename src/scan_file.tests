const header = """
  # XDI/1.0
  # Sample.name: ferritin
  # sample.SPOT: A1
  # Scan.start_time: 2027-01-09T10:00:00
  # Scan.points: 2
  # Column.1: energy eV
  # Column.2: irefer
  # Column.3: I0
  # Column.4: itrans
  #----
  """

const whole = "{header}\n7001 1 4 2\r\n\n7000.5\t3 6 5.25\n"

fn rows_of(text: Str, names: Columns = Columns {}) -> List<Row> { ScanFile(text).rows(names) }

test "the header says which scan it is" {
  label = ScanFile(whole).label()
  expect (label.sample, label.spot, "{label.started}")
    == ("ferritin", "A1", "2027-01-09T10:00:00.000Z")
  expect ScanFile(whole.replace("10:00:00", "11:00:00+01:00")).label() == label
  expect ScanFile(whole.replace("A1", "")).label() fails :missing_field("Sample.spot")
  expect ScanFile(whole.replace("10:00:00", "ten")).label() fails :bad_field("Scan.start_time")
}

test "a comment after the header's fields doesn't replace the spot" {
  commented = whole.replace("#----", "# ///\n# Sample.spot: D next\n#----")
  expect ScanFile(commented).label().spot == "A1"
}

type FieldLine = Int where 1 <= it <= 8
type Slashes = Int where 3 <= it <= 20

// Each comment has the name of one of the header's fields.
test "whatever comments follow the header's fields, the scan reads as it does without them" (
  comments: List<(FieldLine, Text)>,
  slashes: Slashes,
  is_spaced: Bool,
) {
  var ending = "#{if is_spaced { " " } else { "" }}{"/".repeat(slashes)}\r\n"
  for (line, value) in comments {
    ending.add("{header.lines()[line].cut(':').0}: {value.replace("\n", " ")}\n")
  }

  commented = whole.replace("#----", "{ending}# Column.5: ifluor\n#----")
  expect ScanFile(commented).label() == ScanFile(whole).label()
  expect rows_of(commented) == rows_of(whole)
}

test "a line that only has slashes in it somewhere doesn't end the fields" {
  noted = "# {each("//", "Scan.folder: ///", "///data/visit")}\n{whole}"
  expect ScanFile(noted).label() == ScanFile(whole).label()
}

test "columns are found by name, and rows are put in order" {
  expect rows_of(whole) == [
    Row { energy: 7000.5, incident: 6.0, transmitted: 5.25, reference: 3.0, fluorescence: none },
    Row { energy: 7001.0, incident: 4.0, transmitted: 2.0, reference: 1.0, fluorescence: none },
  ]
}

test "columns may have the beamline's own names, in any case" {
  renamed = whole.replace("energy", "Énergie").replace("irefer", "IREF")
  names = Columns { energy: "énergie", irefer: "Iref" }
  expect rows_of(renamed, names) == rows_of(whole)
  expect rows_of(renamed.replace("IREF", "irefer"), names) fails :missing_column("Iref")
}

type TenthsOfEv = Int where 10_000 <= it <= 1_000_000

test "an energy in keV is exactly what it would be in eV" (tenths: TenthsOfEv) {
  in_ev = "{tenths / 10}.{tenths % 10}"
  in_kev = "{tenths / 10_000}.{(tenths % 10_000).zero_pad(4)}"
  text = whole.replace("7000.5", "0")
  for unit in ["keV", "KEV"] {
    expect rows_of(text.replace("eV", unit).replace("7001", in_kev))
      == rows_of(text.replace("7001", in_ev))
  }
}

test "a detector may drop out" {
  expect rows_of(whole.replace("5.25", each("NaN", "-inf")))[0].transmitted.is_nan()
}

test "a file that's still being written is never taken for a finished one" {
  part = whole[..each(0..whole.size)]
  expect rows_of(part) fails _
  expect not ScanFile(part).is_finished()
  expect rows_of(whole.trim_end()) fails :unfinished(1, 2)
}

test "a file may be finished, and yet be malformed" {
  text = each(whole[..], whole.replace("Scan.points", "Scan.size"), "{whole}7002 1 1 1\n")
  expect ScanFile(text).is_finished()
}

test "a malformed file is refused with its reason" {
  expect rows_of("{whole}7002 1 1 1\n") fails :extra_rows(3, 2)
  expect rows_of(whole.replace("irefer", "other")) fails :missing_column("irefer")
  expect rows_of(
    whole.replace("7001 1 4 2", each("7001 1 4", "7001 1 x 2", "nan 1 4 2"))
  ) fails :bad_row(11)
  expect rows_of(whole.replace("7001", "7000.5")) fails :repeated_energy(_)
  expect ScanFile([0xff, '\n']) fails :not_text
}

type Word = List<u8> where it.size >= 1 and it.all(byte => byte > ' ')

fn with_spot(spot: [u8]) -> List<u8> { whole.bytes.replace("A1", spot) }

test "a header line is read as UTF-8 if it can be, and otherwise as Latin-1" (
  note: List<u8>,
  spot: Word,
  has_byte_order_mark: Bool,
) {
  mark = if has_byte_order_mark { "\u{feff}" } else { "" }
  contents = concat([mark, " # - ", note.filter(byte => byte != '\n'), "\r\n", with_spot(spot)])
  latin_1 = spot.map(byte => "{Char(byte)}").join("")
  expect ScanFile(contents).label().spot == (spot.utf8() else latin_1[..])
  expect ScanFile(contents).rows(Columns {}) == rows_of(whole)
}

test "each header line has its own encoding" {
  label = ScanFile(with_spot([0xe9]).replace("ferritin", "ferritiné")).label()
  expect (label.sample, label.spot) == ("ferritiné", "é")
}

test "outside the header, what isn't UTF-8 is refused" {
  row = concat(["7001 1 4 2", each(" ", " # ", "\n"), [0xb0]])
  expect ScanFile(whole.bytes.replace("7001 1 4 2", row)) fails :not_text
}

const with_rates = Columns { ifluor: "Roi#", icr: "C#in", ocr: "C#out" }

// Adds columns to `whole`, with their cells at its higher and its lower energy.
fn channels_of(added: Str, high: Str, low: Str, names: Columns = with_rates) -> List<Channel> {
  lines = added.words().list()
  more = List.filled_by(lines.size, at => "# Column.{5 + at}: {lines[at]}\n").join("")
  ScanFile("{more}{header}\n7001 1 4 2 {high}\n7000.5 3 6 5 {low}\n").channels(names)
}

test "a scan has the channels that its header names, in order of number and of energy" {
  names = Columns { ifluor: "Roi#" }
  expect channels_of("roi10 ROI07 roi roi-1 roi1x roi0", "1 2 x x x 3", "4 5 x x x 6", names) == [
    Channel { number: 0, counts: [6.0, 3.0], corrected: [6.0, 3.0] },
    Channel { number: 7, counts: [5.0, 2.0], corrected: [5.0, 2.0] },
    Channel { number: 10, counts: [4.0, 1.0], corrected: [4.0, 1.0] },
  ]
  expect channels_of("roi", "1", "1", names) fails :missing_column("Roi#")
  expect channels_of("roi7 roi1 roi07", "1 1 1", "1 1 1", names) fails :repeated_channel(7)
}

test "each count is corrected by its own channel's rates at that point" {
  [first, second] = channels_of(
    "c2out roi1 roi2 c01in c2in c1out",
    "0 10 20 6 9 4",
    "3 30 40 8 9 2",
  ) else panic("there are two")
  expect first == Channel { number: 1, counts: [30.0, 10.0], corrected: [120.0, 15.0] }
  expect second.corrected == [120.0, F64.infinity()]
}

fn problems_of(added: Str, cells: Str) -> List<Problem?> {
  channels_of(added, cells, "1 1 1 1 1 1 1").map(channel => channel.problem)
}

test "a channel that can't be read doesn't spoil the others" {
  both = "roi1 c1in c1out roi2 c2in c2out"
  for cells in ["1 1 1 x 1 1", "1 1 1 1 1 x", "1 1 1"] {
    expect problems_of(both, cells) == [none, :bad_row(17)]
  }

  expect problems_of(both.replace("c2in", "x"), "1 1 1 1 1 1") == [none, :missing_column("C2in")]
  expect problems_of("{both} c02out", "1 1 1 1 1 1 1") == [none, :repeated_channel(2)]
  expect problems_of("roi1 c1in", "1 1") == [:missing_column("C#out")]
}
