// What the scientist says about the visit, in beamtime.json.
import bytes { Bytes }
import json { Json }

pub const two_days_in_minutes = 2880

pub type Minutes = Int where 0 <= it <= two_days_in_minutes
pub type Seconds = Int where 0 <= it <= two_days_in_minutes * 60
pub type ScanSeconds = Seconds where it >= 1

pub type Name = Text
  where not it.is_empty() and it == it.trim(), "can't be blank, or begin or end with a space"

pub type Energy = F64 where it > 0.0, "has to be above 0"
pub type ShareOfStep = F64 where 0.0 < it <= 1.0, "has to be above 0, and at most 1"
pub type SpotCount = Size where it >= 1

pub type Mode = transmission | fluorescence

pub data Sample {
  name: Name,
  edge_ev: Energy,
  mode: Mode = :transmission,
  scan_seconds: ScanSeconds,
  target_noise: ShareOfStep,
  damage_tolerance: ShareOfStep = 0.02,
  spots: SpotCount? = none,  // none if there's room for as many as it takes
}

pub type ChannelNumber = Size

// What the beamline calls its columns. A # stands for the number of a detector's channel.
pub data Columns {
  energy: Text = "energy",
  i0: Text = "i0",
  itrans: Text = "itrans",
  irefer: Text = "irefer",
  ifluor: Text = "ifluor",
  icr: Text? = none,  // A channel's input and output count rates correct it for dead time.
  ocr: Text? = none,
}
  where (icr is none) == (ocr is none), "has to have both icr and ocr, or neither",
    icr is not some(input)
      or ocr is not some(output)
      or (ifluor.count("#") == 1 and input.count("#") == 1 and output.count("#") == 1),
    "needs one # in each of ifluor, icr and ocr",
    ifluor.count("#") <= 1, "can't have more than one # in ifluor",
    not (energy.has('#') or i0.has('#') or itrans.has('#') or irefer.has('#')),
    "can only have a # in ifluor, icr and ocr"

pub Columns is Bytes

pub fn Columns.has_channels(self) -> Bool { @ifluor.has('#') }

pub data Beamtime {
  sample_change_seconds: Seconds,
  spot_move_seconds: Seconds,
  samples: List<Sample>,
  columns: Columns = Columns {},
  skip_channels: List<ChannelNumber> = [],
  drop_scans: List<Text> = [],  // file names, as `scans` prints them
}
  where Set.of(samples.map(sample => sample.name)).size == samples.size,
    "two samples have the same name"

pub Beamtime is Json

pub fn Beamtime.read(contents: [u8]) -> Beamtime { json.decode_strict<Beamtime>(contents) }

pub fn Beamtime.sample(self, name: Str) -> read Sample? {
  @samples.first_where(sample => sample.name == name)
}
