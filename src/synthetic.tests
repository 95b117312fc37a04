// Made-up spectra whose true shape is known. Energies are in eV above the edge.
import random
import ./beamtime { Sample }
import ./scan { Curve }
import ./scan_file { Channel, Row }

// The step across the edge, in halves of an eV. With a longer one, a scan has too few points.
pub type Stride = Int where 1 <= it <= 5

// Coarse steps below the edge, fine ones across it, and coarser ones above.
pub fn energies(stride: Stride = 1) -> List<F64> {
  List.filled_by(20, i => -130.0 + 5.0 * F64(i))
    + List.filled_by(160 / stride, i => -30.0 + 0.5 * F64(stride * i))
    + List.filled_by(120, i => 50.0 + 2.5 * F64(i))
}

// The steps of a scan from -100 to `end`, which change just at each end of the stretch near the
// edge.
pub data Steps { below: F64 = 5.0, across: F64 = 0.5, above: F64 = 5.0, end: F64 = 160.0 }

pub fn Steps.energies(self) -> List<F64> {
  var all: List<F64> = [-100.0]
  loop {
    last = all[all.size - 1]
    if last >= @end { return all }
    all.push(last + if last < -20.0 { @below } else if last < 40.0 { @across } else { @above })
  }
}

// Strong ripples above the edge, which pull on a line that's fitted through them.
pub data Ripples { height: F64 = 0.0, phase: F64 = 0.0 }

pub fn Ripples.at(self, energy: F64) -> F64 {
  wave = (2.0 * max(energy - 10.0, 0.0).sqrt() + @phase).sin()
  @height * wave * (-max(energy, 0.0) / 100.0).exp() * edge(energy - 25.0)
}

// A peak on the edge. Its width is at half its height.
pub data Peak { height: F64 = 0.0, center: F64 = 8.0, width: F64 = 3.0, has_tails: Bool = true }

pub fn Peak.at(self, energy: F64) -> F64 {
  square = (2.0 * (energy - @center) / @width).powi(2)
  @height * if @has_tails { 1.0 / (1.0 + square) } else { F64(2).pow(-square) }
}

// One reading, at this energy in the file, that's off by this much.
pub data Spike { energy: F64 = 0.0, height: F64 = 0.0 }

fn Spike.at(self, nominal: F64) -> F64 {
  if nominal == @energy { @height } else { 0.0 }
}

// From `start` on, the counting time rises steadily over `span` eV, to `factor` times as long.
pub data Counting { factor: F64 = 1.0, start: F64 = 40.0, span: F64 = 300.0 }

fn Counting.quieting(self, energy: F64) -> F64 {
  (1.0 + (@factor - 1.0) * ((energy - @start) / @span).clamp(0.0, 1.0)).sqrt()
}

fn peak(energy: F64, center: F64, width: F64) -> F64 {
  (-((energy - center) / width).powi(2)).exp()
}

fn edge(energy: F64) -> F64 { 0.5 + 0.5 * (energy / 3.0).tanh() }

// An edge of height 1, with a small sharp peak before it, a tall one on it and fading ripples.
pub fn absorption(energy: F64) -> F64 {
  ripples = 0.03 * (2.0 * max(energy, 0.0).sqrt()).sin() * (-energy / 100.0).exp()
  edge(energy) * (1.0 + ripples) + 0.1 * peak(energy, -9.0, 1.2) + 0.4 * peak(energy, 8.0, 4.0)
}

// A metal foil's edge, with a shoulder and two humps.
pub fn foil(energy: F64) -> F64 {
  0.4 * edge(2.0 * energy)
    + 0.6 * edge(energy - 9.0)
    + 0.2 * peak(energy, 18.0, 5.0)
    + 0.1 * peak(energy, 32.0, 4.0)
}

pub fn iron() -> Sample {
  Sample { name: "iron", edge_ev: 7112.0, scan_seconds: 300, target_noise: 0.002 }
}

pub fn glowing() -> Sample { Sample { ..iron(), mode: :fluorescence } }

// How to make a scan. Noise, damage and the jump are shares of the edge step.
pub data Recipe {
  seed: Int,
  noise: F64 = 0.005,
  reference_noise: F64 = 0.002,
  counting: Counting = Counting {},
  drift: F64 = 0.0,      // The true energy is this far above the one in the file.
  damage: F64 = 0.0,     // The tall peak at 8 eV is this much lower.
  reduction: F64 = 0.0,  // The edge is this many eV lower.
  jump: F64 = 0.0,       // The signal steps up by this much at `jump_at`.
  jump_at: F64 = 200.0,
  thickness: F64 = 1.0,
  points: Size = 300,  // With fewer, the scan ends at a lower energy.
  stride: Stride = 1,
  steps: Steps? = none,  // in place of `points` and `stride`
  peak: Peak = Peak {},
  ripples: Ripples = Ripples {},
  foil_ripples: Ripples = Ripples {},
  spike: Spike = Spike {},
  foil_spike: Spike = Spike {},
  lost_at: F64? = none,  // The first point from this energy on has no incident reading.
}

// The beam missed the sample, so the scan shows no edge.
pub fn missed(seed: Int) -> Recipe { Recipe { seed, thickness: 0.0 } }

pub fn Recipe.rows(self) -> List<Row> {
  var rng = random.new(@seed)
  grid = @steps?.energies() else copy energies(@stride).first_items(@points)
  lost = grid.first_where(nominal => @lost_at is some(energy) and nominal >= energy)
  grid.map(nominal => {
    energy = nominal + @drift
    shape = absorption(energy + @reduction)
      + @peak.at(energy)
      + @ripples.at(energy)
      + @spike.at(nominal)
      - @damage * peak(energy, 8.0, 4.0)
      + @noise * rng.normal() / @counting.quieting(nominal)
      + if energy > @jump_at { @jump } else { 0.0 }
    foil_shape = foil(energy) + @foil_ripples.at(energy) + @foil_spike.at(nominal)
    foil_noise = @reference_noise * rng.normal() / @counting.quieting(nominal)
    incident = 1e6 - 100.0 * nominal
    transmitted = incident * (-@thickness * (0.5 - 0.0005 * energy + shape)).exp()
    Row {
      energy: 7112.0 + nominal,
      incident: if nominal == lost { 0.0 } else { incident },
      transmitted,
      reference: transmitted * (-(0.3 + foil_shape + foil_noise)).exp(),
      fluorescence: incident * @thickness * 0.001 * (0.2 + shape),
    }
  })
}

// Measures the scans as the program does, with the first as the standard for the rest.
pub fn measure_all(recipes: [Recipe]) -> (List<F64>, List<Curve>) {
  first = scan.measure(recipes[0].rows(), iron(), none, none)
  curves = recipes.map(recipe => {
    scan.measure(recipe.rows(), iron(), first.standard, first.curve.pattern(first.energies)).curve
  })

  (first.energies, curves)
}

// The text of a scan file that was started this many minutes into the visit.
pub fn Recipe.file(self, sample: Str, spot: Str, minute: Int) -> Text {
  file_of(@rows(), sample, spot, minute)
}

pub fn file_of(readings: [Row], sample: Str, spot: Str, minute: Int) -> Text {
  var text = """
    # Sample.name: {sample}
    # Sample.spot: {spot}
    # Scan.start_time: {Moment.from_seconds(1_800_000_000) + 1m * minute}
    # Scan.points: {readings.size}
    # Column.1: energy eV
    # Column.2: i0
    # Column.3: itrans
    # Column.4: irefer

    """
  for row in readings {
    text.add(
      "{row.energy} {row.incident} {row.transmitted.to_fixed(1)} {row.reference.to_fixed(1)}\n"
    )
  }

  text
}

// How to make one channel of a detector. All but the energies and the gain are shares of the edge
// step that a gain of 1 gives.
pub data Element {
  gain: F64 = 1.0,
  background: F64 = 0.2,
  slope: F64 = 0.0,  // of the background, for each 100 eV
  noise: F64 = 0.01,
  peak: F64 = 0.0,  // from diffraction
  peak_at: F64 = 100.0,
  peak_width: F64 = 10.0,
}

// A channel with any gain, straight background and noise, from 0.01% to 3% of its edge step.
pub fn sound_element(edit rng: random.Rng) -> Element {
  gain = 0.3 + 3.0 * rng.float()
  noise = gain * 0.03 * F64(300).pow(-rng.float())
  Element { gain, background: 1.0 + rng.float(), slope: 0.4 * rng.float() - 0.2, noise }
}

// The channels are numbered from 1. One with no gain or background counts nothing at all.
pub fn Recipe.channels(self, elements: [Element]) -> List<Channel> {
  var rng = random.new(@seed + 1_000_000)
  rows = Recipe { ..self, noise: 0.0 }.rows()
  List.filled_by(elements.size, at => {
    element = elements[at]
    counts = rows.map(row => {
      if element.gain == 0.0 and element.background == 0.0 { return 0.0 }
      energy = row.energy - 7112.0
      glow = row.fluorescence else panic("it's made up")
      element.gain * glow + 0.001 * row.incident * (
        element.background + element.slope * energy / 100.0 + element.noise * rng.normal()
          + element.peak * peak(energy, element.peak_at, element.peak_width)
      )
    })

    Channel { number: at + 1, counts, corrected: counts }
  })
}

// As `file`, with a column for each channel: roi1, roi2 and so on.
pub fn Recipe.channel_file(self, elements: [Element], sample: Str, spot: Str, minute: Int) -> Text {
  channels = @channels(elements)
  lines = @file(sample, spot, minute).lines().map(line => "{line}")
  var text = lines[..8].join("\n") + "\n"
  for channel in channels {
    text.add("# Column.{4 + channel.number}: roi{channel.number}\n")
  }

  for at, line in lines[8..] {
    text.add("{line} {channels.map(channel => channel.counts[at].to_fixed(2)).join(" ")}\n")
  }

  text
}
