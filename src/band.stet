// The stretch near the edge is cut into bands, each of which is watched for damage.
part of scan

pub const band_count = 12
pub const band_width = 5.0

// The mean height of the curve in a band, whose uncertainty takes in the noise, the scaling, the
// alignment and whatever had to be guessed. The last two fields are how that's saved, so go through
// the functions here.
pub data Band {
  level: F64,
  error: F64,           // the plain grade
  widening: F64 = 1.0,  // how many times larger the full grade is
}

pub fn Band.new(level: F64, uncertainty: Uncertainty) -> Band {
  Band { level, error: uncertainty.plain, widening: uncertainty.full / uncertainty.plain }
}

pub fn Band.uncertainty(self) -> Uncertainty {
  Uncertainty { plain: @error, full: @error * @widening }
}

// Makes the full grade at least this large.
pub fn Band.widen_to(edit self, full: F64) { @widening = max(@widening, full / @error) }

// Adds an independent error to the plain grade. The full one grows in proportion.
pub fn Band.add_error(edit self, error: F64) { @error = @error.hypot(error) }

pub fn median_band(bands: [Band]) -> Band {
  Band {
    level: median(bands.map(band => band.level)),
    error: median(bands.map(band => band.error)),
    widening: median(bands.map(band => band.widening)),
  }
}

fn Band.is_usable(self) -> Bool {
  Uncertainty { plain, full } = @uncertainty()
  is_workable(@level)
    and [plain, full].all(error => is_workable(error) and is_workable(1.0 / error))
}

pub fn band_center(band: Int) -> F64 { near_edge_start + band_width * (F64(band) + 0.5) }

fn measure_band(signal: Spectrum, shift: Shift, band: Int) -> Band {
  start = band_center(band) - band_width / 2.0
  end = start + band_width
  energies = List.filled_by(20, i => start + band_width * (F64(i) + 0.5) / 20.0)
  level = mean(energies.map(energy => signal.estimated_at(energy)))

  // Noise reaches the level through the band's own points, the normalization and the alignment.
  point_count =
    signal.points.count(point => start <= point.energy < end and point.value is not none)
  slope = (signal.estimated_at(end) - signal.estimated_at(start)) / band_width
  from_noise = signal.uncertainty_of_mean(max(point_count, 1))
    .plus(signal.baseline_uncertainty(level))
    .plus(shift.uncertainty.times(slope))

  // The level is partly a guess where there were glitches, and where drift has brought in the steps
  // from outside the stretch near the edge, which may be much coarser.
  guess_error = mean(energies.map(energy => {
    if is_near_edge(energy - shift.ev) {
      signal.bridge_error(energy)
    } else {
      signal.gap_error(energy)
    }
  }))

  Band(level, from_noise.plus(Uncertainty(guess_error)))
}
