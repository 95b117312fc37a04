// Judges each channel of a fluorescence detector, and sums the good ones into one reading.
import bytes { Bytes }
import ./beamtime { ChannelNumber, Sample }
import ./departures
import ./outliers
import ./scan { Problem }
import ./scan_file { Channel, Row }
import ./spectrum { Spectrum }

pub type Fate = summed | skipped | dead | departing

pub data Verdict { channel: ChannelNumber, fate: Fate }
pub Verdict is Bytes

// The rows are as if one column held the sum of the summed channels' corrected counts.
pub data Sum { rows: List<Row>, verdicts: List<Verdict> }

pub fn sum(rows: [Row], channels: [Channel], sample: Sample, skipped: [ChannelNumber]) -> Sum {
  for channel in channels {
    if channel.problem is some(problem) and not skipped.has(channel.number) {
      fail Problem.unreadable(problem)
    }
  }

  lit = scan.mark_beam_dips(rows)
  conditions = channels.map(channel => {
    if skipped.has(channel.number) { Condition.skipped } else { condition_of(lit, channel, sample) }
  })

  fates = judge(conditions, sample.damage_tolerance)
  summed = fates.count(fate => fate is :summed)
  wanted = fates.count(fate => fate is not :skipped)
  if summed == 0 or 2 * summed < wanted { fail Problem.too_few_channels(summed, wanted) }

  verdicts = List.filled_by(channels.size, at => {
    Verdict { channel: channels[at].number, fate: fates[at] }
  })

  totals = List.filled_by(rows.size, point => total_at(point, channels, verdicts))
  Sum { rows: with_counts(rows, totals), verdicts }
}

fn total_at(point: Int, channels: [Channel], verdicts: [Verdict]) -> F64 {
  var total = 0.0
  for at, channel in channels {
    if verdicts[at].fate is :summed { total += channel.corrected[point] }
  }

  total
}

fn with_counts(rows: [Row], counts: [F64]) -> List<Row> {
  List.filled_by(rows.size, at => Row { ..rows[at], fluorescence: counts[at] })
}

// What a channel shows by itself.
type Condition = skipped | broken | no_edge | spiky | edge(Spectrum)

// The channels of one scan share its drift, so they needn't be aligned.
fn condition_of(rows: [Row], channel: Channel, sample: Sample) -> Condition {
  if scan.is_stuck(with_counts(rows, channel.counts), sample, row => row.fluorescence) {
    return :broken
  }

  points = scan.points_of(with_counts(rows, channel.corrected), -sample.edge_ev, row => {
    scan.absorption(row, :fluorescence)
  })

  spectrum.check_glitches(points) catch _ { return :broken }
  :edge(Spectrum(points) catch problem {
    return match problem {
      :too_few_points => fail Problem.signal(problem)
      :interrupted | :glitchy => :spiky
      :no_edge => :no_edge
    }
  })
}

fn judge(conditions: [Condition], tolerance: F64) -> List<Fate> {
  var with_edge = List<Int>(), spectra = List<Spectrum>()
  for at, condition in conditions {
    :edge(spectrum) = condition else continue
    with_edge.push(at)
    spectra.push(spectrum)
  }

  departing = departures.find(spectra, tolerance).map(seat => with_edge[seat])
  live = conditions.count(condition => condition is not (:skipped | :broken))
  List.filled_by(conditions.size, at => match conditions[at] {
    :skipped => Fate.skipped
    :broken => :dead
    // If most have no edge, the beam missed the sample or only their sum is strong enough.
    :no_edge => if 2 * with_edge.size > live - 1 { :dead } else { :summed }
    :spiky => if with_edge.size + 1 >= outliers.min_curves { :departing } else { :summed }
    :edge(_) => if departing.has(at) { :departing } else { :summed }
  })
}
