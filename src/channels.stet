// Judges each channel of a fluorescence detector, and sums the good ones into one reading.
import bytes { Bytes }
import ./beamtime { ChannelNumber, Sample }
import ./departures
import ./outliers
import ./scan { Problem }
import ./scan_file { Channel, Row }
import ./spectrum { Spectrum }

pub type Fate = summed | skipped | dead | departing

pub data Verdict { channel: ChannelNumber, fate: Fate }
pub Verdict is Bytes

// The rows are as if one column held the sum of the summed channels' corrected counts.
pub data Sum { rows: List<Row>, verdicts: List<Verdict> }

// Adds up the corrected counts that the summed channels have at a point, each once.
spec fn summed_counts(point: Int, channels: [Channel], verdicts: [Verdict]) -> F64 {
  last = channels.last() else return 0.0
  earlier = summed_counts(point, channels[..channels.size - 1], verdicts)
  if verdicts.get(channels.size - 1)?.fate == :summed and last.corrected.get(point) is some(count) {
    earlier + count
  } else {
    earlier
  }
}

// Whatever a channel that's left out may hold, it adds nothing.
pub proof fn left_out_adds_nothing(
  point: Int,
  ours: [Channel],
  theirs: [Channel],
  verdicts: [Verdict],
) {
  require ours.size == theirs.size and ours.size <= verdicts.size
  require every at in 0..ours.size {
    verdicts[at].fate is not :summed or identical(ours[at], theirs[at])
  }

  claim identical(summed_counts(point, ours, verdicts), summed_counts(point, theirs, verdicts))

  if ours.size > 0 {
    left_out_adds_nothing(point, ours[..ours.size - 1], theirs[..theirs.size - 1], verdicts)
  }
}

pub fn sum(rows: [Row], channels: [Channel], sample: Sample, skipped: [ChannelNumber]) -> Sum {
  // Each channel is listed once, and as skipped exactly if it's to be.
  claim if succeeds {
    result.verdicts.size == channels.size and every at, verdict in result.verdicts {
      verdict.channel == channels[at].number
        and (verdict.fate is :skipped) == skipped.has(verdict.channel)
    }
  }

  claim if succeeds {
    result.rows.size == rows.size and every point, row in result.rows {
      identical(row, Row {
        ..rows[point],
        fluorescence: summed_counts(point, channels, result.verdicts),
      })
    }
  }

  // At least one is summed, and at least as many as are dead or departing.
  claim if succeeds {
    result.verdicts.count(verdict => verdict.fate is :summed)
      >= max(1, result.verdicts.count(verdict => verdict.fate is :dead | :departing))
  }

  for channel in channels {
    if channel.problem is some(problem) and not skipped.has(channel.number) {
      fail Problem.unreadable(problem)
    }
  }

  // These faults spoil every channel, and a misread energy could overflow the fits that follow. The
  // rows have no fluorescence to check until it's summed, so each channel is checked by itself.
  lit = scan.mark_beam_dips(rows)
  scan.check_energy_steps(lit)
  scan.check_transmission(lit, sample)

  var conditions = List<Condition>()
  for channel in channels {
    is_skipped = skipped.has(channel.number)
    conditions.push(if is_skipped { :skipped } else { condition_of(lit, channel, sample) })
  }

  fates = judge(conditions, sample.damage_tolerance)
  verdicts = List.filled_by(channels.size, at => {
    Verdict { channel: channels[at].number, fate: fates[at] }
  })

  summed = verdicts.count(verdict => verdict.fate is :summed)
  lost = verdicts.count(verdict => verdict.fate is :dead | :departing)
  if summed == 0 or summed < lost { fail Problem.too_few_channels(summed, summed + lost) }

  totals = List.filled_by(rows.size, point => total_at(point, channels, verdicts))
  Sum { rows: with_counts(rows, totals), verdicts }
}

fn total_at(point: Int, channels: [Channel], verdicts: [Verdict]) -> F64 {
  claim identical(result, summed_counts(point, channels, verdicts))

  var total = 0.0
  for at, channel in channels {
    if verdicts[at].fate is :summed { total += channel.corrected[point] }
  }

  total
}

fn with_counts(rows: [Row], counts: [F64]) -> List<Row> {
  List.filled_by(rows.size, at => Row { ..rows[at], fluorescence: counts[at] })
}

// What a channel shows by itself.
type Condition = skipped | broken | no_edge | spiky | edge(Spectrum)

// The channels of one scan share its drift, so they needn't be aligned.
fn condition_of(rows: [Row], channel: Channel, sample: Sample) -> Condition {
  claim if succeeds { result is not :skipped }

  if scan.is_stuck(with_counts(rows, channel.counts), sample, row => row.fluorescence) {
    return :broken
  }

  points = scan.points_of(with_counts(rows, channel.corrected), -sample.edge_ev, row => {
    scan.absorption(row, :fluorescence)
  })

  spectrum.check_glitches(points) catch _ { return :broken }
  :edge(Spectrum(points) catch problem {
    return match problem {
      :too_few_points => fail Problem.signal(problem)
      :interrupted | :glitchy => :spiky
      :no_edge => :no_edge
    }
  })
}

fn judge(conditions: [Condition], tolerance: F64) -> List<Fate> {
  claim result.size == conditions.size
  claim every at, fate in result { (fate is :skipped) == (conditions[at] is :skipped) }

  var with_edge = List<Int>(), spectra = List<Spectrum>()
  for at, condition in conditions {
    :edge(spectrum) = condition else continue
    with_edge.push(at)
    spectra.push(spectrum)
  }

  departing = departures.find(spectra, tolerance).map(seat => with_edge[seat])
  live = conditions.count(condition => condition is not (:skipped | :broken))
  List.filled_by(conditions.size, at => match conditions[at] {
    :skipped => Fate.skipped
    :broken => :dead
    // If most have no edge, the beam missed the sample or only their sum is strong enough.
    :no_edge => if 2 * with_edge.size > live - 1 { :dead } else { :summed }
    :spiky => if with_edge.size + 1 >= outliers.min_curves { :departing } else { :summed }
    :edge(_) => if departing.has(at) { :departing } else { :summed }
  })
}
