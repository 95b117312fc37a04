// What's kept of a finished scan file until it's measured. A detector's channels are summed here,
// as each file is read, since those of a whole visit may not fit in memory.
import bytes
import sha256
import ./beamtime { Beamtime, ChannelNumber, Columns, Sample }
import ./channels { Verdict }
import ./scan
import ./scan_file { Channel, Row, ScanFile }

pub type Digest = [u8; 32]

pub data Readings {
  fingerprints: List<Digest>,  // A scan that shares one of these has the same readings.
  rows: List<Row>,
  verdicts: List<Verdict> = [],
  channel_fault: scan.Problem? = none,  // why the channels couldn't be summed
}

// The sample is none if it isn't listed.
pub fn Readings.new(file: ScanFile, sample: Sample?, beamtime: Beamtime) -> Readings {
  (names, skipped) = (beamtime.columns, beamtime.skip_channels)
  rows = file.rows(names)
  (found, problem) = channels_in(file, names)
  fingerprints = fingerprints_of(rows, found, sample, skipped)
  if sample is not some(listed) or listed.mode is :transmission or not names.has_channels() {
    return Readings { fingerprints, rows }
  }

  if problem is some(why) {
    return Readings { fingerprints, rows, channel_fault: :unreadable(why) }
  }

  sum = channels.sum(rows, found, listed, skipped) catch why {
    return Readings { fingerprints, rows, channel_fault: why }
  }

  Readings { fingerprints, rows: sum.rows, verdicts: sum.verdicts }
}

// Returns the fingerprints that the file would have if its columns had these names. It has none if
// it can't be read by them.
pub fn fingerprints_by(
  names: Columns,
  file: ScanFile,
  sample: Sample?,
  skipped: [ChannelNumber],
) -> List<Digest> {
  rows = file.rows(names) catch _ { return [] }
  fingerprints_of(rows, channels_in(file, names).0, sample, skipped)
}

fn channels_in(file: ScanFile, names: Columns) -> (List<Channel>, scan_file.Problem?) {
  if not names.has_channels() { return ([], none) }
  (file.channels(names) catch problem { return ([], problem) }, none)
}

// One has every channel, so that it's the same whichever are skipped. The other has just those that
// count, so that nothing in the rest can make a copy look new.
fn fingerprints_of(
  rows: [Row],
  found: [Channel],
  sample: Sample?,
  skipped: [ChannelNumber],
) -> List<Digest> {
  digests = found.map(channel => (channel.number, sha256.sha256(bytes.encode(channel.counts))))
  counted = digests.filter(each => sample?.mode != :transmission and not skipped.has(each.0))
  whole = fingerprint(rows, digests)
  if counted.size == digests.size { [whole] } else { [whole, fingerprint(rows, counted)] }
}

// Fingerprints are saved, so this can't change. With no channels, it's what earlier releases saved.
fn fingerprint(rows: [Row], digests: [(ChannelNumber, Digest)]) -> Digest {
  var encoded = bytes.encode(rows)
  for (_, digest) in digests { encoded.extend(digest) }
  sha256.sha256(encoded)
}
