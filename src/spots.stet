// Judges the scans of one spot by each other: whether the beam has damaged it, and which of them
// have some other fault.
import ./comparison { OddScans, curves_of, find_odd }
import ./damage as beam_damage
import ./outliers
import ./points { is_near_edge }
import ./series { Damage, Scan, is_in_order }

pub type DamageBySpot = Map<Text, Damage>

pub fn is_damaged(scan: Scan, damage: DamageBySpot) -> Bool {
  damage.get(scan.spot) is some(here) and scan.started >= here.since
}

pub data Findings {
  damage: Damage?,  // the earliest, of what was on record and what the scans show now
  faulty: OddScans,
}

// It's the same damage, and no fewer scans came before it.
pub spec fn is_recount(was: Damage, now: Damage) -> Bool {
  now.since == was.since
    and now.detected_in == was.detected_in
    and identical(now.energy, was.energy)
    and identical(now.change, was.change)
    and now.scans_before >= was.scans_before
}

// `taken` are all of the sample's scans. A dropped one has no say, though it may be the one that
// showed the damage on record.
pub fn examine(
  spot: Str,
  energies: [F64],
  taken: [Scan],
  dropped_files: Set<Text>,
  on_record: Damage?,
  tolerance: F64,
) -> Findings {
  proved require is_in_order(taken)

  claim if on_record is some(was) { result.damage is some(now) and now.since <= was.since }
  claim if result.damage is some(now) {
    (on_record is some(was) and is_recount(was, now)) or any scan in taken {
      scan.spot == spot and scan.file == now.detected_in and now.since < scan.started
    }
  }

  // Damage is only looked for in this spot's scans, and what's found isn't lost.
  claim every find_damage(_, sound, _) returned _ {
    every scan in sound { scan.spot == spot }
  }

  claim every find_damage(_, _, _) returned shown {
    shown is not some(new) or (result.damage is some(now) and now.since <= new.since)
  }

  scans = taken.filter(scan => scan.spot == spot and not dropped_files.has(scan.file))

  // Faulty scans are set aside first, so that they can't pass for damage.
  var faults =
    find_faults(energies, voters(scans, first_sign_of_damage(energies, scans, tolerance)))
  found = find_damage(energies, scans.filter(scan => not faults.include(scan)), tolerance)
  var damage = earlier_of(on_record, found)
    else return Findings { damage: none, faulty: faults.odd }

  // After a drop, or with a wider tolerance, only the record may still say where the voters end.
  if found?.since != damage.since and detected_at(spot, damage, taken) is some(detected) {
    faults = find_faults(energies, voters(scans, detected))
  }

  // Sound scans from before the damage may arrive after it was recorded, or be put back.
  count = scans.count(scan => scan.started < damage.since and not faults.include(scan))
  if count > damage.scans_before { damage.scans_before = count }
  Findings { damage, faulty: faults.odd }
}

// A damaged spot may go on to give any number of ruined scans, which mustn't outvote the good ones.
// So only the scans up to the one that showed damage say which are faulty.
fn voters(scans: [Scan], damage_shown: Moment?) -> [Scan] {
  last = damage_shown else return scans
  scans[..scans.count(scan => scan.started <= last)]
}

// A first look for damage, before it's known which scans are faulty. It goes by the scans that are
// like the first sound one, and returns the start time of the one that shows it.
fn first_sign_of_damage(energies: [F64], scans: [Scan], tolerance: F64) -> Moment? {
  opening = without_faults(energies, scans.first_items(outliers.min_curves))
  first = try opening.first()
  alike = scans.filter(scan => {
    outliers.compare(energies, first.curve, scan.curve) is not some(energy) or is_near_edge(energy)
  })

  finding = try beam_damage.detect(curves_of(energies, alike), tolerance)
  shown = alike[finding.detected].started

  // The sign only counts if it's still there without the faulty ones among its own voters.
  sound = without_faults(energies, voters(scans, shown))
  if beam_damage.detect(curves_of(energies, sound), tolerance) is none { none } else { shown }
}

fn find_damage(energies: [F64], scans: [Scan], tolerance: F64) -> Damage? {
  proved require is_in_order(scans)

  claim if result is some(damage) {
    any scan in scans {
      scan.file == damage.detected_in and damage.since < scan.started
    }
  }

  finding = try beam_damage.detect(curves_of(energies, scans), tolerance)
  Damage {
    since: scans[finding.first_changed].started,
    scans_before: finding.first_changed,
    detected_in: scans[finding.detected].file,
    energy: finding.energy,
    change: finding.change,
  }
}

// In a tie, the record stays as it is.
fn earlier_of(on_record: Damage?, found: Damage?) -> Damage? {
  (some(was), some(now)) = (on_record, found) else return on_record else found
  if now.since < was.since { now } else { was }
}

// The start time of the scan that showed the spot's damage.
fn detected_at(spot: Str, damage: Damage, taken: [Scan]) -> Moment? {
  taken.first_where(scan => {
    scan.spot == spot and scan.file == damage.detected_in and scan.started > damage.since
  })?.started
}

// A spot's scans with faults other than damage, by start time. Where as many scans jump as don't,
// all of them seem to, so a scan with a jump is only rejected if it's odd too.
pub data Faults { odd: OddScans, jumps: Set<Moment> }

fn Faults.include(self, scan: Scan) -> Bool { @odd.has(scan.started) or @jumps.has(scan.started) }

// Damage shows most near the edge, so a scan that's at its worst elsewhere has some other fault. So
// does one with a jump, though that spoils its scaling and may make it worst near the edge too.
pub fn find_faults(energies: [F64], scans: [Scan]) -> Faults {
  var jumps = Set<Moment>(), odd = find_odd(energies, scans, 0.0)
  for at, has_jump in outliers.find_jumps(energies, curves_of(energies, scans)) {
    if has_jump { jumps.add(scans[at].started) }
  }

  odd.retain((started, energy) => not is_near_edge(energy) or jumps.has(started))
  Faults { odd, jumps }
}

fn without_faults(energies: [F64], scans: [Scan]) -> List<Scan> {
  faults = find_faults(energies, scans)
  scans.filter(scan => not faults.include(scan))
}
