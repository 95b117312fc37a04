// Judges all of a sample's scans in the light of each other. `judge` has the stages, and says which
// scans vote in each.
import ./comparison { OddScans, find_odd }
import ./lookalikes { Matches, blames_earlier_damage }
import ./series { Scan, is_in_order }
import ./spots { DamageBySpot, examine, find_faults, is_damaged, is_recount }

// Only the damage carries over to the next judgement. Scans are named by their start times.
pub data Judgement {
  damage: DamageBySpot,
  lookalikes: Map<Moment, Text>,  // each with the damaged spot
  odd: OddScans,
}

pub spec fn keeps_damage(before: DamageBySpot, after: DamageBySpot) -> Bool {
  every spot, was in before { after.get(spot) is some(now) and now.since <= was.since }
}

pub spec fn is_dated_in_time(damage: DamageBySpot, known: DamageBySpot, scans: [Scan]) -> Bool {
  every spot, now in damage {
    (known.get(spot) is some(was) and is_recount(was, now)) or any scan in scans {
      scan.spot == spot and scan.file == now.detected_in and now.since < scan.started
    }
  }
}

// Whatever damage has been found in a spot's scans, that spot has it or earlier damage on record.
pub spec fn has_all_found(damage: DamageBySpot) -> Bool {
  every spots.find_damage(_, scans, _) returned found {
    found is not some(new) or every scan in scans {
      damage.get(scan.spot) is some(now) and now.since <= new.since
    }
  }
}

// Scans may differ by `tolerance`, as a share of the edge step. Dropped ones vote in no stage.
pub fn judge(
  energies: [F64],
  scans: [Scan],
  dropped_files: Set<Text>,
  on_record: DamageBySpot,
  tolerance: F64,
) -> Judgement {
  proved require is_in_order(scans)

  claim keeps_damage(on_record, result.damage)
  claim is_dated_in_time(result.damage, on_record, scans)
  claim has_all_found(result.damage)
  claim blames_earlier_damage(result.lookalikes, result.damage)

  // 1. Each spot is examined for damage, and for scans that seem faulty. Its own scans vote, up to
  //    the one that showed its damage.
  Examined { damage, suspects } =
    examine_spots(energies, scans, dropped_files, on_record, tolerance)

  // 2. Scans that follow damage are matched with the damaged ones. The scans from before it say
  //    what's good, apart from the suspects.
  var voters = scans.filter(scan => not dropped_files.has(scan.file))
  matches = lookalikes.find(energies, voters, damage, suspects, tolerance)

  // 3. A suspect is cleared if it only seemed faulty beside lookalikes. Its spot's scans vote once
  //    more, without those or the damaged ones.
  voters.retain(scan => not is_damaged(scan, damage) and not matches.alike.has(scan.started))
  faulty = confirm_suspects(energies, voters, suspects, matches.spots)

  // 4. The scans that are left vote on each other, across all the spots.
  voters.retain(scan => not faulty.has(scan.started))
  outvoted = find_outvoted(energies, voters, matches, tolerance)

  Judgement { damage, lookalikes: matches.alike, odd: joined(faulty, outvoted) }
}

data Examined { damage: DamageBySpot, suspects: OddScans }

fn examine_spots(
  energies: [F64],
  scans: [Scan],
  dropped_files: Set<Text>,
  on_record: DamageBySpot,
  tolerance: F64,
) -> Examined {
  proved require is_in_order(scans)

  claim keeps_damage(on_record, result.damage)
  claim is_dated_in_time(result.damage, on_record, scans)
  claim has_all_found(result.damage)

  var damage = copy on_record, suspects = Map<Moment, F64>()
  for spot in Set.of(scans.map(scan => scan.spot)) {
    findings = examine(spot, energies, scans, dropped_files, damage.get(spot), tolerance)
    if findings.damage is some(earliest) { damage[spot] = earliest }
    suspects = joined(suspects, findings.faulty)
  }

  Examined { damage, suspects }
}

// Returns the suspects, without those that a second vote at one of these spots clears.
fn confirm_suspects(
  energies: [F64],
  voters: [Scan],
  take suspects: OddScans,
  spots_with_lookalikes: Set<Text>,
) -> OddScans {
  for spot in spots_with_lookalikes {
    here = voters.filter(scan => scan.spot == spot)
    faults = find_faults(energies, here)
    for scan in here {
      if not faults.odd.has(scan.started) { _ = suspects.swap_remove(scan.started) }
    }
  }

  suspects
}

// A scan that leans toward a spot's damaged ones has no vote on the scans from before that damage.
fn find_outvoted(energies: [F64], voters: [Scan], matches: Matches, tolerance: F64) -> OddScans {
  var odd = find_odd(energies, voters, tolerance)
  latest_damage = matches.latest_leaned_toward else return odd
  if odd.is_empty() { return odd }

  impartial = voters.filter(scan => not matches.leaning.has(scan.started))
  still_odd = find_odd(energies, impartial, tolerance)
  odd.retain((started, _) => {
    started > latest_damage or matches.leaning.has(started) or still_odd.has(started)
  })

  odd
}

fn joined(take odd: OddScans, more: OddScans) -> OddScans {
  for started, energy in more { odd[started] = energy }
  odd
}
