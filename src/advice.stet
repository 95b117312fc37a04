// Works out what each sample still needs, and what to do next.
import ./average { Average }
import ./beamtime { Beamtime, Minutes, Sample }
import ./logbook { Logbook, Refusal }
import ./plan { Need, Overheads, Plan, Visit, Wear }
import ./scan_file { Label }
import ./series { Damage, Series }

// It takes this many scans to show a faulty one, or quick damage. So a sample that hasn't been
// measured gets them as a trial, and no target is met with fewer.
const min_scans = 3

// A sample that's short of its target is on hold once this many scans in a row have been rejected.
pub const rejections_for_hold = 3

pub type Step =
  | keep_scanning(spot: Text?)  // none if the sample has no scan on record
  | move_spot
  | change_sample(needs_fresh_spot: Bool)
  | stop(is_every_target_met: Bool)

pub data Advice {
  name_to_check: Text?,  // that of the latest finished scan, if it was rejected for it
  to_check: Text?,       // the sample in the beam, if it's on hold
  next: Step,
  plan: Plan,
  needs: List<Need>,
}

// No target is met on fewer than three scans, however quiet they are.
spec fn is_good_enough(sample: Sample, average: Average?) -> Bool {
  average is some(measured) and measured.noise <= sample.target_noise and measured.scan_count >= 3
}

pub fn is_quiet_enough(sample: Sample, average: Average) -> Bool {
  average.noise <= sample.target_noise
}

pub fn has_met_target(sample: Sample, average: Average?) -> Bool {
  claim result == is_good_enough(sample, average)

  average is some(measured)
    and is_quiet_enough(sample, measured)
    and measured.scan_count >= min_scans
}

// Noise falls with the square root of the number of scans.
fn scans_wanted(sample: Sample, average: Average?) -> Size {
  claim (result == 0) == is_good_enough(sample, average)
  claim (average?.scan_count else 0) + result >= 3

  if has_met_target(sample, average) { return 0 }
  measured = average else return min_scans
  more = F64(measured.scan_count) * ((measured.noise / sample.target_noise).powi(2) - 1.0)

  // The upper limit only stands for "more than could ever be measured".
  max(more.ceil().to_int_clamped(1, 1 << 50), min_scans - measured.scan_count)
}

// Once a spot has been damaged, every spot is expected to last only as long as the worst one did.
// `spots` has the spot of each of the sample's scans, oldest first.
fn wear_of(sample: Sample, damage: Map<Text, Damage>, spots: [Text]) -> Wear? {
  claim if spots.last() is some(spot) and damage.has(spot) {
    result is some(wear) and wear.scans_left_here == 0
  }

  life = (try damage.values().min_by(each => each.scans_before)).scans_before
  current = spots.last() else panic("a damaged sample has been scanned")
  used = spots.count(spot => spot == current)
  Wear {
    scans_left_here: if damage.has(current) { 0 } else { max(life - used, 0) },
    scans_per_spot: life,
    fresh_spots: sample.spots.map(count => Size(max(count - Set.of(spots).size, 0))),
  }
}

fn spots_of(sample: Str, exposures: [Label]) -> List<Text> {
  exposures.filter(label => label.sample == sample).map(label => label.spot)
}

spec fn is_finished(sample: Sample, logbook: Logbook) -> Bool {
  logbook.series.get(sample.name) is some(series) and is_good_enough(sample, series.average)
}

// The claims have their own list of a sample's spots, so that they'd catch a slip in `spots_of`.
spec fn spots_scanned(sample: Str, exposures: [Label]) -> [Text] {
  exposures.filter(label => label.sample == sample).map(label => label.spot)
}

spec fn is_on_damaged_spot(sample: Str, logbook: Logbook, exposures: [Label]) -> Bool {
  logbook.series.get(sample) is some(series)
    and spots_scanned(sample, exposures).last() is some(spot)
    and series.damage.has(spot)
}

// It's the spot of the sample's latest scan, whatever became of that, or none if there's no scan.
spec fn is_latest_spot(spot: Text?, sample: Str, logbook: Logbook) -> Bool {
  if spot is none {
    every label: Label { label.sample != sample or not logbook.is_on_record(label) }
  } else {
    any latest: Label {
      latest.sample == sample
        and latest.spot == spot
        and logbook.is_on_record(latest)
        and every other: Label {
          other.sample != sample
            or not logbook.is_on_record(other)
            or other.started <= latest.started
        }
    }
  }
}

spec fn is_damaged(spot: Text?, sample: Str, logbook: Logbook) -> Bool {
  spot is some(name) and logbook.series.get(sample) is some(series) and series.damage.has(name)
}

// With this many moves, the scans put none on a damaged spot, and leave no spot with more than any
// damaged one gave.
spec fn can_stand(
  sample: Str,
  logbook: Logbook,
  exposures: [Label],
  scans: Int,
  moves: Int,
) -> Bool {
  opaque
  series = logbook.series.get(sample) else return true
  spots = spots_scanned(sample, exposures)
  current = spots.last() else return true
  used = spots.count(spot => spot == current)
  every _, damage in series.damage {
    left_here = if series.damage.has(current) { 0 } else { max(damage.scans_before - used, 0) }
    scans <= left_here + moves * damage.scans_before
  }
}

// The visit has the fewest moves that its scans need, and the sample has room for them.
spec fn has_right_moves(
  visit: Visit,
  sample: Sample,
  logbook: Logbook,
  exposures: [Label],
) -> Bool {
  opaque
  can_stand(sample.name, logbook, exposures, visit.scans, visit.moves)
    and (visit.moves == 0
      or not can_stand(sample.name, logbook, exposures, visit.scans, visit.moves - 1))
    and (visit.moves == 0
      or sample.spots is not some(room)
      or Set.of(spots_scanned(sample.name, exposures)).size + visit.moves <= room)
}

// The planner knows a sample's spots only by its wear, so that has to allow just the right moves.
spec fn is_true_wear(need: Need, sample: Sample, logbook: Logbook, exposures: [Label]) -> Bool {
  opaque
  every visit: Visit {
    if visit.need == need and plan.is_sound(visit) {
      has_right_moves(visit, sample, logbook, exposures)
    }
  }
}

// The step is the plan's first, and goes to a fresh spot just if the current one can't stand a
// scan.
spec fn is_first_step(step: Step, chosen: Plan, logbook: Logbook, exposures: [Label]) -> Bool {
  first = (chosen.stay else chosen.changes.first()) else return step is :stop(_)
  is_spent = not can_stand(first.need.sample, logbook, exposures, 1, 0)
  match step {
    :keep_scanning(_) => chosen.stay is not none and not is_spent
    :move_spot => chosen.stay is not none and is_spent
    :change_sample(needs_fresh_spot) => chosen.stay is none and needs_fresh_spot == is_spent
    :stop(_) => false
  }
}

spec fn has_finished_refusal(refusals: [Refusal], sample: Str, started: Moment) -> Bool {
  any refusal in refusals {
    refusal.label is some(label)
      and label.sample == sample
      and label.started == started
      and not refusal.is_unfinished
  }
}

// A finished scan with this start time was rejected but not dropped, and none from then on was
// averaged or was rejected for beam damage.
spec fn is_latest_rejection(sample: Str, logbook: Logbook, started: Moment) -> Bool {
  is_refused = has_finished_refusal(logbook.refusals, sample, started)
  series = logbook.series.get(sample) else return is_refused
  (is_refused or any scan in series.scans { scan.started == started })
    and every scan in series.scans {
      scan.started < started
        or series.outcome(scan) is :odd(_) | :lookalike(_)
        or (scan.started > started and series.outcome(scan) is :dropped)
    }
}

spec fn ends_in_three_rejections(sample: Str, logbook: Logbook) -> Bool {
  any first: Moment, second: Moment, third: Moment {
    first < second < third
      and is_latest_rejection(sample, logbook, first)
      and is_latest_rejection(sample, logbook, second)
      and is_latest_rejection(sample, logbook, third)
  }
}

spec fn is_held(sample: Sample, logbook: Logbook) -> Bool {
  not is_finished(sample, logbook) and ends_in_three_rejections(sample.name, logbook)
}

// The visit is to a sample that hasn't met its target and isn't on hold, and is timed by that
// sample's scans.
spec fn is_wanted(visit: Visit, beamtime: Beamtime, logbook: Logbook) -> Bool {
  any sample in beamtime.samples {
    sample.name == visit.need.sample
      and sample.scan_seconds == visit.need.scan_seconds
      and not is_finished(sample, logbook)
      and not ends_in_three_rejections(sample.name, logbook)
  }
}

fn dropped_starts(series: Series) -> Set<Moment> {
  claim every started: Moment {
    result.has(started)
      == any scan in series.scans { scan.started == started and series.outcome(scan) is :dropped }
  }

  Set.of(series.scans.filter(scan => series.is_dropped(scan)).map(scan => scan.started))
}

// The start time of the latest scan that was averaged or rejected for beam damage.
fn latest_to_lift_hold(series: Series) -> Moment? {
  claim every scan in series.scans {
    series.outcome(scan) is :odd(_) | :lookalike(_) | :dropped
      or (result is some(latest) and scan.started <= latest)
  }

  claim if result is some(latest) {
    any scan in series.scans {
      scan.started == latest and series.outcome(scan) is :averaged | :damaged
    }
  }

  series.scans.last_where(scan => series.outcome(scan) is :averaged | :damaged)?.started
}

// Counts the sample's finished scans since the last that was averaged or rejected for beam damage.
// A copy has the start time of its scan, so the two count as one, or as none if it's dropped.
fn rejected_in_a_row(sample: Str, logbook: Logbook) -> Size {
  claim (result >= 3) == ends_in_three_rejections(sample, logbook)

  var starts = Set<Moment>()
  for at, refusal in logbook.refusals {
    invariant every started: Moment {
      starts.has(started) == has_finished_refusal(logbook.refusals[..at], sample, started)
    }

    label = refusal.label else continue
    if label.sample == sample and not refusal.is_unfinished { starts.add(label.started) }
  }

  if logbook.series.get(sample) is some(series) {
    starts.extend(series.scans.map(scan => scan.started))
    prove every started: Moment {
      if is_latest_rejection(sample, logbook, started) { starts.has(started) }
    }

    dropped = dropped_starts(series)
    starts.retain(started => not dropped.has(started))
    if latest_to_lift_hold(series) is some(latest) { starts.retain(started => started > latest) }

    prove every started: Moment {
      if is_latest_rejection(sample, logbook, started) { starts.has(started) }
    }
  }

  prove every started: Moment {
    starts.has(started) == is_latest_rejection(sample, logbook, started)
  }

  // These are the three scans that the claim asks for.
  spec times = starts.keys()
  prove if starts.size >= 3 {
    starts.has(times[0])
      and starts.has(times[1])
      and starts.has(times[2])
      and times[0] != times[1]
      and times[1] != times[2]
      and times[0] != times[2]
  }

  starts.size
}

fn need_of(sample: Sample, logbook: Logbook, exposures: [Label]) -> Need {
  claim result.sample == sample.name and result.scan_seconds == sample.scan_seconds
  claim (result.scans_wanted == 0) == is_finished(sample, logbook)
  claim result.scans_done + result.scans_wanted >= 3
  claim result.is_on_hold == is_held(sample, logbook)
  claim if is_on_damaged_spot(sample.name, logbook, exposures) {
    result.wear is some(wear) and wear.scans_left_here == 0
  }

  claim is_true_wear(result, sample, logbook, exposures)
  claim (result.wear?.scans_left_here == 0) == not can_stand(sample.name, logbook, exposures, 1, 0)

  var need = Need {
    sample: sample.name,
    scan_seconds: sample.scan_seconds,
    scans_done: 0,
    scans_wanted: min_scans,
    wear: none,
  }

  if logbook.series.get(sample.name) is some(series) {
    need.scans_done = series.average?.scan_count else 0
    need.scans_wanted = scans_wanted(sample, series.average)
    need.wear = wear_of(sample, series.damage, spots_of(sample.name, exposures))
  }

  need.is_on_hold =
    need.scans_wanted > 0 and rejected_in_a_row(sample.name, logbook) >= rejections_for_hold
  need
}

fn needs_of(beamtime: Beamtime, logbook: Logbook, exposures: [Label]) -> List<Need> {
  claim result.all_distinct(need => need.sample)
  claim every sample in beamtime.samples, need in result {
    if need.sample == sample.name { is_true_wear(need, sample, logbook, exposures) }
  }

  claim every need in result {
    (need.wear?.scans_left_here == 0) == not can_stand(need.sample, logbook, exposures, 1, 0)
  }

  beamtime.samples.map(sample => need_of(sample, logbook, exposures))
}

// The mounted sample needs no change, so the planner is given it apart from the others.
fn plan_around(mounted: Text?, needs: [Need], overheads: Overheads, minutes: Minutes) -> Plan {
  proved require needs.all_distinct(need => need.sample)
  claim result.changes.all_distinct(visit => visit.need.sample)
  claim if result.stay is some(visit) { visit.need.sample == mounted }
  claim every visit in result.changes { visit.need.sample != mounted }
  claim if result.stay is some(visit) { needs.has(visit.need) and plan.is_sound(visit) }
  claim every visit in result.changes { needs.has(visit.need) and plan.is_sound(visit) }

  plan.make(
    needs.first_where(need => need.sample == mounted),
    needs.filter(need => need.sample != mounted),
    overheads,
    minutes,
  )
}

fn starts_with_move(visit: Visit) -> Bool { visit.need.wear?.scans_left_here == 0 }

fn latest_spot(sample: Str, logbook: Logbook) -> Text? {
  claim is_latest_spot(result, sample, logbook)
  claim result == spots_scanned(sample, logbook.exposures()).last()

  spots_of(sample, logbook.exposures()).last()
}

fn next_step(chosen: Plan, needs: [Need], logbook: Logbook) -> Step {
  if chosen.stay is some(visit) {
    if starts_with_move(visit) { return :move_spot }
    return :keep_scanning(latest_spot(visit.need.sample, logbook))
  }

  if chosen.changes.first() is some(visit) {
    :change_sample(starts_with_move(visit))
  } else {
    :stop(needs.all(need => need.scans_wanted == 0))
  }
}

// The sample in the beam is the one that's named, or else that of the latest scan.
fn sample_in_beam(logbook: Logbook, named: Text?) -> Text? {
  claim if named is not none {
    result == named
  } else if result is some(sample) {
    any latest: Label {
      latest.sample == sample and logbook.is_on_record(latest) and every other: Label {
        not logbook.is_on_record(other) or other.started <= latest.started
      }
    }
  } else {
    every label: Label { not logbook.is_on_record(label) }
  }

  named else logbook.exposures().last()?.sample
}

// No finished scan of any sample was started later than the one that was refused.
spec fn is_latest_finished(refusal: Refusal, logbook: Logbook) -> Bool {
  refusal.label is some(label)
    and (every other in logbook.refusals {
      other.is_unfinished or other.label is not some(its) or its.started <= label.started
    })
    and every _, series in logbook.series, scan in series.scans { scan.started <= label.started }
}

// There's a name just if a latest finished scan was rejected for its name, and it's such a scan's.
spec fn is_name_to_check(name: Text?, beamtime: Beamtime, logbook: Logbook) -> Bool {
  if name is none {
    every refusal in logbook.refusals {
      not (refusal.is_misnamed(beamtime) and is_latest_finished(refusal, logbook))
    }
  } else {
    any refusal in logbook.refusals {
      refusal.is_misnamed(beamtime)
        and is_latest_finished(refusal, logbook)
        and refusal.label?.sample == name
    }
  }
}

fn name_to_check(beamtime: Beamtime, logbook: Logbook) -> Text? {
  claim is_name_to_check(result, beamtime, logbook)

  misnamed = logbook.refusals
    .filter(refusal => refusal.is_misnamed(beamtime))
    .filter_map(refusal => refusal.label)

  // In a tie this is the first, as they're listed.
  latest = try misnamed.max_by(label => label.started)
  is_outdated = logbook.series.any(
    (_, series) => series.scans.any(scan => scan.started > latest.started)
  )
    or logbook.refusals.any(refusal => {
      not refusal.is_unfinished and refusal.label is some(label) and label.started > latest.started
    })

  if is_outdated { none } else { latest.sample }
}

pub fn advise(beamtime: Beamtime, logbook: Logbook, minutes: Minutes, named: Text?) -> Advice {
  spec costs = Overheads {
    change_seconds: beamtime.sample_change_seconds,
    move_seconds: beamtime.spot_move_seconds,
  }

  claim plan.total_seconds(result.plan, costs) <= minutes * 60
  claim plan.total_minutes(result.plan) <= minutes and plan.has_true_minutes(result.plan, costs)

  // Any other sample has to be mounted, which takes time, and none is visited twice.
  spec in_beam = sample_in_beam(logbook, named)
  claim if result.plan.stay is some(visit) { visit.need.sample == in_beam }
  claim every visit in result.plan.changes { visit.need.sample != in_beam }
  claim result.plan.changes.all_distinct(visit => visit.need.sample)

  claim if result.plan.stay is some(visit) { is_wanted(visit, beamtime, logbook) }
  claim every visit in result.plan.changes { is_wanted(visit, beamtime, logbook) }

  spec exposures = logbook.exposures()
  claim every sample in beamtime.samples {
    if result.plan.stay is some(visit) and visit.need.sample == sample.name {
      has_right_moves(visit, sample, logbook, exposures)
    }
  }

  claim every sample in beamtime.samples, visit in result.plan.changes {
    if visit.need.sample == sample.name { has_right_moves(visit, sample, logbook, exposures) }
  }

  claim is_first_step(result.next, result.plan, logbook, exposures)

  // Whatever a spot is expected to stand, I'm never sent to one that's known to be damaged.
  claim if result.next is :keep_scanning(_) {
    result.plan.stay is some(visit)
      and not is_on_damaged_spot(visit.need.sample, logbook, exposures)
  }

  // I may not be where the start times say, so I'm told which spot is meant. It isn't a damaged
  // one.
  claim if result.next is :keep_scanning(spot) {
    result.plan.stay is some(visit)
      and is_latest_spot(spot, visit.need.sample, logbook)
      and not is_damaged(spot, visit.need.sample, logbook)
  }

  claim if result.next is :change_sample(false) {
    result.plan.changes.first() is some(visit)
      and not is_on_damaged_spot(visit.need.sample, logbook, exposures)
  }

  // The report's lines about holds are made from these.
  claim result.needs.size == beamtime.samples.size
  claim every at, sample in beamtime.samples {
    result.needs[at].sample == sample.name
      and result.needs[at].is_on_hold == is_held(sample, logbook)
  }

  claim is_name_to_check(result.name_to_check, beamtime, logbook)
  claim result.to_check is none or result.to_check == in_beam
  claim (result.to_check is not none)
    == any sample in beamtime.samples { sample.name == in_beam and is_held(sample, logbook) }

  claim (result.next is :stop(true))
    == every sample in beamtime.samples { is_finished(sample, logbook) }

  mounted = sample_in_beam(logbook, named)
  needs = needs_of(beamtime, logbook, logbook.exposures())
  overheads = Overheads {
    change_seconds: beamtime.sample_change_seconds,
    move_seconds: beamtime.spot_move_seconds,
  }

  chosen = plan_around(mounted, needs, overheads, minutes)
  to_check = needs.first_where(need => need.sample == mounted and need.is_on_hold)?.sample
  Advice {
    name_to_check: name_to_check(beamtime, logbook),
    to_check,
    next: next_step(chosen, needs, logbook),
    plan: chosen,
    needs,
  }
}
