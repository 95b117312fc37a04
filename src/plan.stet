// Shares the remaining minutes among the samples.
//
// A sample's progress is its signal-to-noise ratio as a share of its target's, which grows with the
// square root of its scans. The plan is the one that adds the most progress over all samples.
import ./beamtime { Minutes, ScanSeconds, Seconds }

pub type ScanCount = Size where it >= 1

// What's known of a sample that the beam damages.
pub data Wear {
  scans_left_here: Size,
  scans_per_spot: ScanCount,
  fresh_spots: Size?,  // none if there are as many as it takes
}

pub data Need {
  sample: Text,
  scan_seconds: ScanSeconds,
  scans_done: Size,
  scans_wanted: Size,  // more, to reach the target
  wear: Wear?,
  is_on_hold: Bool = false,  // It gets no time, however many scans it wants.
}

pub data Overheads { change_seconds: Seconds, move_seconds: Seconds }

// A stretch of time that's spent on one sample. Its minutes are rounded up, and include mounting.
pub data Visit { need: Need, scans: ScanCount, moves: Size, minutes: Minutes, progress: F64 }

// First comes more of the sample that's in the beam, and then each of the others is mounted.
pub data Plan { stay: Visit?, changes: List<Visit> }

spec fn working_seconds(visit: Visit, overheads: Overheads) -> Int {
  visit.scans * visit.need.scan_seconds + visit.moves * overheads.move_seconds
}

pub spec fn total_seconds(plan: Plan, overheads: Overheads) -> Int {
  staying = if plan.stay is some(visit) { working_seconds(visit, overheads) } else { 0 }
  staying + plan.changes.sum(visit => overheads.change_seconds + working_seconds(visit, overheads))
}

pub spec fn total_minutes(plan: Plan) -> Int {
  (plan.stay?.minutes else 0) + plan.changes.sum(visit => visit.minutes)
}

spec fn is_rounded_up(minutes: Int, seconds: Int) -> Bool { seconds <= minutes * 60 < seconds + 60 }

// Each visit's minutes are the time that it takes, rounded up. All but the stay begin with a
// change.
pub spec fn has_true_minutes(plan: Plan, overheads: Overheads) -> Bool {
  (plan.stay is not some(visit) or is_rounded_up(visit.minutes, working_seconds(visit, overheads)))
    and every change in plan.changes {
      is_rounded_up(change.minutes, overheads.change_seconds + working_seconds(change, overheads))
    }
}

// The visit is to a sample that isn't on hold. It has no more scans than are wanted, and just
// enough moves that no spot is overexposed.
pub spec fn is_sound(visit: Visit) -> Bool {
  not visit.need.is_on_hold
    and visit.scans <= visit.need.scans_wanted
    and if visit.need.wear is some(wear) {
      visit.scans <= wear.scans_left_here + visit.moves * wear.scans_per_spot
        and (visit.moves == 0
          or visit.scans > wear.scans_left_here + (visit.moves - 1) * wear.scans_per_spot)
        and (if wear.fresh_spots is some(fresh) { visit.moves <= fresh } else { true })
    } else {
      visit.moves == 0
    }
}

spec fn is_possible(visit: Visit, need: Need, overheads: Overheads, minutes: Int) -> Bool {
  visit.need == need
    and is_sound(visit)
    and visit.minutes <= minutes
    and is_rounded_up(visit.minutes, overheads.change_seconds + working_seconds(visit, overheads))
}

pub fn make(mounted: Need?, others: [Need], overheads: Overheads, minutes: Minutes) -> Plan {
  claim total_seconds(result, overheads) <= minutes * 60
  claim total_minutes(result) <= minutes and has_true_minutes(result, overheads)
  claim if result.stay is some(visit) { mounted == visit.need and is_sound(visit) }
  claim every visit in result.changes { others.has(visit.need) and is_sound(visit) }
  claim if others.all_distinct(need => need.sample) {
    result.changes.all_distinct(visit => visit.need.sample)
  }

  best = tabulate(others, overheads, minutes)
  var left = minutes, stay: Visit? = none, changes = List<Visit>()
  if mounted is some(need) {
    stay = best_visit(need, Overheads { ..overheads, change_seconds: 0 }, best[0], left)
    if stay is some(visit) { left -= visit.minutes }
  }

  for at, need in others {
    invariant left >= 0
      and total_seconds(Plan { stay, changes }, overheads) <= (minutes - left) * 60
    invariant total_minutes(Plan { stay, changes }) == minutes - left
    invariant has_true_minutes(Plan { stay, changes }, overheads)
    invariant every visit in changes { others[..at].has(visit.need) }
    invariant if others.all_distinct(each => each.sample) {
      changes.all_distinct(visit => visit.need.sample)
    }

    visit = best_visit(need, overheads, best[at + 1], left) else continue
    left -= visit.minutes
    changes.push(visit)
  }

  // The most rewarding come first, in case the beam is lost.
  changes.sort_by(visit => -visit.progress / F64(visit.minutes))
  Plan { stay, changes }
}

// Row i holds the most progress that needs[i..] can make in each number of minutes.
fn tabulate(needs: [Need], overheads: Overheads, minutes: Minutes) -> List<List<F64>> {
  var best = List.filled(needs.size + 1, List.filled(minutes + 1, 0.0))
  for at in reverse 0..needs.size {
    visits = possible_visits(needs[at], overheads, minutes)
    best[at] = List.filled_by(minutes + 1, left => choose(visits, best[at + 1], left).progress)
  }

  best
}

// `rest` is the most progress that the later samples can make in each number of minutes.
fn best_visit(need: Need, overheads: Overheads, rest: [F64], minutes: Minutes) -> Visit? {
  claim if result is some(visit) { is_possible(visit, need, overheads, minutes) }

  visits = possible_visits(need, overheads, minutes)
  visits[try choose(visits, rest, minutes).visit]
}

data Choice { visit: Int?, progress: F64 }

fn choose(visits: [Visit], rest: [F64], minutes: Int) -> Choice {
  var best = Choice { visit: none, progress: rest[minutes] }
  for at, visit in visits {
    if visit.minutes > minutes { break }
    progress = visit.progress + rest[minutes - visit.minutes]
    if progress > best.progress { best = Choice { visit: at, progress } }
  }

  best
}

// Lists the visits that fit, shortest first, with the most scans for each number of minutes.
fn possible_visits(need: Need, overheads: Overheads, minutes: Minutes) -> List<Visit> {
  claim every visit in result { is_possible(visit, need, overheads, minutes) }

  if need.is_on_hold { return [] }

  var visits = List<Visit>()
  for scans in 1..need.scans_wanted + 1 {
    moves = need.moves_for(scans) else break
    seconds = overheads.change_seconds + scans * need.scan_seconds + moves * overheads.move_seconds
    if seconds > minutes * 60 { break }

    visit = Visit {
      need,
      scans,
      moves,
      minutes: seconds.ceil_div(60),
      progress: need.progress(scans),
    }

    if visits.last()?.minutes == visit.minutes { _ = visits.pop() }
    visits.push(visit)
  }

  visits
}

// Returns none if the sample would run out of fresh spots.
pub fn Need.moves_for(self, scans: Size) -> Size? {
  wear = @wear else return 0
  moves = max(scans - wear.scans_left_here, 0).ceil_div(wear.scans_per_spot)
  if wear.fresh_spots is some(fresh) and moves > fresh { none } else { moves }
}

fn Need.progress(self, scans: Size) -> F64 {
  (F64(@scans_done + scans).sqrt() - F64(@scans_done).sqrt())
    / F64(@scans_done + @scans_wanted).sqrt()
}

pub fn Plan.visits(self) -> List<Visit> {
  if @stay is some(visit) { [visit] + @changes } else { @changes }
}
