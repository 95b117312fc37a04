const ten_and_one = Overheads { change_seconds: 600, move_seconds: 60 }

fn need_of(sample: Str, scans_done: Size, scans_wanted: Size, wear: Wear? = none) -> Need {
  Need { sample, scan_seconds: 300, scans_done, scans_wanted, wear }
}

fn outline(plan: Plan) -> List<Text> {
  plan.visits().map(visit => "{visit.need.sample} {visit.scans} {visit.moves} {visit.minutes}")
}

test "with time to spare, each sample gets just what it wants" {
  others = [need_of("done", 9, 0), need_of("far", 1, 20), need_of("new", 0, 3)]
  expect outline(make(need_of("here", 4, 2), others, ten_and_one, 2880))
    == ["here 2 0 10", "new 3 0 25", "far 20 0 110"]
}

test "a change is only made if there's time to scan after it" {
  expect outline(make(need_of("done", 9, 0), [need_of("new", 0, 3)], ten_and_one, 14)) == []
  expect outline(make(need_of("done", 9, 0), [need_of("new", 0, 3)], ten_and_one, 15))
    == ["new 1 0 15"]
}

test "a sample that gains little from more scans gives way" {
  expect outline(make(need_of("slow", 100, 900), [need_of("quick", 1, 4)], ten_and_one, 35))
    == ["slow 1 0 5", "quick 4 0 30"]
}

test "a fragile sample moves on until its spots run out" {
  wear = Wear { scans_left_here: 1, scans_per_spot: 3, fresh_spots: 2 }
  expect outline(make(need_of("fragile", 5, 50, wear), [], ten_and_one, 600)) == ["fragile 7 2 37"]
}

test "two days of one-second scans" {
  endless = Need { ..need_of("a", 1, 1 << 50), scan_seconds: 1 }
  expect outline(make(endless, [], ten_and_one, 2880)) == ["a 172800 0 2880"]
  expect outline(make(endless, [endless], ten_and_one, 0)) == []
}

type Few = Int where 0 <= it <= 5
type UpToAnHour = Int where 0 <= it <= 60
data Drawn { length: Few, done: Few, wanted: Few, wear: (Few, Few, Few?)? }

fn Drawn.need(self, sample: Str) -> Need {
  wear = @wear.map(((left, life, fresh)) => {
    Wear {
      scans_left_here: left,
      scans_per_spot: life + 1,
      fresh_spots: fresh.map(count => Size(count)),
    }
  })

  Need { sample, scan_seconds: 30 + 90 * @length, scans_done: @done, scans_wanted: @wanted, wear }
}

// Acts out the scans one at a time. Returns the whole minutes, or none if they can't be done.
fn model_minutes(need: Need, scans: Int, is_mounted: Bool) -> Int? {
  if scans == 0 { return 0 }
  var seconds = if is_mounted { 0 } else { 600 }
  var left = need.wear?.scans_left_here else 99
  var moves = 0
  for _ in 0..scans {
    if left == 0 and need.wear is some(wear) {
      if wear.fresh_spots == moves { return none }
      moves += 1
      seconds += 60
      left = wear.scans_per_spot
    }

    left -= 1
    seconds += need.scan_seconds
  }

  (seconds + 59) / 60
}

fn model_share(need: Need, scans: Int) -> F64 {
  if scans == need.scans_wanted { return 1.0 }
  (F64(need.scans_done + scans) / F64(need.scans_done + need.scans_wanted)).sqrt()
}

// Returns the sum of the shares of their targets that the samples reach, or none if it won't fit.
fn model_score(needs: [Need], counts: [Int], minutes: Int) -> F64? {
  var total = 0, score = 0.0
  for at, need in needs {
    total += try model_minutes(need, counts[at], at == 0)
    score += model_share(need, counts[at])
  }

  if total <= minutes { score } else { none }
}

test "no other plan that fits does better" (a: Drawn, b: Drawn, c: Drawn, minutes: UpToAnHour) {
  needs = [a.need("a"), b.need("b"), c.need("c")]
  visits = make(needs[0], needs[1..], ten_and_one, minutes).visits()
  counts = needs.map(need => visits.filter(visit => visit.need == need).sum(visit => visit.scans))
  score = model_score(needs, counts, minutes) else panic("the plan doesn't fit")

  for i in 0..=a.wanted {
    for j in 0..=b.wanted {
      for k in 0..=c.wanted {
        if model_score(needs, [i, j, k], minutes) is some(other) { expect other <= score + 1e-9 }
      }
    }
  }
}
