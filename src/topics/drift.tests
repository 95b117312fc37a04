// Drift in the energy scale neither passes for damage nor hides it.
import server/scenarios
import ../main { expect_true_curve, finish_scan, output_of, update, with_visit }
import ../series { Place, outcomes, reviewed }
import ../synthetic { Peak, Recipe, Ripples, Steps }

type RippleHeight = Int where 10 <= it <= 20
type RipplePhase = Int where 0 <= it <= 12
type CoarseStep = Int where 1 <= it <= 10
type StepsAbove = Int where 25 <= it <= 40

// The ripples of a sample and its foil, and the steps that they're scanned with.
data Setup {
  percent: RippleHeight,
  half_radians: RipplePhase,
  foil_half_radians: RipplePhase,
  is_sparse_below: Bool,
  has_half_steps: Bool,
  step_above: CoarseStep,
  steps_above: StepsAbove,
}

fn Setup.recipe(self, seed: Int, drift: F64) -> Recipe {
  steps = Steps {
    below: if @is_sparse_below { 10.0 } else { 5.0 },
    across: if @has_half_steps { 0.5 } else { 1.0 },
    above: F64(@step_above),
    end: F64(40 + max(@step_above * @steps_above, 60)),
  }

  ripples = Ripples { height: F64(@percent) / 100.0, phase: F64(@half_radians) / 2.0 }
  foil_ripples = Ripples { ..ripples, phase: F64(@foil_half_radians) / 2.0 }
  Recipe { seed, noise: 0.002, drift, steps, ripples, foil_ripples }
}

type TenthsOfEv = Int where -95 <= it <= 95

// The energy scale leaps after the first scan, and then creeps on until the eighth.
fn drift_of(at: Int, leap: TenthsOfEv, last: TenthsOfEv) -> F64 {
  tenths = if at == 0 { 0.0 } else { F64(leap) + F64((last - leap) * (at - 1)) / 6.0 }
  tenths / 10.0
}

fn drifting(setup: Setup, leap: TenthsOfEv, last: TenthsOfEv) -> List<Recipe> {
  List.filled_by(8, at => setup.recipe(at, drift_of(at, leap, last)))
}

test "drift neither passes for damage nor hides it, with fine steps across the edge" (
  setup: Setup,
  leap: TenthsOfEv,
  last: TenthsOfEv,
) {
  var recipes = drifting(setup, leap, last)
  expect reviewed(recipes).damage.is_empty()
  expect reviewed([Recipe { ..recipes[0], noise: 0.03 }] + recipes[1..]).damage.is_empty()

  for at, edit recipe in recipes { recipe.damage = 0.018 * F64(at) }
  expect reviewed(recipes).damage.has("A")
}

type SteadyDrift = Int where -20 <= it <= 20
type AboveEdge = Int where 40 <= it <= 100
type UsualSetup = Setup where it.step_above <= 5

test "sound scans are all averaged, though they drift steadily or one has lost a reading" (
  setup: UsualSetup,
  tenths: SteadyDrift,
  lost: (Place, AboveEdge)?,
) {
  var recipes = List.filled_by(8, at => setup.recipe(at, F64(tenths * at) / 70.0))
  if lost is some((at, energy)) { recipes[at].lost_at = F64(energy) }
  expect outcomes(reviewed(recipes)) == "aaaaaaaa"
}

test "a large drift isn't damage, though it takes the fine steps away from the last band" {
  (steps, ripples) = (Steps { above: 10.0, end: 300.0 }, Ripples { height: 0.17 })
  recipes = List.filled_by(8, at => Recipe {
    seed: at,
    noise: 0.002,
    drift: -1.25 * F64(at),
    steps,
    ripples,
  })

  expect reviewed(recipes).damage.is_empty()
}

test "a large drift isn't damage, though it tilts the background of a short scan's reference" {
  (steps, foil_ripples) =
    (Steps { above: 1.0, end: 100.0 }, Ripples { height: 0.2, phase: each(0.0, 1.5, 3.0, 4.5) })
  drift = each(-1.25, 1.25)
  recipes = List.filled_by(8, at => Recipe {
    seed: at,
    noise: 0.002,
    drift: drift * F64(at),
    steps,
    foil_ripples,
  })

  expect reviewed(recipes, tolerance: 0.01).damage.is_empty()
}

test "drift isn't damage after a first scan that's far noisier than the rest" {
  (steps, ripples, first_seed) = (Steps {}, Ripples { height: 0.17 }, each(0..40))
  var recipes = List.filled_by(8, at => Recipe {
    seed: 100 + at,
    noise: 0.002,
    drift: -0.6 * F64(at),
    steps,
    ripples,
  })

  recipes[0] = Recipe { ..recipes[0], seed: first_seed, noise: 0.04 }
  expect reviewed(recipes).damage.is_empty()
}

test "a long drift isn't damage, though each scan is scaled by other points of a noisy first one" {
  setup = Setup {
    percent: 15,
    half_radians: 10,
    foil_half_radians: 0,
    is_sparse_below: true,
    has_half_steps: true,
    step_above: 2,
    steps_above: 40,
  }

  var recipes = drifting(setup, -91, 0)
  recipes[0].noise = 0.03
  expect reviewed(recipes).damage.is_empty()
}

// With these steps, the ripples pass for noise in all but the first scan.
test "damage is found against a first scan that's far quieter than the rest" {
  setup = Setup {
    percent: 15,
    half_radians: 1,
    foil_half_radians: 0,
    is_sparse_below: false,
    has_half_steps: false,
    step_above: 10,
    steps_above: 25,
  }

  var recipes = drifting(setup, 20, 21)
  for at, edit recipe in recipes { recipe.damage = 0.018 * F64(at) }
  expect outcomes(reviewed(recipes)) == "aadddddd"
}

test "a drift of 1 eV isn't damage, though the peak is three edge steps high and 3 eV wide" {
  (steps, peak) =
    (Steps { across: 1.0, above: 1.0 }, Peak { height: 3.0, center: F64(each(0..16)) })
  recipes =
    List.filled_by(8, at => Recipe { seed: at, noise: 0.002, drift: F64(at) / 7.0, steps, peak })
  expect outcomes(reviewed(recipes)) == "aaaaaaaa"
}

type PeakHeight = Int where 1 <= it <= 20     // in halves of the edge step
type PeakCenter = Int where -50 <= it <= 250  // in tenths of an eV
type PeakWidth = Int where 6 <= it <= 12      // in halves of a step

data Narrow {
  height: PeakHeight,
  center: PeakCenter,
  width: PeakWidth,
  has_tails: Bool,
  has_half_steps: Bool,
}

fn Narrow.recipe(self, seed: Int, drift: F64) -> Recipe {
  steps = Steps { across: if @has_half_steps { 0.5 } else { 1.0 }, above: 1.0 }
  peak = Peak {
    height: F64(@height) / 2.0,
    center: F64(@center) / 10.0,
    width: steps.across * F64(@width) / 2.0,
    has_tails: @has_tails,
  }

  Recipe { seed, noise: 0.002, drift, steps, peak }
}

fn Narrow.drifting(self, leap: TenthsOfEv, last: TenthsOfEv) -> List<Recipe> {
  List.filled_by(8, at => @recipe(at, drift_of(at, leap, last)))
}

test "with any peak that's three steps wide, drift neither passes for damage nor hides it" (
  narrow: Narrow,
  leap: TenthsOfEv,
  last: TenthsOfEv,
) {
  var recipes = narrow.drifting(leap, last)
  expect reviewed(recipes).damage.is_empty()

  for at, edit recipe in recipes { recipe.peak.height *= 1.0 - 0.05 * F64(at) }
  expect reviewed(recipes).damage.has("A")
}

test "small peaks that crowd the edge aren't taken for noise, which would hide their damage" {
  narrow = Narrow { height: 1, center: -48, width: 6, has_tails: false, has_half_steps: false }
  var recipes = narrow.drifting(0, 0)
  for at, edit recipe in recipes { recipe.peak.height *= 1.0 - 0.05 * F64(at) }
  expect outcomes(reviewed(recipes)) == "aaaddddd"
}

test "the top of a narrow peak isn't a spike for being flattened in the other scans" {
  narrow = Narrow { height: 1, center: 249, width: 6, has_tails: true, has_half_steps: false }
  points = reviewed(narrow.drifting(5, 1)).average?.points else panic("they're averaged")
  expect points.all(point => not (20.0 < point.energy < 30.0) or point.scan_count == 8)
}

// A longer drift takes the coarse steps below the edge onto the peak's tail.
test "with any peak that's three steps wide, a drift of up to 2 eV costs no scan or point" (
  narrow: Narrow,
  leap: SteadyDrift,
  last: SteadyDrift,
) {
  series = reviewed(narrow.drifting(leap, last))
  expect outcomes(series) == "aaaaaaaa"

  // The small peak at -9 eV may lose its top, since it's only 2 eV wide.
  points = series.average?.points else panic("they're averaged")
  expect points.count(point => -7.0 < point.energy <= 40.0 and point.scan_count == 8)
    == series.energies.count(energy => -7.0 < energy <= 40.0)
}

test "the printed curve is the sample's true one, however the scans drifted" with scenarios {
  with_visit(() => {
    for minute in 0..9 {
      finish_scan("iron", "A", minute, Recipe { seed: minute, drift: 0.3 * F64(minute) })
    }

    _ = output_of(update)
    expect_true_curve()
  })
}

test "a shift that rounds to zero is printed without a sign" with scenarios {
  with_visit(() => {
    for minute in 0..9 { finish_scan("iron", "A", minute, Recipe { seed: minute }) }
    _ = output_of(update)
    shifts = output_of("visit scans").lines().filter_map(line => line.words().get(3))
    expect shifts.has("0.00") and not shifts.has("-0.00")
  })
}

test "an unchanging sample's scans are all averaged, with coarse steps outside the edge"
    with scenarios {
  (steps, count, drift) = each(
    (Steps { below: 10.0, across: 2.0 }, 4, -0.01),
    (Steps {}, 8, 0.0),
    (Steps {}, 8, 1.0),
    (Steps {}, 8, -1.0),
    (Steps { above: 3.0, end: 200.0 }, 8, 2.0),
    (Steps { above: 3.0, end: 200.0 }, 8, -2.0),
  )
  with_visit(() => {
    for at in 0..count {
      finish_scan("iron", "A", at, Recipe {
        seed: at,
        noise: 0.002,
        drift: drift * F64(at) / F64(count - 1),
        steps,
        ripples: Ripples { height: 0.17 },
      })
    }

    output = output_of(update)
    expect not output.contains("Beam damage") and not output.contains("Rejected")
    expect output.contains("iron: {count} scans averaged")
  })
}
