import random
import ./synthetic { Element, Recipe, Ripples, Steps, glowing }

fn fates_of(
  elements: [Element],
  skipped: [ChannelNumber] = [],
  recipe: Recipe = Recipe { seed: 0 },
) -> Text {
  letters(sum(recipe.rows(), recipe.channels(elements), glowing(), skipped))
}

fn letters(result: Sum) -> Text {
  result.verdicts
    .map(verdict => match verdict.fate {
      :summed => "+"
      :skipped => "s"
      :dead => "d"
      :departing => "x"
    })
    .join("")
}

const good = Element {}
const silent = Element { gain: 0.0, background: 0.0 }
const flat = Element { gain: 0.0 }

test "the good channels' corrected counts are summed, and nothing else is" {
  recipe = Recipe { seed: 0 }
  var channels = recipe.channels([good, good, silent, good, good])
  for edit count in channels[0].corrected { count *= 1.5 }
  channels[3] = Channel { number: 4, problem: :bad_row(9) }

  result = sum(recipe.rows(), channels, glowing(), [4, 30])
  expect letters(result) == "++ds+"
  for at, row in recipe.rows() {
    total = channels[0].corrected[at] + channels[1].corrected[at] + channels[4].corrected[at]
    expect result.rows[at] == Row { ..row, fluorescence: total }
  }

  expect sum(recipe.rows(), channels, glowing(), []) fails :unreadable(:bad_row(9))
}

test "a channel is dead if its raw counts stick for ten points" {
  recipe = Recipe { seed: 0 }
  var channels = recipe.channels([good, good])
  (run, expected) = each((9, "++"), (10, "+d"))
  for edit count in channels[1].counts[200..200 + run] { count = 65535.0 }
  expect letters(sum(recipe.rows(), channels, glowing(), [])) == expected
}

test "a channel is dead if it has too many impossible readings for a scan" {
  recipe = Recipe { seed: 0 }
  var channels = recipe.channels([good, good, good])
  (count, spacing, expected) = each((3, 1, "+++"), (4, 1, "d++"), (15, 7, "+++"), (16, 7, "d++"))
  impossible = each(F64.nan(), F64.infinity())
  for at in 0..count { channels[0].corrected[150 + at * spacing] = impossible }
  expect letters(sum(recipe.rows(), channels, glowing(), [])) == expected
}

test "a channel with no edge is dead just when most of the other live ones have one" {
  expect fates_of([good, flat]) == "+d"
  expect fates_of([good, flat, flat]) == "+++"
  expect fates_of([good, good, flat, flat]) == "++dd"
  expect fates_of([good, good, flat, flat, flat]) == "+++++"
  expect fates_of([good, good, flat, silent, flat, flat], skipped: [5, 6]) == "++ddss"
  expect fates_of([flat, flat, flat, silent]) == "+++d"
}

test "at least one channel has to be summed, and half of those that aren't skipped" {
  expect fates_of([good, silent]) == "+d"
  expect fates_of([good, silent, silent]) fails :too_few_channels(1, 3)
  expect fates_of([good, silent, silent], skipped: [3]) == "+ds"
  expect fates_of([good, good], skipped: [1, 2]) fails :too_few_channels(0, 0)
}

// Few points, and strong ripples, make a channel's scale as uncertain as it gets.
fn coarse(seed: Int) -> Recipe {
  Recipe { seed, steps: Steps { below: 10.0, across: 2.0 }, ripples: Ripples { height: 0.17 } }
}

test "a channel with a peak departs, wherever that is, once three are left" {
  recipe = each(Recipe { seed: 0 }, coarse(0))

  // It's wider than the coarsest step, since the top of a narrower one is set aside as a spike.
  peak_at = each(-60.0, 0.0, 20.0, 70.0, 140.0)
  peaked = Element { peak: each(0.3, -0.3), peak_at, peak_width: 15.0 }
  expect fates_of([good, peaked, good], recipe: recipe) == "+x+"
  expect fates_of([good, peaked], recipe: recipe) == "++"
  expect fates_of([good, peaked, flat, good], [4], recipe) == "++ds"
}

test "several channels may depart, unless half of them do so alike" {
  (early, late) = (Element { peak: 0.4, peak_at: 70.0 }, Element { peak: 0.4, peak_at: 130.0 })
  recipe = each(Recipe { seed: 0 }, coarse(0))
  expect fates_of([early, good, late, good], recipe: recipe) == "x+x+"
  expect fates_of([early, early, early, good, good, good, good], recipe: recipe) == "xxx++++"
  expect fates_of([early, Element { ..early, peak: 2.0 }, good, good], recipe: recipe) == "xx++"
  expect fates_of([early, early, good, good], recipe: recipe) == "++++"
  expect fates_of([early, good, good, silent, silent], recipe: recipe) fails :too_few_channels(2, 5)
}

test "near the edge a channel may differ by the damage tolerance, as a scan may" {
  quiet = Element { noise: 0.0005 }
  (peak, peak_at, expected) = each((0.015, 15.0, "+++"), (0.04, 15.0, "++x"), (0.015, 150.0, "++x"))
  expect fates_of([quiet, quiet, Element { ..quiet, peak, peak_at }]) == expected
}

test "a channel that's full of spikes departs, once three are left" {
  recipe = Recipe { seed: 0 }
  var channels = recipe.channels([good, good, good])

  // Spikes that are much closer together count as noise, as they do in a scan.
  for at in 0..20 { channels[0].corrected[5 + 15 * at] *= 2.0 }
  expect letters(sum(recipe.rows(), channels, glowing(), [])) == "x++"
  expect letters(sum(recipe.rows(), channels, glowing(), [3])) == "++s"
}

test "another gain, a straight background, plain noise or a lone spike isn't a departure" {
  count = each(3, 4, 7)
  for seed in 0..100 {
    var rng = random.new(seed)
    recipe = if seed % 4 == 0 { Recipe { seed } } else { coarse(seed) }
    var channels = recipe.channels(List.filled_by(count, _ => synthetic.sound_element(edit rng)))
    spiked = rng.below(channels[0].corrected.size)
    channels[0].corrected[spiked] += 1000.0 * F64(10).pow(3.0 * rng.float() - 2.0)
    expect letters(sum(recipe.rows(), channels, glowing(), [])) == "+".repeat(count)
  }
}

test "a spike on the edge itself isn't a departure, however quiet the channels are" {
  recipe = coarse(0)
  var channels = recipe.channels(List.filled(3, Element { noise: 0.0001 }))
  channels[1].corrected[each(15..25)] += each(-300.0, 100.0, 300.0)
  expect letters(sum(recipe.rows(), channels, glowing(), [])) == "+++"
}
