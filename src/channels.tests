import ./synthetic { Element, Recipe, glowing }

fn fates_of(
  elements: [Element],
  skipped: [ChannelNumber] = [],
  recipe: Recipe = Recipe { seed: 0 },
) -> Text {
  letters(sum(recipe.rows(), recipe.channels(elements), glowing(), skipped))
}

fn letters(result: Sum) -> Text {
  result.verdicts
    .map(verdict => match verdict.fate {
      :summed => "+"
      :skipped => "s"
      :dead => "d"
      :departing => "x"
    })
    .join("")
}

const good = Element {}
const silent = Element { gain: 0.0, background: 0.0 }
const flat = Element { gain: 0.0 }

test "the good channels' corrected counts are summed, and nothing else is" {
  recipe = Recipe { seed: 0 }
  var channels = recipe.channels([good, good, silent, good, good])
  for edit count in channels[0].corrected { count *= 1.5 }
  channels[3] = Channel { number: 4, problem: :bad_row(9) }

  result = sum(recipe.rows(), channels, glowing(), [4, 30])
  expect letters(result) == "++ds+"
  for at, row in recipe.rows() {
    total = channels[0].corrected[at] + channels[1].corrected[at] + channels[4].corrected[at]
    expect result.rows[at] == Row { ..row, fluorescence: total }
  }

  expect sum(recipe.rows(), channels, glowing(), []) fails :unreadable(:bad_row(9))
}

test "a channel is dead if its raw counts stick for ten points" {
  recipe = Recipe { seed: 0 }
  var channels = recipe.channels([good, good])
  (run, expected) = each((9, "++"), (10, "+d"))
  for edit count in channels[1].counts[200..200 + run] { count = 65535.0 }
  expect letters(sum(recipe.rows(), channels, glowing(), [])) == expected
}

test "a channel is dead if it has too many impossible readings for a scan" {
  recipe = Recipe { seed: 0 }
  var channels = recipe.channels([good, good, good])
  (count, spacing, expected) = each((3, 1, "+++"), (4, 1, "d++"), (15, 7, "+++"), (16, 7, "d++"))
  impossible = each(F64.nan(), F64.infinity())
  for at in 0..count { channels[0].corrected[150 + at * spacing] = impossible }
  expect letters(sum(recipe.rows(), channels, glowing(), [])) == expected
}

test "a channel with no edge is dead just when most of the other live ones have one" {
  expect fates_of([good, flat]) == "+d"
  expect fates_of([good, flat, flat]) == "+++"
  expect fates_of([good, good, flat, flat]) == "++dd"
  expect fates_of([good, good, flat, flat, flat]) == "+++++"
  expect fates_of([good, good, flat, silent, flat, flat], skipped: [5, 6]) == "++ddss"
  expect fates_of([flat, flat, flat, silent]) == "+++d"
}

test "at least one channel has to be summed, and half of those that aren't skipped" {
  expect fates_of([good, silent]) == "+d"
  expect fates_of([good, silent, silent]) fails :too_few_channels(1, 3)
  expect fates_of([good, silent, silent], skipped: [3]) == "+ds"
  expect fates_of([good, good], skipped: [1, 2]) fails :too_few_channels(0, 0)
}
