import ./synthetic { Recipe, measure_all }

fn odd_ones(recipes: [Recipe], allowance: F64 = 0.0) -> List<Int> {
  (energies, curves) = measure_all(recipes)
  found = find(energies, curves, allowance)
  List.filled_by(recipes.size, at => at).filter(at => found[at] is not none)
}

test "a scan with a jump stands apart, wherever it comes" {
  var recipes = List.filled_by(each(3, 8), seed => Recipe { seed })
  at = each(0, 1, 2)
  recipes[at].jump = 0.15
  expect odd_ones(recipes) == [at]
  expect odd_ones(recipes, allowance: 0.2) == []
  expect odd_ones(recipes[..2]) == []
}

test "scans that differ only in noise, drift and thickness all agree" {
  count = each(3, 4, 30)
  first_seed = each(0, 100, 200)
  recipes = List.filled_by(count, at => Recipe {
    seed: first_seed + at,
    noise: if at == 1 { 0.05 } else { 0.003 },
    drift: 0.07 * F64(at),
    thickness: 1.0 + 0.02 * F64(at),
  })

  expect odd_ones(recipes) == []
}

test "drift doesn't excuse a scan that differs near the edge" {
  var recipes = List.filled_by(6, at => Recipe { seed: at, stride: 2, drift: 0.3 * F64(at) })
  at = each(0..6)
  recipes[at].damage = 0.08
  expect odd_ones(recipes, allowance: 0.02) == [at]
}
