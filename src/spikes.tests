import ./synthetic { Recipe, Steps, measure_all }

// Returns how many points each of five curves loses, when these amounts are added from 2 eV on.
fn losses(added: fn(Int) -> List<F64>) -> List<Int> {
  recipes = List.filled_by(5, seed => Recipe { seed, noise: 0.002, steps: Steps { across: 2.0 } })
  (energies, whole) = measure_all(recipes)
  start = energies.partition_point(energy => energy < 1.0)
  var curves = copy whole
  for at, edit curve in curves {
    for i, amount in added(at) {
      curve.values[start + i] = curve.values[start + i].map(value => value + amount)
    }
  }

  kept = set_aside_by_other_scans(energies, curves)
  List.filled_by(5, at => {
    kept[at].values.count(value => value is none) - whole[at].values.count(value => value is none)
  })
}

test "a lone point that's far from the other curves is set aside, wherever its curve comes" {
  (spiked, height) = (each(0..5), each(-0.1, 0.06, 3.0))
  expect losses(at => if at == spiked { [height] } else { [] })
    == List.filled_by(5, at => Int(at == spiked))
}

test "a change that's wider, that goes on or that every curve has isn't a spike" {
  expect losses(at => if at == 0 { [0.05, 0.2, 0.05] } else { [] }) == [0, 0, 0, 0, 0]
  expect losses(at => [0.1 * F64(at)]) == [0, 0, 0, 0, 0]
  expect losses(at => if at >= 2 { [0.2] } else { [] }) == [0, 0, 0, 0, 0]
  expect losses(_ => [0.2]) == [0, 0, 0, 0, 0]
}
