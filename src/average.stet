// Averages a sample's curves, and estimates how much noise is left.
import bytes { Bytes }
import ./points { near_edge_end }
import ./scan { Curve }
import ./statistics { mean, root_mean_square }

// The energy is in eV above the edge.
pub data Point { energy: F64, value: F64, error: F64, scan_count: Size }

pub data Average {
  scan_count: Size,
  noise: F64,  // the typical error of a point above the edge, as a share of the edge step
  points: List<Point>,
}

pub Average is Bytes

data Reading { value: F64, weight: F64 }

// Quieter curves count for more. Returns none if there are no curves.
pub fn combine(energies: [F64], curves: [Curve]) -> Average? {
  claim (result is none) == curves.is_empty()
  claim if result is some(average) { average.scan_count == curves.size }

  if curves.is_empty() { return none }

  var points = List<Point>(), expected_errors = List<F64>(), observed_errors = List<F64>()
  for at, energy in energies {
    readings = curves.filter_map(curve => {
      Reading { value: try curve.values[at], weight: 1.0 / curve.noise.powi(2) }
    })

    if readings.is_empty() { continue }

    weight = readings.sum(reading => reading.weight)
    value = readings.sum(reading => reading.weight * reading.value) / weight
    scatter = readings.sum(reading => reading.weight * (reading.value - value).powi(2))

    // One error follows from the noise within each curve, and the other from how far the curves
    // disagree, which also shows slow wobbles. The larger is the one to believe.
    expected = 1.0 / weight.sqrt()
    observed = if readings.size > 1 {
      expected * (scatter / F64(readings.size - 1)).sqrt()
    } else {
      expected
    }

    points.push(Point { energy, value, error: max(expected, observed), scan_count: readings.size })
    if energy > near_edge_end {
      expected_errors.push(expected)
      observed_errors.push(observed)
    }
  }

  noise = if expected_errors.is_empty() {
    // Every point above the edge is next to a glitch, so only the curves' own noise is known.
    mean(curves.map(curve => curve.noise))
  } else {
    max(root_mean_square(expected_errors), root_mean_square(observed_errors))
  }

  Average { scan_count: curves.size, noise, points }
}
