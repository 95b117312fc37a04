// Made-up spectra whose true shape is known. Energies are in eV above the edge.

// Coarse steps below the edge, fine ones across it, and coarser ones above.
pub fn energies() -> List<F64> {
  List.filled_by(20, i => -130.0 + 5.0 * F64(i))
    + List.filled_by(160, i => -30.0 + 0.5 * F64(i))
    + List.filled_by(120, i => 50.0 + 2.5 * F64(i))
}

fn peak(energy: F64, center: F64, width: F64) -> F64 {
  (-((energy - center) / width).powi(2)).exp()
}

fn edge(energy: F64) -> F64 { 0.5 + 0.5 * (energy / 3.0).tanh() }

// An edge of height 1, with a small sharp peak before it, a tall one on it and fading ripples.
pub fn absorption(energy: F64) -> F64 {
  ripples = 0.03 * (2.0 * max(energy, 0.0).sqrt()).sin() * (-energy / 100.0).exp()
  edge(energy) * (1.0 + ripples) + 0.1 * peak(energy, -9.0, 1.2) + 0.4 * peak(energy, 8.0, 4.0)
}

// A metal foil's edge, with a shoulder and two humps.
pub fn foil(energy: F64) -> F64 {
  0.4 * edge(2.0 * energy)
    + 0.6 * edge(energy - 9.0)
    + 0.2 * peak(energy, 18.0, 5.0)
    + 0.1 * peak(energy, 32.0, 4.0)
}
