// The points of a curve. Energies here, and wherever points are used, are in eV above the edge.

// The value is none for a glitch.
pub data Point { energy: F64, value: F64? }

// The stretch around the edge, where chemical changes show. Lines are fitted outside it.
pub const near_edge_start = -20.0
pub const near_edge_end = 40.0

pub fn is_near_edge(energy: F64) -> Bool { near_edge_start <= energy <= near_edge_end }

// The energy and the value of each point that isn't a glitch.
pub fn readings_of(points: [Point]) -> List<(F64, F64)> {
  points.filter_map(point => (point.energy, try point.value))
}
