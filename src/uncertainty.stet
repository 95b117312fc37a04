// A standard error in two grades, which every error that leads to a finding of damage is kept in.
//
// `plain` goes by what's well measured, which is chiefly a scan's noise above the edge. `full` also
// allows for what's only roughly known, such as more noise near the edge and below it. So `plain`
// weighs the scans when a change is sized, but the change has to stand out from `full` too.
pub data Uncertainty { plain: F64, full: F64 }

// An error that's the same in both grades.
pub fn Uncertainty.new(error: F64) -> Uncertainty { Uncertainty { plain: error, full: error } }

pub fn Uncertainty.times(self, factor: F64) -> Uncertainty {
  Uncertainty { plain: @plain * factor.abs(), full: @full * factor.abs() }
}

// The uncertainty of the sum of two independent errors.
pub fn Uncertainty.plus(self, other: Uncertainty) -> Uncertainty {
  Uncertainty { plain: @plain.hypot(other.plain), full: @full.hypot(other.full) }
}

expect Uncertainty { plain: 0.0, full: 1.5 }.times(-2.0).plus(Uncertainty(4.0))
  == Uncertainty { plain: 4.0, full: 5.0 }
