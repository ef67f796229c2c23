// A drawing's limits in the tool's units, before anything is rounded.
import ./real { Real }
import ./tolerance { Tolerance }

// The two limits of `between` may come in either order.
pub type Limits = unstated | minimum(Real) | maximum(Real) | between(Real, Real)

// The same limits as fractions, which are on their inner side if there's pi in them.
pub fn Limits.tolerance(self) -> Tolerance {
  match self {
    :unstated => Tolerance {}
    :minimum(limit) => Tolerance.minimum(limit.bounds())
    :maximum(limit) => Tolerance.maximum(limit.bounds())
    :between(a, b) => Tolerance.between(a.bounds(), b.bounds())
  }
}

// Unlike `tolerance`, this takes in a size that's exactly on a limit with pi in it.
pub fn Limits.surely_contain(self, size: Real) -> Bool {
  match self {
    :unstated => true
    :minimum(limit) => limit.is_surely_at_most(size)
    :maximum(limit) => size.is_surely_at_most(limit)
    :between(a, b) => (a.is_surely_at_most(size) or b.is_surely_at_most(size))
      and (size.is_surely_at_most(a) or size.is_surely_at_most(b))
  }
}
