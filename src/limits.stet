// A drawing's limits in the tool's units, before anything is rounded.
import ./bounds { pi_bounds }
import ./rational { Rational }
import ./real { Real }
import ./tolerance { Tolerance }

// The two limits of `between` may come in either order.
pub type Limits = unstated | minimum(Real) | maximum(Real) | between(Real, Real)

// The limits for one value of pi.
pub spec type Span = unstated | minimum(Rational) | maximum(Rational) | between(Rational, Rational)

pub spec fn Span.allows(self, size: Rational) -> Bool {
  opaque
  match self {
    :unstated => true
    :minimum(limit) => limit.is_at_most(size)
    :maximum(limit) => size.is_at_most(limit)
    :between(a, b) => size.is_between(a, b)
  }
}

pub spec fn Limits.at(self, pi: Rational) -> Span {
  opaque
  match self {
    :unstated => :unstated
    :minimum(limit) => :minimum(limit.at(pi))
    :maximum(limit) => :maximum(limit.at(pi))
    :between(a, b) => :between(a.at(pi), b.at(pi))
  }
}

pub spec fn Limits.have_pi(self) -> Bool {
  match self {
    :unstated => false
    :minimum(limit) | :maximum(limit) => limit.has_pi()
    :between(a, b) => a.has_pi() or b.has_pi()
  }
}

// Whether pi's 40 places are enough to show that `size` is within the limits.
pub spec fn Limits.surely_allow(self, size: Rational) -> Bool {
  opaque
  match self {
    :unstated => true
    :minimum(limit) => limit.greatest().is_at_most(size)
    :maximum(limit) => size.is_at_most(limit.least())
    :between(a, b) => (a.greatest().is_at_most(size) or b.greatest().is_at_most(size))
      and (size.is_at_most(a.least()) or size.is_at_most(b.least()))
  }
}

// That's never so of a size outside them. Without pi, it's so of every size inside them.
pub proof fn sureness_is_right(limits: Limits, size: Rational, pi: Rational) {
  about limits.surely_allow(size), limits.at(pi)
  claim if limits.surely_allow(size) and pi_bounds.holds(pi) { limits.at(pi).allows(size) }
  claim if not limits.have_pi() { limits.surely_allow(size) == limits.at(pi).allows(size) }
}

// Nothing is rounded, so pi can cancel between a limit and `shift`.
pub fn Limits.plus(self, shift: Real) -> Limits {
  claim every size: Rational, pi: Rational {
    result.at(pi).allows(size.plus(shift.at(pi))) == @at(pi).allows(size)
  } by {
    shift_keeps_order(size, shift.at(pi))
  }

  claim if result.have_pi() { @have_pi() or shift.has_pi() }

  match self {
    :unstated => :unstated
    :minimum(limit) => :minimum(limit.plus(shift))
    :maximum(limit) => :maximum(limit.plus(shift))
    :between(a, b) => :between(a.plus(shift), b.plus(shift))
  }
}

proof fn shift_keeps_order(size: Rational, shift: Rational) {
  claim every limit: Rational {
    limit.plus(shift).is_at_most(size.plus(shift)) == limit.is_at_most(size)
      and size.plus(shift).is_at_most(limit.plus(shift)) == size.is_at_most(limit)
  } by {
    rational.sums_keep_order(limit, size, shift)
    rational.sums_keep_order(size, limit, shift)
  }
}

// The same limits as fractions, which are on their inner side if there's pi in them.
pub fn Limits.tolerance(self) -> Tolerance {
  claim every size: Rational { result.allows(size) == @surely_allow(size) }
  claim (result.low is none) == (self is :unstated | :maximum(_))
  claim (result.high is none) == (self is :unstated | :minimum(_))

  match self {
    :unstated => Tolerance {}
    :minimum(limit) => Tolerance.minimum(limit.bounds())
    :maximum(limit) => Tolerance.maximum(limit.bounds())
    :between(a, b) => Tolerance.between(a.bounds(), b.bounds())
  }
}

// Unlike `tolerance`, this takes in a size that's exactly on a limit with pi in it.
pub fn Limits.surely_contain(self, size: Real) -> Bool {
  claim every pi: Rational {
    if result and pi_bounds.holds(pi) { @at(pi).allows(size.at(pi)) }
  }

  claim every pi: Rational {
    if not @have_pi() and not size.has_pi() { result == @at(pi).allows(size.at(pi)) }
  }

  match self {
    :unstated => true
    :minimum(limit) => limit.is_surely_at_most(size)
    :maximum(limit) => size.is_surely_at_most(limit)
    :between(a, b) => (a.is_surely_at_most(size) or b.is_surely_at_most(size))
      and (size.is_surely_at_most(a) or size.is_surely_at_most(b))
  }
}
