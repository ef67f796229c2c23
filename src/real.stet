// A number as the definitions give it: a sum of fractions, each times a power of pi. Nothing is
// rounded, so 5° - 5° is exactly 0 in radians too.
//
// A claim can't name pi itself. So it says what holds whichever fraction is taken for pi, or for
// every fraction between pi's bounds.
import ./bounds { Bounds, larger, pi_bounds, smaller }
import ./ratio { Ratio }
import ./rational { Rational, brackets_move, identities, operands_swap, zero }

part lemmas/real

data Part { coefficient: Ratio, pi_power: Int }

pub type Real { parts: List<Part> }
  // Each power has at most one part, so the parts show whether pi has cancelled.
  claim every j in 0..@parts.size {
    every i in 0..j { @parts[i].pi_power != @parts[j].pi_power }
  }

spec fn Part.at(self, pi: Rational) -> Rational { @coefficient.value().times(pi.power(@pi_power)) }

spec fn total(parts: [Part], pi: Rational) -> Rational {
  last = parts.last() else return zero()
  total(parts[..parts.size - 1], pi).plus(last.at(pi))
}

pub spec fn Real.at(self, pi: Rational) -> Rational {
  opaque
  total(@parts, pi)
}

pub fn Real.of(coefficient: Ratio, pi_power: Int = 0) -> Real {
  claim every pi: Rational {
    result.at(pi) == coefficient.value().times(pi.power(pi_power))
  } by {
    identities(coefficient.value().times(pi.power(pi_power)))
  }

  claim every pi: Rational {
    if pi_power == 0 { result.at(pi) == coefficient.value() }
  } by {
    identities(coefficient.value())
  }

  claim result.has_pi() == (pi_power != 0 and coefficient.value() != zero())

  Real { parts: [Part { coefficient, pi_power }] }
}

pub fn Real.plus(take self, other: Real) -> Real {
  claim every pi: Rational { result.at(pi) == @at(pi).plus(other.at(pi)) }
  claim if result.has_pi() { @has_pi() or other.has_pi() }

  prove every pi: Rational { @at(pi).plus(zero()) == @at(pi) } by { identities(@at(pi)) }
  var sum = self
  for done, part in other.parts {
    invariant every pi: Rational {
      sum.at(pi) == (old self).at(pi).plus(total(other.parts[..done], pi))
    }

    prove every pi: Rational {
      (old self).at(pi).plus(total(other.parts[..=done], pi)) == sum.at(pi).plus(part.at(pi))
    } by {
      brackets_move((old self).at(pi), total(other.parts[..done], pi), part.at(pi))
    }

    sum.add(part)
  }

  sum
}

fn Real.add(edit self, part: Part) {
  claim every pi: Rational { @at(pi) == (old self).at(pi).plus(part.at(pi)) }
  claim if @has_pi() { (old self).has_pi() or part.has_pi() } by { identities(zero()) }

  if @parts.find_where(own => own.pi_power == part.pi_power) is some(at) {
    sum = Part { ..part, coefficient: @parts[at].coefficient.plus(part.coefficient) }
    prove every pi: Rational {
      total(@parts.with_item_at(at, sum), pi) == total(@parts, pi).plus(part.at(pi))
    } by {
      brackets_move(
        @parts[at].coefficient.value(),
        part.coefficient.value(),
        pi.power(part.pi_power),
      )
      one_part_grows(@parts, at, sum, part.at(pi), pi)
    }

    @parts[at] = sum
  } else {
    @parts.push(part)
  }
}

pub fn Real.minus(take self, other: Real) -> Real {
  claim every pi: Rational { result.at(pi) == @at(pi).minus(other.at(pi)) }
  claim if result.has_pi() { @has_pi() or other.has_pi() }

  @plus(other.negated())
}

pub fn Real.negated(self) -> Real {
  claim every pi: Rational { result.at(pi) == @at(pi).negated() }
  claim if result.has_pi() { @has_pi() }

  @times(Ratio.of(-1))
}

pub fn Real.times(self, factor: Ratio) -> Real {
  claim every pi: Rational { result.at(pi) == @at(pi).times(factor.value()) } by {
    every_part_scales(@parts, result.parts, factor.value(), pi)
  }

  claim if result.has_pi() { @has_pi() } by { identities(factor.value()) }

  Real { parts: @parts.map(part => Part { ..part, coefficient: part.coefficient.times(factor) }) }
}

spec fn Part.has_pi(self) -> Bool { @pi_power != 0 and @coefficient.value() != zero() }

pub spec fn Real.has_pi(self) -> Bool {
  opaque
  any part in @parts { part.has_pi() }
}

// Returns none if the number is irrational.
pub fn Real.fraction(self) -> Ratio? {
  claim (result is none) == @has_pi()
  claim if result is some(exact) {
    every pi: Rational { exact.value() == @at(pi) }
  }

  if @parts.any(part => part.pi_power != 0 and part.coefficient.sign() != 0) { return none }
  @approximate()
}

pub spec fn rough_pi() -> Rational { pi_bounds.low.value() }

// Takes pi to 40 places. That's good for finding what's nearest, but not for a limit.
pub fn Real.approximate(self) -> Ratio {
  claim result.value() == @at(rough_pi())

  var sum = Ratio.of(0)
  for done, part in @parts {
    invariant sum.value() == total(@parts[..done], rough_pi())

    sum = sum.plus(part.taking_pi_as(pi_bounds.low))
  }

  sum
}

fn Part.taking_pi_as(self, pi: Ratio) -> Ratio {
  require pi.sign() > 0
  claim result.value() == @at(pi.value())

  @coefficient.times(pi.power(@pi_power))
}

// The sum of each part at whichever bound of pi makes it less, or else greater.
spec fn extreme(parts: [Part], is_least: Bool) -> Rational {
  last = parts.last() else return zero()
  (a, b) = (last.at(pi_bounds.low.value()), last.at(pi_bounds.high.value()))
  extreme(parts[..parts.size - 1], is_least).plus(if a.is_at_most(b) == is_least { a } else { b })
}

pub spec fn Real.least(self) -> Rational { extreme(@parts, true) }
pub spec fn Real.greatest(self) -> Rational { extreme(@parts, false) }

pub fn Real.bounds(self) -> Bounds {
  claim result.low.value() == @least() and result.high.value() == @greatest()

  var low = Ratio.of(0), high = Ratio.of(0)
  for done, part in @parts {
    invariant low.value() == extreme(@parts[..done], true)
    invariant high.value() == extreme(@parts[..done], false)

    (a, b) = (part.taking_pi_as(pi_bounds.low), part.taking_pi_as(pi_bounds.high))
    low = low.plus(smaller(a, b))
    high = high.plus(larger(a, b))
  }

  Bounds { low, high }
}

// The bounds never lose the number, and they're the number itself unless there's pi in it.
pub proof fn bounds_are_right(number: Real, pi: Rational) {
  about number.at(pi)
  claim if pi_bounds.holds(pi) {
    number.least().is_at_most(number.at(pi)) and number.at(pi).is_at_most(number.greatest())
  } by {
    total_is_between(number.parts, pi)
  }

  claim if not number.has_pi() {
    number.least() == number.at(pi) and number.greatest() == number.at(pi)
  } by {
    total_without_pi(number.parts, pi)
  }
}

pub fn Real.is_surely_at_most(self, other: Real) -> Bool {
  claim every pi: Rational {
    if result and pi_bounds.holds(pi) { @at(pi).is_at_most(other.at(pi)) }
  }

  claim every pi: Rational {
    if not @has_pi() and not other.has_pi() { result == @at(pi).is_at_most(other.at(pi)) }
  }

  difference = @minus(other)
  prove every pi: Rational {
    difference.at(pi).is_at_most(zero()) == @at(pi).is_at_most(other.at(pi))
  } by {
    rational.difference_shows_order(@at(pi), other.at(pi))
  }

  difference.bounds().high.sign() <= 0
}
