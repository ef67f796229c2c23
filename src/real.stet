// A number as the definitions give it: a sum of fractions, each times a power of pi. Nothing is
// rounded, so 5° - 5° is exactly 0 in radians too.
//
// A claim can't name pi itself. So it says what holds whichever fraction is taken for pi, or for
// every fraction between pi's bounds.
import ./bounds { Bounds, larger, pi_bounds, smaller }
import ./ratio { Ratio }
import ./rational { Rational, brackets_move, identities, operands_swap, zero }

part lemmas/real

// A fraction times a power of pi.
data Multiple { coefficient: Ratio, pi_power: Int }

pub type Real { multiples: List<Multiple> }
  // Each power has at most one multiple, so the multiples show whether pi has cancelled.
  claim every j in 0..@multiples.size {
    every i in 0..j { @multiples[i].pi_power != @multiples[j].pi_power }
  }

spec fn Multiple.at(self, pi: Rational) -> Rational {
  @coefficient.value().times(pi.power(@pi_power))
}

spec fn total(multiples: [Multiple], pi: Rational) -> Rational {
  last = multiples.last() else return zero()
  total(multiples[..multiples.size - 1], pi).plus(last.at(pi))
}

pub spec fn Real.at(self, pi: Rational) -> Rational {
  opaque
  total(@multiples, pi)
}

pub fn Real.of(coefficient: Ratio, pi_power: Int = 0) -> Real {
  claim every pi: Rational {
    result.at(pi) == coefficient.value().times(pi.power(pi_power))
  } by {
    identities(coefficient.value().times(pi.power(pi_power)))
  }

  claim every pi: Rational {
    if pi_power == 0 { result.at(pi) == coefficient.value() }
  } by {
    identities(coefficient.value())
  }

  claim result.has_pi() == (pi_power != 0 and coefficient.value() != zero())

  Real { multiples: [Multiple { coefficient, pi_power }] }
}

pub fn Real.plus(take self, other: Real) -> Real {
  claim every pi: Rational { result.at(pi) == @at(pi).plus(other.at(pi)) }
  claim if result.has_pi() { @has_pi() or other.has_pi() }

  prove every pi: Rational { @at(pi).plus(zero()) == @at(pi) } by { identities(@at(pi)) }
  var sum = self
  for done, multiple in other.multiples {
    invariant every pi: Rational {
      sum.at(pi) == (old self).at(pi).plus(total(other.multiples[..done], pi))
    }

    prove every pi: Rational {
      (old self).at(pi).plus(total(other.multiples[..=done], pi))
        == sum.at(pi).plus(multiple.at(pi))
    } by {
      brackets_move((old self).at(pi), total(other.multiples[..done], pi), multiple.at(pi))
    }

    sum.add(multiple)
  }

  sum
}

fn Real.add(edit self, multiple: Multiple) {
  claim every pi: Rational { @at(pi) == (old self).at(pi).plus(multiple.at(pi)) }
  claim if @has_pi() { (old self).has_pi() or multiple.has_pi() } by { identities(zero()) }

  if @multiples.find_where(own => own.pi_power == multiple.pi_power) is some(at) {
    sum = Multiple {
      ..multiple,
      coefficient: @multiples[at].coefficient.plus(multiple.coefficient),
    }

    prove every pi: Rational {
      total(@multiples.with_item_at(at, sum), pi) == total(@multiples, pi).plus(multiple.at(pi))
    } by {
      brackets_move(
        @multiples[at].coefficient.value(),
        multiple.coefficient.value(),
        pi.power(multiple.pi_power),
      )
      one_multiple_grows(@multiples, at, sum, multiple.at(pi), pi)
    }

    @multiples[at] = sum
  } else {
    @multiples.push(multiple)
  }
}

pub fn Real.minus(take self, other: Real) -> Real {
  claim every pi: Rational { result.at(pi) == @at(pi).minus(other.at(pi)) }
  claim if result.has_pi() { @has_pi() or other.has_pi() }

  @plus(other.negated())
}

pub fn Real.negated(self) -> Real {
  claim every pi: Rational { result.at(pi) == @at(pi).negated() }
  claim if result.has_pi() { @has_pi() }

  @times(Ratio.of(-1))
}

pub fn Real.times(self, factor: Ratio) -> Real {
  claim every pi: Rational { result.at(pi) == @at(pi).times(factor.value()) } by {
    every_multiple_scales(@multiples, result.multiples, factor.value(), pi)
  }

  claim if result.has_pi() { @has_pi() } by { identities(factor.value()) }

  Real {
    multiples: @multiples.map(multiple => Multiple {
      ..multiple,
      coefficient: multiple.coefficient.times(factor),
    }),
  }
}

spec fn Multiple.has_pi(self) -> Bool { @pi_power != 0 and @coefficient.value() != zero() }

pub spec fn Real.has_pi(self) -> Bool {
  opaque
  any multiple in @multiples { multiple.has_pi() }
}

// Returns none if the number is irrational.
pub fn Real.fraction(self) -> Ratio? {
  claim (result is none) == @has_pi()
  claim if result is some(exact) {
    every pi: Rational { exact.value() == @at(pi) }
  }

  if @multiples.any(multiple => multiple.pi_power != 0 and multiple.coefficient.sign() != 0) {
    return none
  }

  @approximate()
}

pub spec fn rough_pi() -> Rational { pi_bounds.low.value() }

// Takes pi to 40 places. That's good for finding what's nearest, but not for a limit.
pub fn Real.approximate(self) -> Ratio {
  claim result.value() == @at(rough_pi())

  var sum = Ratio.of(0)
  for done, multiple in @multiples {
    invariant sum.value() == total(@multiples[..done], rough_pi())

    sum = sum.plus(multiple.taking_pi_as(pi_bounds.low))
  }

  sum
}

fn Multiple.taking_pi_as(self, pi: Ratio) -> Ratio {
  require pi.sign() > 0
  claim result.value() == @at(pi.value())

  @coefficient.times(pi.power(@pi_power))
}

// The sum of each multiple at whichever bound of pi makes it less, or else greater.
spec fn extreme(multiples: [Multiple], is_least: Bool) -> Rational {
  last = multiples.last() else return zero()
  (a, b) = (last.at(pi_bounds.low.value()), last.at(pi_bounds.high.value()))
  extreme(multiples[..multiples.size - 1], is_least)
    .plus(if a.is_at_most(b) == is_least { a } else { b })
}

pub spec fn Real.least(self) -> Rational { extreme(@multiples, true) }
pub spec fn Real.greatest(self) -> Rational { extreme(@multiples, false) }

pub fn Real.bounds(self) -> Bounds {
  claim result.low.value() == @least() and result.high.value() == @greatest()

  var low = Ratio.of(0), high = Ratio.of(0)
  for done, multiple in @multiples {
    invariant low.value() == extreme(@multiples[..done], true)
    invariant high.value() == extreme(@multiples[..done], false)

    (a, b) = (multiple.taking_pi_as(pi_bounds.low), multiple.taking_pi_as(pi_bounds.high))
    low = low.plus(smaller(a, b))
    high = high.plus(larger(a, b))
  }

  Bounds { low, high }
}

// The bounds never lose the number, and they're the number itself unless there's pi in it.
pub proof fn bounds_are_right(number: Real, pi: Rational) {
  about number.at(pi)
  claim if pi_bounds.holds(pi) {
    number.least().is_at_most(number.at(pi)) and number.at(pi).is_at_most(number.greatest())
  } by {
    total_is_between(number.multiples, pi)
  }

  claim if not number.has_pi() {
    number.least() == number.at(pi) and number.greatest() == number.at(pi)
  } by {
    total_without_pi(number.multiples, pi)
  }
}

pub fn Real.is_surely_at_most(self, other: Real) -> Bool {
  claim every pi: Rational {
    if result and pi_bounds.holds(pi) { @at(pi).is_at_most(other.at(pi)) }
  }

  claim every pi: Rational {
    if not @has_pi() and not other.has_pi() { result == @at(pi).is_at_most(other.at(pi)) }
  }

  difference = @minus(other)
  prove every pi: Rational {
    difference.at(pi).is_at_most(zero()) == @at(pi).is_at_most(other.at(pi))
  } by {
    rational.difference_shows_order(@at(pi), other.at(pi))
  }

  difference.bounds().high.sign() <= 0
}
