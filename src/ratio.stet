// Exact fractions of any size. They aren't kept in lowest terms, so test two with `equals`.
import big { Integer }
import ./rational { Rational, arithmetic, equal_fractions, zero }

pub type Ratio { pub readonly numerator: Integer, pub readonly denominator: Integer }
  claim @denominator.value() > 0

spec fn Ratio.top(self) -> Int { @numerator.value() }
spec fn Ratio.bottom(self) -> Int { @denominator.value() }

pub spec fn Ratio.value(self) -> Rational { Rational(@top(), @bottom()) }

pub fn Ratio.whole(number: Integer) -> Ratio {
  claim result.value() == Rational(number.value(), 1)

  Ratio { numerator: number, denominator: Integer.from_int(1) }
}

pub fn Ratio.of(numerator: Int, denominator: Int = 1) -> Ratio {
  require denominator > 0
  claim result.value() == Rational(numerator, denominator)

  Ratio { numerator: Integer.from_int(numerator), denominator: Integer.from_int(denominator) }
}

pub fn Ratio.sign(self) -> Int {
  claim result == if @value() == zero() { 0 } else if @value().is_positive() { 1 } else { -1 } by {
    arithmetic(@top(), @bottom(), 0, 1)
    equal_fractions(@top(), @bottom(), 0, 1)
  }

  @numerator.compare(Integer.from_int(0))
}

pub fn Ratio.is_at_most(self, other: Ratio) -> Bool {
  claim result == @value().is_at_most(other.value()) by {
    arithmetic(@top(), @bottom(), other.top(), other.bottom())
  }

  @numerator.mul(other.denominator).compare(other.numerator.mul(@denominator)) <= 0
}

pub fn Ratio.equals(self, other: Ratio) -> Bool {
  claim result == (@value() == other.value())

  @is_at_most(other) and other.is_at_most(self)
}

pub fn Ratio.negated(self) -> Ratio {
  claim result.value() == @value().negated() by { arithmetic(@top(), @bottom(), -1, 1) }

  Ratio { numerator: @numerator.neg(), denominator: @denominator }
}

pub fn Ratio.abs(self) -> Ratio {
  claim result.value() == @value().abs()

  if @sign() < 0 { @negated() } else { self }
}

pub fn Ratio.plus(self, other: Ratio) -> Ratio {
  claim result.value() == @value().plus(other.value()) by {
    arithmetic(@top(), @bottom(), other.top(), other.bottom())
  }

  Ratio {
    numerator: @numerator.mul(other.denominator).add(other.numerator.mul(@denominator)),
    denominator: @denominator.mul(other.denominator),
  }
}

pub fn Ratio.minus(self, other: Ratio) -> Ratio {
  claim result.value() == @value().minus(other.value())

  @plus(other.negated())
}

pub fn Ratio.times(self, other: Ratio) -> Ratio {
  claim result.value() == @value().times(other.value()) by {
    arithmetic(@top(), @bottom(), other.top(), other.bottom())
  }

  Ratio {
    numerator: @numerator.mul(other.numerator),
    denominator: @denominator.mul(other.denominator),
  }
}

pub fn Ratio.over(self, divisor: Ratio) -> Ratio {
  require divisor.sign() > 0
  claim result.value() == @value().over(divisor.value()) by {
    arithmetic(@top(), @bottom(), divisor.top(), divisor.bottom())
    arithmetic(@top(), @bottom(), divisor.bottom(), divisor.top())
  }

  Ratio {
    numerator: @numerator.mul(divisor.denominator),
    denominator: @denominator.mul(divisor.numerator),
  }
}

pub fn Ratio.power(self, exponent: Int) -> Ratio {
  require @sign() > 0
  claim result.value() == @value().power(exponent)

  var product = Ratio.of(1)
  for done in 0..exponent.abs() {
    invariant product.value() == @value().power(if exponent > 0 { done } else { -done })

    product = if exponent > 0 { product.times(self) } else { product.over(self) }
  }

  product
}

pub fn Ratio.floor(self) -> Integer {
  claim Rational(result.value(), 1).is_at_most(@value()) by {
    arithmetic(result.value(), 1, @top(), @bottom())
  }

  claim not Rational(result.value() + 1, 1).is_at_most(@value()) by {
    arithmetic(result.value() + 1, 1, @top(), @bottom())
  }

  (@numerator.div_rem_floor(@denominator) else panic("a denominator isn't zero")).quotient
}

pub fn Ratio.is_whole(self) -> Bool {
  claim result == @value().is_whole()

  Ratio.whole(@floor()).equals(self)
}

pub fn Ratio.ceiling(self) -> Integer {
  claim @value().is_at_most(Rational(result.value(), 1)) by {
    arithmetic(@top(), @bottom(), result.value(), 1)
  }

  claim not @value().is_at_most(Rational(result.value() - 1, 1)) by {
    arithmetic(@top(), @bottom(), result.value() - 1, 1)
  }

  @negated().floor().neg()
}

// A tie goes to the even number, as the standards for converting inches to millimetres ask.
pub fn Ratio.rounded(self) -> Integer {
  claim Rational(2 * result.value() - 1, 2).is_at_most(@value()) by {
    arithmetic(2 * result.value() - 1, 2, @top(), @bottom())
  }

  claim @value().is_at_most(Rational(2 * result.value() + 1, 2)) by {
    arithmetic(@top(), @bottom(), 2 * result.value() + 1, 2)
  }

  @numerator.div_rounded(@denominator, :half_even) else panic("a denominator isn't zero")
}

pub fn Ratio.lowest_terms(self) -> Ratio {
  claim result.value() == @value() by {
    equal_fractions(result.top(), result.bottom(), @top(), @bottom())
  }

  common = @numerator.magnitude.gcd(@denominator.magnitude).to_integer()
  Ratio {
    numerator: divide_exactly(@numerator, common),
    denominator: divide_exactly(@denominator, common),
  }
}

fn divide_exactly(number: Integer, divisor: Integer) -> Integer {
  claim result.value() * divisor.value() == number.value()

  division = number.div_rem_floor(divisor) else panic("a common divisor isn't zero")
  if not division.remainder.is_zero() { panic("a common divisor leaves no remainder") }
  division.quotient
}
