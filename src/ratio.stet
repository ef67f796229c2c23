// Exact fractions of any size. They aren't kept in lowest terms, so test two with `equals`.
import big { Integer }

pub type Ratio { pub readonly numerator: Integer, pub readonly denominator: Integer }
  claim @denominator.value() > 0

// These two are for claims, whose whole numbers have no limit.
pub spec fn Ratio.top(self) -> Int { @numerator.value() }
pub spec fn Ratio.bottom(self) -> Int { @denominator.value() }

pub spec fn at_most(a: Ratio, b: Ratio) -> Bool {
  opaque
  a.top() * b.bottom() <= b.top() * a.bottom()
}

// Whether `ratio` has the value top / bottom.
pub spec fn is_exactly(ratio: Ratio, top: Int, bottom: Int) -> Bool {
  bottom > 0 and ratio.top() * bottom == top * ratio.bottom()
}

pub fn Ratio.whole(number: Integer) -> Ratio {
  claim result.top() == number.value() and result.bottom() == 1

  Ratio { numerator: number, denominator: Integer.from_int(1) }
}

pub fn Ratio.of(numerator: Int, denominator: Int = 1) -> Ratio {
  require denominator > 0
  claim result.top() == numerator and result.bottom() == denominator

  Ratio { numerator: Integer.from_int(numerator), denominator: Integer.from_int(denominator) }
}

pub fn Ratio.sign(self) -> Int {
  claim result == if @top() < 0 { -1 } else if @top() == 0 { 0 } else { 1 }

  @numerator.compare(Integer.from_int(0))
}

pub fn Ratio.is_at_most(self, other: Ratio) -> Bool {
  claim result == at_most(self, other)

  @numerator.mul(other.denominator).compare(other.numerator.mul(@denominator)) <= 0
}

pub fn Ratio.equals(self, other: Ratio) -> Bool { @is_at_most(other) and other.is_at_most(self) }

pub fn Ratio.negated(self) -> Ratio {
  claim result.top() == -@top() and result.bottom() == @bottom()

  Ratio { numerator: @numerator.neg(), denominator: @denominator }
}

pub fn Ratio.abs(self) -> Ratio {
  if @sign() < 0 { @negated() } else { self }
}

pub fn Ratio.plus(self, other: Ratio) -> Ratio {
  claim result.top() == @top() * other.bottom() + other.top() * @bottom()
  claim result.bottom() == @bottom() * other.bottom()

  Ratio {
    numerator: @numerator.mul(other.denominator).add(other.numerator.mul(@denominator)),
    denominator: @denominator.mul(other.denominator),
  }
}

pub fn Ratio.minus(self, other: Ratio) -> Ratio { @plus(other.negated()) }

pub fn Ratio.times(self, other: Ratio) -> Ratio {
  claim result.top() == @top() * other.top() and result.bottom() == @bottom() * other.bottom()

  Ratio {
    numerator: @numerator.mul(other.numerator),
    denominator: @denominator.mul(other.denominator),
  }
}

pub fn Ratio.over(self, divisor: Ratio) -> Ratio {
  require divisor.sign() > 0
  claim result.top() == @top() * divisor.bottom() and result.bottom() == @bottom() * divisor.top()

  Ratio {
    numerator: @numerator.mul(divisor.denominator),
    denominator: @denominator.mul(divisor.numerator),
  }
}

pub fn Ratio.power(self, exponent: Int) -> Ratio {
  require @sign() > 0

  var product = Ratio.of(1)
  for _ in 0..exponent.abs() {
    product = if exponent > 0 { product.times(self) } else { product.over(self) }
  }

  product
}

pub fn Ratio.floor(self) -> Integer {
  claim result.value() * @bottom() <= @top() < (result.value() + 1) * @bottom()

  (@numerator.div_rem_floor(@denominator) else panic("a denominator isn't zero")).quotient
}

pub fn Ratio.ceiling(self) -> Integer {
  claim (result.value() - 1) * @bottom() < @top() <= result.value() * @bottom()

  @negated().floor().neg()
}

// A tie goes to the even number, as the standards for converting inches to millimetres ask.
pub fn Ratio.rounded(self) -> Integer {
  claim -@bottom() <= 2 * (result.value() * @bottom() - @top()) <= @bottom()

  @numerator.div_rounded(@denominator, :half_even) else panic("a denominator isn't zero")
}

pub fn Ratio.lowest_terms(self) -> Ratio {
  claim is_exactly(result, @top(), @bottom())

  common = @numerator.magnitude.gcd(@denominator.magnitude).to_integer()
  Ratio {
    numerator: divide_exactly(@numerator, common),
    denominator: divide_exactly(@denominator, common),
  }
}

fn divide_exactly(number: Integer, divisor: Integer) -> Integer {
  claim result.value() * divisor.value() == number.value()

  division = number.div_rem_floor(divisor) else panic("a common divisor isn't zero")
  if not division.remainder.is_zero() { panic("a common divisor leaves no remainder") }
  division.quotient
}

pub proof fn order_is_transitive(a: Ratio, b: Ratio, c: Ratio) {
  about at_most(a, b), at_most(b, c)
  claim if at_most(a, b) and at_most(b, c) { at_most(a, c) }
}

pub proof fn sums_keep_order(a: Ratio, b: Ratio, c: Ratio, d: Ratio) {
  require at_most(a, b), at_most(c, d)
  claim at_most(a.plus(c), b.plus(d))

  mul_monotonic(a.top() * b.bottom(), b.top() * a.bottom(), c.bottom() * d.bottom())
  mul_monotonic(c.top() * d.bottom(), d.top() * c.bottom(), a.bottom() * b.bottom())
}

pub proof fn products_keep_order(a: Ratio, b: Ratio, factor: Ratio) {
  require at_most(a, b), factor.top() >= 0
  claim at_most(a.times(factor), b.times(factor))

  mul_monotonic(a.top() * b.bottom(), b.top() * a.bottom(), factor.top() * factor.bottom())
}
