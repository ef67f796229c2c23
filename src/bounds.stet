// A number that's known to lie between two fractions. The two are equal unless pi is involved.
import big { Integer }
import ./ratio { Ratio }
import ./rational { Rational, products_keep_order, sums_keep_order }

pub data Bounds { low: Ratio, high: Ratio }

pub spec fn Bounds.holds(self, number: Rational) -> Bool {
  @low.value().is_at_most(number) and number.is_at_most(@high.value())
}

pub spec fn Bounds.is_surely_at_most(self, size: Rational) -> Bool {
  @high.value().is_at_most(size)
}

pub spec fn Bounds.is_surely_at_least(self, size: Rational) -> Bool {
  size.is_at_most(@low.value())
}

pub fn Bounds.exactly(number: Ratio) -> Bounds { Bounds { low: number, high: number } }

const pi_digits = "31415926535897932384626433832795028841971"  // 40 places, rounded down

pub fn Bounds.pi_to_the(exponent: Int) -> Bounds {
  digits = Integer.parse_decimal(pi_digits) else panic("those are digits")
  scale = Ratio.of(10).power(pi_digits.size - 1)
  from_below = Ratio.whole(digits).over(scale).power(exponent)
  from_above = Ratio.whole(digits.add_int(1)).over(scale).power(exponent)
  Bounds { low: smaller(from_below, from_above), high: larger(from_below, from_above) }
}

pub fn smaller(a: Ratio, b: Ratio) -> Ratio {
  if a.is_at_most(b) { a } else { b }
}

pub fn larger(a: Ratio, b: Ratio) -> Ratio {
  if a.is_at_most(b) { b } else { a }
}

pub fn Bounds.exact(self) -> Ratio? {
  if @low.equals(@high) { @low } else { none }
}

pub fn Bounds.middle(self) -> Ratio { @low.plus(@high).over(Ratio.of(2)).lowest_terms() }

pub fn Bounds.negated(self) -> Bounds { Bounds { low: @high.negated(), high: @low.negated() } }

pub fn Bounds.plus(self, other: Bounds) -> Bounds {
  Bounds { low: @low.plus(other.low), high: @high.plus(other.high) }
}

pub fn Bounds.times(self, factor: Ratio) -> Bounds {
  require factor.sign() >= 0

  Bounds { low: @low.times(factor), high: @high.times(factor) }
}

// Arithmetic on bounds never loses the number that they stand for.
pub proof fn arithmetic_keeps_the_number(
  a: Bounds,
  x: Rational,
  b: Bounds,
  y: Rational,
  factor: Ratio,
) {
  require a.holds(x), b.holds(y), factor.sign() >= 0

  claim a.negated().holds(x.negated())
  claim a.plus(b).holds(x.plus(y))
  claim a.times(factor).holds(x.times(factor.value()))

  rational.arithmetic(0, 1, -1, 1)
  products_keep_order(a.low.value(), x, Rational(-1, 1))
  products_keep_order(x, a.high.value(), Rational(-1, 1))
  sums_keep_order(a.low.value(), x, b.low.value())
  sums_keep_order(b.low.value(), y, x)
  sums_keep_order(x, a.high.value(), y)
  sums_keep_order(y, b.high.value(), a.high.value())
  products_keep_order(a.low.value(), x, factor.value())
  products_keep_order(x, a.high.value(), factor.value())
}
