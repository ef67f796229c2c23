// A number that's known to lie between two fractions. The two are equal unless pi is involved.
import big { Integer }
import ./ratio { Ratio }
import ./rational { Rational }

pub data Bounds { low: Ratio, high: Ratio }

pub spec fn Bounds.holds(self, number: Rational) -> Bool {
  @low.value().is_at_most(number) and number.is_at_most(@high.value())
}

pub spec fn Bounds.is_surely_at_most(self, size: Rational) -> Bool {
  @high.value().is_at_most(size)
}

pub spec fn Bounds.is_surely_at_least(self, size: Rational) -> Bool {
  size.is_at_most(@low.value())
}

pub const pi_bounds: Bounds = bounds_of("31415926535897932384626433832795028841971")

// Takes the digits of a number that's between 1 and 10, rounded down.
fn bounds_of(written: Str) -> Bounds {
  digits = Integer.parse_decimal(written) else panic("those are digits")
  scale = Ratio.of(10).power(written.size - 1)
  Bounds { low: Ratio.whole(digits).over(scale), high: Ratio.whole(digits.add_int(1)).over(scale) }
}

pub fn smaller(a: Ratio, b: Ratio) -> Ratio {
  if a.is_at_most(b) { a } else { b }
}

pub fn larger(a: Ratio, b: Ratio) -> Ratio {
  if a.is_at_most(b) { b } else { a }
}
