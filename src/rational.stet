// Fractions for claims to use. Each has one form, so `==` compares values, and a claim can be
// written as plain arithmetic. None of this is built into the program.
pub spec type Rational { top: Int, bottom: Int }
  claim @bottom > 0 and reduced(@top, @bottom) == (@top, @bottom)

// Puts a fraction in its lowest terms, by Euclid's algorithm.
spec fn reduced(top: Int, bottom: Int) -> (Int, Int) {
  opaque

  require bottom > 0
  decreases bottom
  claim result.1 > 0 and result.0 * bottom == top * result.1

  whole = top.floor_div(bottom)
  rest = top - whole * bottom
  if rest == 0 { return (whole, 1) }
  inverse = reduced(bottom, rest)
  (whole * inverse.0 + inverse.1, inverse.0)
}

proof fn reduces_one_way(a: Int, b: Int, c: Int, d: Int) {
  require b > 0, d > 0, a * d == c * b
  decreases b
  claim reduced(a, b) == reduced(c, d)

  whole = a.floor_div(b)
  other = c.floor_div(d)
  scaling_keeps_order(whole, other, b * d)
  mul_monotonic(whole * b, a, d)
  mul_monotonic(other * d, c, b)
  mul_monotonic(c + 1, (other + 1) * d, b)
  if a != whole * b { reduces_one_way(b, a - whole * b, d, c - whole * d) }
}

pub spec fn Rational.new(top: Int, bottom: Int) -> Rational {
  opaque

  require bottom > 0
  claim result.top * bottom == top * result.bottom

  lowest = reduced(top, bottom)
  reduces_one_way(lowest.0, lowest.1, top, bottom)
  Rational { top: lowest.0, bottom: lowest.1 }
}

pub spec fn Rational.plus(self, other: Rational) -> Rational {
  opaque
  Rational(@top * other.bottom + other.top * @bottom, @bottom * other.bottom)
}

pub spec fn Rational.times(self, other: Rational) -> Rational {
  opaque
  Rational(@top * other.top, @bottom * other.bottom)
}

// Only a positive number is ever divided by.
pub spec fn Rational.inverse(self) -> Rational {
  opaque
  if @top > 0 { Rational(@bottom, @top) } else { self }
}

pub spec fn Rational.is_at_most(self, other: Rational) -> Bool {
  opaque
  @top * other.bottom <= other.top * @bottom
}

pub spec fn Rational.negated(self) -> Rational { @times(Rational(-1, 1)) }
pub spec fn Rational.minus(self, other: Rational) -> Rational { @plus(other.negated()) }
pub spec fn Rational.over(self, divisor: Rational) -> Rational { @times(divisor.inverse()) }

pub spec fn zero() -> Rational { Rational(0, 1) }
pub spec fn one() -> Rational { Rational(1, 1) }

pub spec fn Rational.is_positive(self) -> Bool { not @is_at_most(zero()) }
pub spec fn Rational.is_whole(self) -> Bool { @bottom == 1 }

pub spec fn Rational.abs(self) -> Rational {
  if zero().is_at_most(self) { self } else { @negated() }
}

pub spec fn Rational.distance_to(self, target: Rational) -> Rational { @minus(target).abs() }

// Whether this is at least as near to `target` as `other` is.
pub spec fn Rational.is_as_near(self, target: Rational, other: Rational) -> Bool {
  opaque
  @distance_to(target).is_at_most(other.distance_to(target))
}

pub spec fn Rational.power(self, exponent: Int) -> Rational {
  decreases exponent.abs()

  if exponent == 0 { return one() }
  if exponent > 0 { @power(exponent - 1).times(self) } else { @power(exponent + 1).over(self) }
}

pub proof fn equal_fractions(a: Int, b: Int, c: Int, d: Int) {
  require b > 0, d > 0
  claim (Rational(a, b) == Rational(c, d)) == (a * d == c * b)

  if a * d == c * b { reduces_one_way(a, b, c, d) }
}

// Any form of two fractions gives the same sum, product and order.
pub proof fn arithmetic(a: Int, b: Int, c: Int, d: Int) {
  require b > 0, d > 0

  spec x = Rational(a, b)
  spec y = Rational(c, d)
  claim x.plus(y) == Rational(a * d + c * b, b * d) by {
    equal_fractions(x.top * y.bottom + y.top * x.bottom, x.bottom * y.bottom, a * d + c * b, b * d)
  }

  claim x.times(y) == Rational(a * c, b * d) by {
    equal_fractions(x.top * y.top, x.bottom * y.bottom, a * c, b * d)
  }

  claim x.is_at_most(y) == (a * d <= c * b)

  claim if c > 0 { y.inverse() == Rational(d, c) } by { equal_fractions(y.bottom, y.top, d, c) }
}

proof fn own_form(x: Rational) { claim Rational(x.top, x.bottom) == x }

pub proof fn order_is_total(x: Rational, y: Rational) {
  about x.is_at_most(y)
  claim x.is_at_most(y) or y.is_at_most(x)
  claim (x.is_at_most(y) and y.is_at_most(x)) == (x == y)

  equal_fractions(x.top, x.bottom, y.top, y.bottom)
}

pub proof fn order_is_transitive(x: Rational, y: Rational, z: Rational) {
  about x.is_at_most(y), y.is_at_most(z)
  claim if x.is_at_most(y) and y.is_at_most(z) { x.is_at_most(z) }
}

pub proof fn identities(x: Rational) {
  claim x.plus(zero()) == x, zero().plus(x) == x, x.minus(x) == zero()
  claim x.times(one()) == x, x.times(zero()) == zero(), zero().times(x) == zero()
  claim x.negated().negated() == x
  claim x.is_positive() == (x.top > 0)
  claim if x.is_positive() { x.inverse().is_positive() and x.over(x) == one() }

  (a, b) = (x.top, x.bottom)
  own_form(x)
  arithmetic(a, b, 0, 1)
  arithmetic(a, b, 1, 1)
  arithmetic(a, b, -1, 1)
  arithmetic(-a, b, -1, 1)
  arithmetic(a, b, -a, b)
  equal_fractions(0, b, 0, 1)
  equal_fractions(0, b * b, 0, 1)
  if a > 0 {
    arithmetic(a, b, b, a)
    equal_fractions(a * b, b * a, 1, 1)
  }
}

pub proof fn operands_swap(x: Rational, y: Rational) {
  claim x.plus(y) == y.plus(x), x.times(y) == y.times(x)
}

// Over one denominator, fractions are added and compared as whole numbers are.
pub proof fn over_one_bottom(a: Int, b: Int, bottom: Int) {
  require bottom > 0
  claim Rational(a, bottom).plus(Rational(b, bottom)) == Rational(a + b, bottom)
  claim Rational(a, bottom).negated() == Rational(-a, bottom)
  claim Rational(a, bottom).is_at_most(Rational(b, bottom)) == (a <= b)

  arithmetic(a, bottom, b, bottom)
  arithmetic(a, bottom, -1, 1)
  equal_fractions(a * bottom + b * bottom, bottom * bottom, a + b, bottom)
}

// The tops of three fractions over one bottom, and that bottom.
spec fn in_common(x: Rational, y: Rational, z: Rational) -> (Int, Int, Int, Int) {
  opaque

  claim result.3 > 0
  claim x == Rational(result.0, result.3), y == Rational(result.1, result.3)
  claim z == Rational(result.2, result.3)

  bottom = x.bottom * y.bottom * z.bottom
  (a, b, c) =
    (x.top * y.bottom * z.bottom, x.bottom * y.top * z.bottom, x.bottom * y.bottom * z.top)
  equal_fractions(x.top, x.bottom, a, bottom)
  equal_fractions(y.top, y.bottom, b, bottom)
  equal_fractions(z.top, z.bottom, c, bottom)
  own_form(x)
  own_form(y)
  own_form(z)
  (a, b, c, bottom)
}

pub proof fn brackets_move(x: Rational, y: Rational, z: Rational) {
  spec common = in_common(x, y, z)
  spec a = common.0
  spec b = common.1
  spec c = common.2
  spec d = common.3
  claim x.plus(y).plus(z) == x.plus(y.plus(z)) by {
    over_one_bottom(a, b, d)
    over_one_bottom(a + b, c, d)
    over_one_bottom(b, c, d)
    over_one_bottom(a, b + c, d)
  }

  claim x.times(y).times(z) == x.times(y.times(z)) by {
    arithmetic(a, d, b, d)
    arithmetic(a * b, d * d, c, d)
    arithmetic(b, d, c, d)
    arithmetic(a, d, b * c, d * d)
  }

  claim x.plus(y).times(z) == x.times(z).plus(y.times(z)) by {
    arithmetic(a + b, d, c, d)
    arithmetic(a, d, c, d)
    over_one_bottom(a * c, b * c, d * d)
  }
}

pub proof fn sums_keep_order(x: Rational, y: Rational, z: Rational) {
  claim x.plus(z).is_at_most(y.plus(z)) == x.is_at_most(y)
  claim z.plus(x).is_at_most(z.plus(y)) == x.is_at_most(y)

  (a, b, c, d) = in_common(x, y, z)
  over_one_bottom(a, b, d)
  over_one_bottom(a, c, d)
  over_one_bottom(b, c, d)
  over_one_bottom(a + c, b + c, d)
}

pub proof fn products_keep_order(x: Rational, y: Rational, z: Rational) {
  claim if z.is_positive() { x.times(z).is_at_most(y.times(z)) == x.is_at_most(y) }
  claim if z == zero() { x.times(z) == y.times(z) } by { identities(x) }

  claim if not zero().is_at_most(z) { x.times(z).is_at_most(y.times(z)) == y.is_at_most(x) }

  (a, b, c, d) = in_common(x, y, z)
  over_one_bottom(a, b, d)
  over_one_bottom(b, a, d)
  arithmetic(a, d, c, d)
  arithmetic(b, d, c, d)
  arithmetic(c, d, 0, 1)
  arithmetic(0, 1, c, d)
  over_one_bottom(a * c, b * c, d * d)
}

pub proof fn division_undoes(x: Rational, divisor: Rational) {
  require divisor.is_positive()
  claim x.times(divisor).over(divisor) == x, x.over(divisor).times(divisor) == x

  brackets_move(x, divisor, divisor.inverse())
  brackets_move(x, divisor.inverse(), divisor)
  identities(divisor)
  identities(x)
}

pub proof fn quotients_keep_order(x: Rational, y: Rational, divisor: Rational) {
  about x.times(divisor.inverse()), y.times(divisor.inverse())
  claim if divisor.is_positive() {
    x.over(divisor).is_at_most(y.over(divisor)) == x.is_at_most(y)
  }

  products_keep_order(x, y, divisor.inverse())
}

pub proof fn whole_numbers(n: Int, x: Rational) {
  about Rational(n, 1), x.is_whole()
  claim Rational(n, 1).is_whole()
  claim if x.is_whole() {
    x.is_at_most(Rational(n, 1)) == (x.top <= n) and Rational(n, 1).is_at_most(x) == (n <= x.top)
  }

  unfold Rational.new(n, 1)
}

proof fn nearness_over_one_bottom(a: Int, target: Int, b: Int, bottom: Int) {
  require bottom > 0
  claim Rational(a, bottom).is_as_near(Rational(target, bottom), Rational(b, bottom))
    == ((a - target).abs() <= (b - target).abs())

  equal_fractions(0, 1, 0, bottom)
  over_one_bottom(target, 0, bottom)
  over_one_bottom(a, -target, bottom)
  over_one_bottom(b, -target, bottom)
  over_one_bottom(0, a - target, bottom)
  over_one_bottom(0, b - target, bottom)
  over_one_bottom(a - target, 0, bottom)
  over_one_bottom(b - target, 0, bottom)
  over_one_bottom((a - target).abs(), (b - target).abs(), bottom)
}

// On one side of the target, nearness follows the order.
pub proof fn nearness_and_order(x: Rational, target: Rational, y: Rational) {
  about x.is_as_near(target, y)
  claim if x.is_at_most(y) { x.is_as_near(target, y) or not target.is_at_most(x) }
  claim if y.is_at_most(x) { x.is_as_near(target, y) or not x.is_at_most(target) }
  claim if x.is_as_near(target, y) and x != y {
    if x.is_at_most(y) { target.is_at_most(y) } else { y.is_at_most(target) }
  }

  (a, t, b, d) = in_common(x, target, y)
  nearness_over_one_bottom(a, t, b, d)
}

pub proof fn quotients_keep_nearness(
  x: Rational,
  target: Rational,
  y: Rational,
  divisor: Rational,
) {
  require divisor.is_positive()
  claim x.over(divisor).is_as_near(target.over(divisor), y.over(divisor)) == x.is_as_near(target, y)

  (a, t, b, d) = in_common(x, target, y)
  (m, n) = (divisor.inverse().top, divisor.inverse().bottom)
  identities(divisor)
  identities(divisor.inverse())
  own_form(divisor.inverse())
  arithmetic(a, d, m, n)
  arithmetic(t, d, m, n)
  arithmetic(b, d, m, n)
  nearness_over_one_bottom(a, t, b, d)
  nearness_over_one_bottom(a * m, t * m, b * m, d * n)
  scaling_keeps_order(a, t, m)
  scaling_keeps_order(b, t, m)
  scaling_keeps_order((a - t).abs(), (b - t).abs(), m)
}

pub proof fn nearest_whole_number(n: Int, target: Rational, other: Rational) {
  require Rational(2 * n - 1, 2).is_at_most(target), target.is_at_most(Rational(2 * n + 1, 2))
  require other.is_whole()
  claim Rational(n, 1).is_as_near(target, other)

  (t, d) = (target.top, target.bottom)
  own_form(target)
  own_form(other)
  arithmetic(2 * n - 1, 2, t, d)
  arithmetic(t, d, 2 * n + 1, 2)
  equal_fractions(n, 1, n * d, d)
  equal_fractions(other.top, 1, other.top * d, d)
  nearness_over_one_bottom(n * d, t, other.top * d, d)
  scaling_keeps_order(n, other.top, d)
}

pub proof fn sums_of_greater_are_greater(a: Rational, b: Rational, c: Rational, d: Rational) {
  require a.is_at_most(b), c.is_at_most(d)
  claim a.plus(c).is_at_most(b.plus(d))

  sums_keep_order(a, b, c)
  sums_keep_order(c, d, b)
}

pub spec fn Rational.is_between(self, a: Rational, b: Rational) -> Bool {
  (a.is_at_most(self) or b.is_at_most(self)) and (@is_at_most(a) or @is_at_most(b))
}

pub proof fn products_stay_between(a: Rational, x: Rational, b: Rational, factor: Rational) {
  require x.is_between(a, b)
  claim factor.times(x).is_between(factor.times(a), factor.times(b))

  products_keep_order(a, x, factor)
  products_keep_order(x, b, factor)
}

proof fn products_of_greater_are_greater(a: Rational, b: Rational, c: Rational, d: Rational) {
  require a.is_positive(), a.is_at_most(b), c.is_positive(), c.is_at_most(d)
  claim a.times(c).is_positive() and a.times(c).is_at_most(b.times(d))

  identities(c)
  products_keep_order(a, zero(), c)
  products_keep_order(a, b, c)
  products_keep_order(c, d, b)
}

pub proof fn powers_keep_order(x: Rational, y: Rational, exponent: Int) {
  require x.is_positive(), x.is_at_most(y)
  decreases exponent.abs()
  claim x.power(exponent).is_positive() and y.power(exponent).is_positive()
  claim if exponent >= 0 { x.power(exponent).is_at_most(y.power(exponent)) }
  claim if exponent <= 0 { y.power(exponent).is_at_most(x.power(exponent)) }

  if exponent > 0 {
    powers_keep_order(x, y, exponent - 1)

    // Each side gains one more factor.
    products_of_greater_are_greater(x.power(exponent - 1), y.power(exponent - 1), x, y)
  } else if exponent < 0 {
    powers_keep_order(x, y, exponent + 1)
    identities(y)
    arithmetic(y.bottom, y.top, x.bottom, x.top)
    products_of_greater_are_greater(
      y.power(exponent + 1),
      x.power(exponent + 1),
      y.inverse(),
      x.inverse(),
    )
  }
}

pub proof fn difference_shows_order(x: Rational, y: Rational) {
  claim x.minus(y).is_at_most(zero()) == x.is_at_most(y)

  identities(y)
  sums_keep_order(x, y, y.negated())
}

pub proof fn abs_drops_the_sign(x: Rational) {
  claim zero().is_at_most(x.abs())
  claim x == if zero().is_at_most(x) { x.abs() } else { x.abs().negated() }

  identities(x)
  sums_keep_order(x, zero(), x.negated())
}

pub proof fn whole_part_and_rest(x: Rational, whole: Int) {
  spec rest = x.minus(Rational(whole, 1))

  require zero().is_at_most(x), Rational(whole, 1).is_at_most(x)
  require not Rational(whole + 1, 1).is_at_most(x)

  claim whole >= 0 and zero().is_at_most(rest) and Rational(whole, 1).plus(rest) == x
  claim if whole == 0 { rest == x }
  claim if rest == zero() { x == Rational(whole, 1) }

  n = Rational(whole, 1)
  over_one_bottom(whole + 1, 0, 1)
  identities(n)
  identities(x)
  identities(rest)
  sums_keep_order(n, x, n.negated())
  brackets_move(x, n.negated(), n)
}
