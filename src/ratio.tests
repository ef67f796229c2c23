type Small = Int where -1000 <= it <= 1000
type Positive = Int where 1 <= it <= 1000

test "each operation is undone by its opposite" (a: Small, b: Positive, c: Positive, d: Positive) {
  x = Ratio.of(a, b)
  y = Ratio.of(c, d)
  expect x.plus(y).minus(y).equals(x)
  expect x.times(y).over(y).equals(x)
  expect not x.plus(y).is_at_most(x)
}

test "rounding agrees with Int's" (a: Small, b: Positive) {
  expect Ratio.of(a, b).floor().to_int() == a.floor_div(b)
  expect Ratio.of(a, b).ceiling().to_int() == a.ceil_div(b)
  expect Ratio.of(a, b).rounded().to_int() == a.mul_div(1, b, :half_even)
}

expect Ratio.of(-254, 100).lowest_terms() == Ratio.of(-127, 50)
expect Ratio.of(0, 7).lowest_terms() == Ratio.of(0)
expect Ratio.of(2, 3).power(3).equals(Ratio.of(8, 27))
expect Ratio.of(2, 3).power(-2).equals(Ratio.of(9, 4))
expect Ratio.of(2, 3).power(0).equals(Ratio.of(1))
