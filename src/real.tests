type Small = Int where -20 <= it <= 20
type Power = Int where -2 <= it <= 2

test "pi cancels exactly" (fraction: Small, terms: List<(Small, Power)>) {
  var sum = Real.of(Ratio.of(fraction, 3))
  for (top, power) in terms { sum = sum.plus(Real.of(Ratio.of(top, 7), power)) }

  for (top, power) in reverse terms { sum = sum.minus(Real.of(Ratio.of(top, 7), power)) }

  expect sum.fraction()?.lowest_terms() == Ratio.of(fraction, 3).lowest_terms()
}

test "a power of pi is irrational and has bounds, unless it's the zeroth" {
  one = Ratio.of(1)
  expect Real.of(one, 1).fraction() is none
  expect Real.of(one, 1).minus(Real.of(one, 2)).fraction() is none
  expect Real.of(one, -1).bounds().low.times(pi_bounds.high).equals(one)
  expect Real.of(one, 0).fraction() == one
}
