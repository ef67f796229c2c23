type Small = Int where -20 <= it <= 20
type Power = Int where -2 <= it <= 2

test "pi cancels exactly" (fraction: Small, terms: List<(Small, Power)>) {
  var sum = Real.of(Ratio.of(fraction, 3))
  for (top, power) in terms { sum = sum.plus(Real.of(Ratio.of(top, 7), power)) }

  for (top, power) in reverse terms { sum = sum.minus(Real.of(Ratio.of(top, 7), power)) }

  expect sum.bounds().exact()?.lowest_terms() == Ratio.of(fraction, 3).lowest_terms()
}

expect Real.of(Ratio.of(1), 1).minus(Real.of(Ratio.of(1), 2)).bounds().exact() is none
