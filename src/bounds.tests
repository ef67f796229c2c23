// The arctangent of 1/n, to within 1/n^(2 * terms + 1).
fn arctangent(n: Int, terms: Int) -> Ratio {
  var sum = Ratio.of(0)
  for k in 0..terms {
    sum = sum.plus(
      Ratio.of(if k % 2 == 0 { 1 } else { -1 }, 2 * k + 1).over(Ratio.of(n).power(2 * k + 1))
    )
  }

  sum
}

test "pi is bounded on both sides, to 40 places" {
  // These are two successive convergents of its continued fraction.
  expect Ratio.of(2_646_693_125_139_304_345, 842_468_587_426_513_207).is_at_most(pi_bounds.low)
  expect pi_bounds.high.is_at_most(Ratio.of(430_010_946_591_069_243, 136_876_735_467_187_340))

  // Machin's formula gives all of the places.
  pi = arctangent(5, 40).times(Ratio.of(16)).minus(arctangent(239, 40).times(Ratio.of(4)))
  error = Ratio.of(10).power(-50)
  expect pi_bounds.low.is_at_most(pi.minus(error)) and pi.plus(error).is_at_most(pi_bounds.high)
  expect pi_bounds.high.minus(pi_bounds.low).equals(Ratio.of(10).power(-40))
}
