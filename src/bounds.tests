test "pi is bounded on both sides, and its zeroth power is exact" {
  pi = Bounds.pi_to_the(1)

  // These are two successive convergents of its continued fraction.
  expect Ratio.of(2_646_693_125_139_304_345, 842_468_587_426_513_207).is_at_most(pi.low)
  expect pi.high.is_at_most(Ratio.of(430_010_946_591_069_243, 136_876_735_467_187_340))
  expect pi.exact() is none
  expect Bounds.pi_to_the(-1).low.times(pi.high).equals(Ratio.of(1))
  expect Bounds.pi_to_the(0).exact() == Ratio.of(1)
}
