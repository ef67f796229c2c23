// The inductions over a Real's multiples.
part of real

proof fn one_multiple_grows(
  multiples: [Multiple],
  at: Int,
  grown: Multiple,
  growth: Rational,
  pi: Rational,
) {
  require 0 <= at < multiples.size, grown.at(pi) == multiples[at].at(pi).plus(growth)
  claim total(multiples.with_item_at(at, grown), pi) == total(multiples, pi).plus(growth)

  (rest, last) = (multiples[..multiples.size - 1], multiples[multiples.size - 1].at(pi))
  brackets_move(total(rest, pi), last, growth)
  if at < rest.size {
    one_multiple_grows(rest, at, grown, growth, pi)
    brackets_move(total(rest, pi), growth, last)
  }
}

proof fn every_multiple_scales(
  multiples: [Multiple],
  scaled: [Multiple],
  factor: Rational,
  pi: Rational,
) {
  require scaled.size == multiples.size
  require every i in 0..multiples.size {
    scaled[i].pi_power == multiples[i].pi_power
      and scaled[i].coefficient.value() == multiples[i].coefficient.value().times(factor)
  }

  claim total(scaled, pi) == total(multiples, pi).times(factor)

  identities(factor)
  if multiples.last() is some(last) {
    every_multiple_scales(multiples[..multiples.size - 1], scaled[..multiples.size - 1], factor, pi)
    brackets_move(total(multiples[..multiples.size - 1], pi), last.at(pi), factor)
    brackets_move(last.coefficient.value(), factor, pi.power(last.pi_power))
    brackets_move(last.coefficient.value(), pi.power(last.pi_power), factor)
  }
}

proof fn total_is_between(multiples: [Multiple], pi: Rational) {
  require pi_bounds.holds(pi)
  claim extreme(multiples, true).is_at_most(total(multiples, pi))
  claim total(multiples, pi).is_at_most(extreme(multiples, false))

  if multiples.last() is some(last) {
    rest = multiples[..multiples.size - 1]
    total_is_between(rest, pi)
    (low, high) = (pi_bounds.low.value(), pi_bounds.high.value())
    rational.powers_keep_order(low, pi, last.pi_power)
    rational.powers_keep_order(pi, high, last.pi_power)
    rational.products_stay_between(
      low.power(last.pi_power),
      pi.power(last.pi_power),
      high.power(last.pi_power),
      last.coefficient.value(),
    )
    (a, b) = (last.at(low), last.at(high))
    rational.sums_of_greater_are_greater(
      extreme(rest, true),
      total(rest, pi),
      if a.is_at_most(b) { a } else { b },
      last.at(pi),
    )
    rational.sums_of_greater_are_greater(
      total(rest, pi),
      extreme(rest, false),
      last.at(pi),
      if a.is_at_most(b) { b } else { a },
    )
  }
}

proof fn total_without_pi(multiples: [Multiple], pi: Rational) {
  require every multiple in multiples { not multiple.has_pi() }
  claim extreme(multiples, true) == total(multiples, pi)
    and extreme(multiples, false) == total(multiples, pi)

  if multiples.last() is some(last) {
    total_without_pi(multiples[..multiples.size - 1], pi)
    identities(pi.power(last.pi_power))
    identities(pi_bounds.low.value().power(last.pi_power))
    identities(pi_bounds.high.value().power(last.pi_power))
  }
}
