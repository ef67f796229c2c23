// The inductions over a Real's parts.
part of real

proof fn one_part_grows(parts: [Part], at: Int, grown: Part, growth: Rational, pi: Rational) {
  require 0 <= at < parts.size, grown.at(pi) == parts[at].at(pi).plus(growth)
  claim total(parts.with_item_at(at, grown), pi) == total(parts, pi).plus(growth)

  (rest, last) = (parts[..parts.size - 1], parts[parts.size - 1].at(pi))
  brackets_move(total(rest, pi), last, growth)
  if at < rest.size {
    one_part_grows(rest, at, grown, growth, pi)
    brackets_move(total(rest, pi), growth, last)
  }
}

proof fn every_part_scales(parts: [Part], scaled: [Part], factor: Rational, pi: Rational) {
  require scaled.size == parts.size
  require every i in 0..parts.size {
    scaled[i].pi_power == parts[i].pi_power
      and scaled[i].coefficient.value() == parts[i].coefficient.value().times(factor)
  }

  claim total(scaled, pi) == total(parts, pi).times(factor)

  identities(factor)
  if parts.last() is some(last) {
    every_part_scales(parts[..parts.size - 1], scaled[..parts.size - 1], factor, pi)
    brackets_move(total(parts[..parts.size - 1], pi), last.at(pi), factor)
    brackets_move(last.coefficient.value(), factor, pi.power(last.pi_power))
    brackets_move(last.coefficient.value(), pi.power(last.pi_power), factor)
  }
}

proof fn total_is_between(parts: [Part], pi: Rational) {
  require pi_bounds.holds(pi)
  claim extreme(parts, true).is_at_most(total(parts, pi))
  claim total(parts, pi).is_at_most(extreme(parts, false))

  if parts.last() is some(last) {
    rest = parts[..parts.size - 1]
    total_is_between(rest, pi)
    (low, high) = (pi_bounds.low.value(), pi_bounds.high.value())
    rational.powers_keep_order(low, pi, last.pi_power)
    rational.powers_keep_order(pi, high, last.pi_power)
    rational.products_stay_between(
      low.power(last.pi_power),
      pi.power(last.pi_power),
      high.power(last.pi_power),
      last.coefficient.value(),
    )
    (a, b) = (last.at(low), last.at(high))
    rational.sums_of_greater_are_greater(
      extreme(rest, true),
      total(rest, pi),
      if a.is_at_most(b) { a } else { b },
      last.at(pi),
    )
    rational.sums_of_greater_are_greater(
      total(rest, pi),
      extreme(rest, false),
      last.at(pi),
      if a.is_at_most(b) { b } else { a },
    )
  }
}

proof fn total_without_pi(parts: [Part], pi: Rational) {
  require every part in parts { not part.has_pi() }
  claim extreme(parts, true) == total(parts, pi) and extreme(parts, false) == total(parts, pi)

  if parts.last() is some(last) {
    total_without_pi(parts[..parts.size - 1], pi)
    identities(pi.power(last.pi_power))
    identities(pi_bounds.low.value().power(last.pi_power))
    identities(pi_bounds.high.value().power(last.pi_power))
  }
}
