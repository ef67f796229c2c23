// The limits of a size, and how they're rounded to what a tool can show.
import big { Integer }
import ./bounds { Bounds, larger, smaller }
import ./ratio { Ratio }
import ./rational { Rational }

// Both limits are allowed sizes. A maximum has no `low`, and a size with no tolerance has neither.
pub data Tolerance { low: Ratio? = none, high: Ratio? = none }

pub spec fn Tolerance.allows(self, size: Rational) -> Bool {
  (if @low is some(low) { low.value().is_at_most(size) })
    and (if @high is some(high) { size.is_at_most(high.value()) })
}

// Each of these takes the inner bound of a limit that isn't known exactly. Its first claim is
// that it's never looser than the limit, and its second that it gives up nothing more than that.

pub fn Tolerance.minimum(limit: Bounds) -> Tolerance {
  claim every exact: Rational, size: Rational {
    if limit.holds(exact) and result.allows(size) { exact.is_at_most(size) }
  }

  claim every size: Rational { result.allows(size) == limit.is_surely_at_most(size) }

  Tolerance { low: limit.high }
}

pub fn Tolerance.maximum(limit: Bounds) -> Tolerance {
  claim every exact: Rational, size: Rational {
    if limit.holds(exact) and result.allows(size) { size.is_at_most(exact) }
  }

  claim every size: Rational { result.allows(size) == limit.is_surely_at_least(size) }

  Tolerance { high: limit.low }
}

// The limits may come in either order.
pub fn Tolerance.between(a: Bounds, b: Bounds) -> Tolerance {
  claim every exact_a: Rational, exact_b: Rational, size: Rational {
    if a.holds(exact_a) and b.holds(exact_b) and result.allows(size) {
      (exact_a.is_at_most(size) or exact_b.is_at_most(size))
        and (size.is_at_most(exact_a) or size.is_at_most(exact_b))
    }
  }

  claim every size: Rational {
    result.allows(size)
      == ((a.is_surely_at_most(size) or b.is_surely_at_most(size))
        and (a.is_surely_at_least(size) or b.is_surely_at_least(size)))
  }

  Tolerance { low: smaller(a.high, b.high), high: larger(a.low, b.low) }
}

pub fn Tolerance.contains(self, size: Ratio) -> Bool {
  claim result == @allows(size.value())

  if @low is some(low) and not low.is_at_most(size) { return false }
  if @high is some(high) and not size.is_at_most(high) { return false }
  true
}

// Whether `size` is a whole number of steps.
pub spec fn is_reading(size: Rational, step: Ratio) -> Bool { size.over(step.value()).is_whole() }

// The reading of a tool that has moved `count` steps from zero.
fn reading(count: Integer, step: Ratio) -> Ratio {
  require step.sign() > 0
  claim result.value().over(step.value()) == Rational(count.value(), 1) by {
    rational.division_undoes(Rational(count.value(), 1), step.value())
  }

  Ratio.whole(count).times(step)
}

pub fn nearest_reading(size: Ratio, step: Ratio) -> Ratio {
  require step.sign() > 0
  claim is_reading(result.value(), step)
  claim every other: Rational {
    if is_reading(other, step) { result.value().is_as_near(size.value(), other) }
  }

  count = size.over(step).rounded()
  nearest = reading(count, step)
  prove every other: Rational {
    if is_reading(other, step) { nearest.value().is_as_near(size.value(), other) }
  } by {
    rational.nearest_whole_number(
      count.value(),
      size.value().over(step.value()),
      other.over(step.value()),
    )
    rational.quotients_keep_nearness(nearest.value(), size.value(), other, step.value())
  }

  nearest
}

// The lowest reading that isn't below `size`.
fn round_up(size: Ratio, step: Ratio) -> Ratio {
  require step.sign() > 0

  claim is_reading(result.value(), step) and size.value().is_at_most(result.value())
  claim every other: Rational {
    if is_reading(other, step) and size.value().is_at_most(other) {
      result.value().is_at_most(other)
    }
  }

  reading(size.over(step).ceiling(), step)
}

// The highest reading that isn't above `size`.
fn round_down(size: Ratio, step: Ratio) -> Ratio {
  require step.sign() > 0

  claim is_reading(result.value(), step) and result.value().is_at_most(size.value())
  claim every other: Rational {
    if is_reading(other, step) and other.is_at_most(size.value()) {
      other.is_at_most(result.value())
    }
  }

  reading(size.over(step).floor(), step)
}

// What to aim for and stay within, as readings of a tool.
pub data Readings { value: Ratio, limits: Tolerance }

// Rounds the limits inward, and picks the reading within them that's nearest to `nominal`. Returns
// none if the tool has no reading within the tolerance.
pub fn Tolerance.on_tool(self, nominal: Ratio, step: Ratio) -> Readings? {
  require step.sign() > 0

  // The limits are never looser.
  claim if result is some(readings) {
    every size: Rational {
      if readings.limits.allows(size) { @allows(size) }
    }
  }

  // No good reading is lost, either to the rounding or to a refusal.
  claim every size: Rational {
    if is_reading(size, step) and @allows(size) {
      result is some(readings) and readings.limits.allows(size)
    }
  }

  // The tool can show all three numbers, and the value is within the limits.
  claim if result is some(readings) {
    is_reading(readings.value.value(), step)
      and readings.limits.allows(readings.value.value())
      and (if readings.limits.low is some(low) { is_reading(low.value(), step) })
      and (if readings.limits.high is some(high) { is_reading(high.value(), step) })
  }

  // No good reading is nearer to the nominal size than the value is.
  claim if result is some(readings) {
    every size: Rational {
      if is_reading(size, step) and @allows(size) {
        readings.value.value().is_as_near(nominal.value(), size)
      }
    }
  }

  // There's a limit only where the drawing has one.
  claim if result is some(readings) {
    (readings.limits.low is none) == (@low is none)
      and (readings.limits.high is none) == (@high is none)
  }

  limits = Tolerance {
    low: @low.map(low => round_up(low, step)),
    high: @high.map(high => round_down(high, step)),
  }

  if limits.low is some(low) and not limits.contains(low) { return none }

  Readings { value: limits.nearest_reading(nominal, step), limits }
}

// The reading within these limits that's nearest to `nominal`.
fn Tolerance.nearest_reading(self, nominal: Ratio, step: Ratio) -> Ratio {
  require step.sign() > 0
  proved require if @low is some(low) { is_reading(low.value(), step) and @allows(low.value()) }
  proved require if @high is some(high) { is_reading(high.value(), step) }

  claim is_reading(result.value(), step) and @allows(result.value())
  claim every size: Rational {
    if is_reading(size, step) and @allows(size) { result.value().is_as_near(nominal.value(), size) }
  }

  nearest = nearest_reading(nominal, step)
  if @low is some(low) and not low.is_at_most(nearest) {
    prove nearest.value().is_as_near(nominal.value(), low.value())
    return low
  }

  if @high is some(high) and not nearest.is_at_most(high) {
    prove nearest.value().is_as_near(nominal.value(), high.value())
    return high
  }

  nearest
}
