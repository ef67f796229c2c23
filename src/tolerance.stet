// The limits of a size, and how they're rounded to what a tool can show.
import big { Integer }
import ./bounds { Bounds, larger, smaller }
import ./ratio { Ratio, at_most }

// Both limits are allowed sizes. A maximum has no `low`, and a size with no tolerance has neither.
pub data Tolerance { low: Ratio? = none, high: Ratio? = none }

pub spec fn Tolerance.allows(self, size: Ratio) -> Bool {
  (if @low is some(low) { at_most(low, size) }) and (if @high is some(high) { at_most(size, high) })
}

// Each of these takes the inner bound of a limit that isn't known exactly.

pub fn Tolerance.minimum(limit: Bounds) -> Tolerance {
  claim every exact: Ratio, size: Ratio {
    if limit.holds(exact) and result.allows(size) { at_most(exact, size) }
  }

  Tolerance { low: limit.high }
}

pub fn Tolerance.maximum(limit: Bounds) -> Tolerance {
  claim every exact: Ratio, size: Ratio {
    if limit.holds(exact) and result.allows(size) { at_most(size, exact) }
  }

  Tolerance { high: limit.low }
}

// The limits may come in either order.
pub fn Tolerance.between(a: Bounds, b: Bounds) -> Tolerance {
  claim every exact_a: Ratio, exact_b: Ratio, size: Ratio {
    if a.holds(exact_a) and b.holds(exact_b) and result.allows(size) {
      (at_most(exact_a, size) or at_most(exact_b, size))
        and (at_most(size, exact_a) or at_most(size, exact_b))
    }
  }

  Tolerance { low: smaller(a.high, b.high), high: larger(a.low, b.low) }
}

pub fn Tolerance.contains(self, size: Ratio) -> Bool {
  claim result == @allows(size)

  if @low is some(low) and not low.is_at_most(size) { return false }
  if @high is some(high) and not size.is_at_most(high) { return false }
  true
}

// Whether `size` is a whole number of steps, written over the step's denominator.
pub spec fn is_reading(size: Ratio, step: Ratio) -> Bool {
  opaque
  size.bottom() == step.bottom() and step.top() > 0 and size.top() % step.top() == 0
}

// The reading of a tool that has moved `count` steps from zero.
fn reading(count: Integer, step: Ratio) -> Ratio {
  require step.sign() > 0
  claim is_reading(result, step)

  Ratio.whole(count).times(step)
}

pub fn nearest_reading(size: Ratio, step: Ratio) -> Ratio {
  require step.sign() > 0

  reading(size.over(step).rounded(), step)
}

// The lowest reading that isn't below `size`.
fn round_up(size: Ratio, step: Ratio) -> Ratio {
  require step.sign() > 0

  claim is_reading(result, step) and at_most(size, result)
  claim every other: Ratio {
    if is_reading(other, step) and at_most(size, other) { at_most(result, other) }
  }

  count = size.over(step).ceiling()
  prove every other: Ratio {
    if is_reading(other, step) and at_most(size, other) {
      count.value() * step.top() <= other.top()
    }
  } by {
    scaling_keeps_order(other.top() / step.top(), count.value(), step.top() * size.bottom())
  }

  reading(count, step)
}

// The highest reading that isn't above `size`.
fn round_down(size: Ratio, step: Ratio) -> Ratio {
  require step.sign() > 0

  claim is_reading(result, step) and at_most(result, size)
  claim every other: Ratio {
    if is_reading(other, step) and at_most(other, size) { at_most(other, result) }
  }

  count = size.over(step).floor()
  prove every other: Ratio {
    if is_reading(other, step) and at_most(other, size) {
      other.top() <= count.value() * step.top()
    }
  } by {
    scaling_keeps_order(count.value(), other.top() / step.top(), step.top() * size.bottom())
  }

  reading(count, step)
}

// What to aim for and stay within, as readings of a tool.
pub data Readings { value: Ratio, limits: Tolerance }

// Rounds the limits inward, and picks the reading within them that's nearest to `nominal`. Returns
// none if the tool has no reading within the tolerance.
pub fn Tolerance.on_tool(self, nominal: Ratio, step: Ratio) -> Readings? {
  require step.sign() > 0

  // The limits are never looser.
  claim if result is some(readings) {
    every size: Ratio {
      if readings.limits.allows(size) { @allows(size) }
    }
  }

  // No good reading is lost, either to the rounding or to a refusal.
  claim every size: Ratio {
    if is_reading(size, step) and @allows(size) {
      result is some(readings) and readings.limits.allows(size)
    }
  }

  // The tool can show all three numbers, and the value is within the limits.
  claim if result is some(readings) {
    is_reading(readings.value, step)
      and readings.limits.allows(readings.value)
      and (if readings.limits.low is some(low) { is_reading(low, step) })
      and (if readings.limits.high is some(high) { is_reading(high, step) })
  }

  limits = Tolerance {
    low: @low.map(low => round_up(low, step)),
    high: @high.map(high => round_down(high, step)),
  }

  if limits.low is some(low) and not limits.contains(low) { return none }

  var value = nearest_reading(nominal, step)
  if limits.low is some(low) { value = larger(value, low) }
  if limits.high is some(high) { value = smaller(value, high) }
  Readings { value, limits }
}
