type Tenths = Int where -60 <= it <= 60
type Step = Int where 1 <= it <= 25

fn tenths(count: Int) -> Ratio { Ratio.of(count, 10) }

fn is_at(limit: Ratio?, count: Int?) -> Bool {
  if limit is some(ratio) and count is some(n) { return ratio.equals(tenths(n)) }
  limit is none and count is none
}

test "rounding agrees with trying every reading of the tool" (
  low: Tenths?,
  high: Tenths?,
  nominal: Tenths,
  step: Step,
) {
  good = List
    .filled_by(201, i => (i - 100) * step)
    .filter(size => (low else size) <= size <= (high else size))
  tolerance = Tolerance { low: low.map(n => tenths(n)), high: high.map(n => tenths(n)) }
  readings = tolerance.on_tool(tenths(nominal), tenths(step)) else {
    expect good.is_empty()
    return
  }

  expect is_at(readings.limits.low, if low is none { none } else { good.first() })
  expect is_at(readings.limits.high, if high is none { none } else { good.last() })
  expect is_at(
    readings.value,
    good.min_by(size => ((size - nominal).abs(), (size / step).abs() % 2)),
  )
}

test "limits that aren't exact are taken from the inside" {
  a = Bounds { low: tenths(1), high: tenths(2) }
  b = Bounds { low: tenths(8), high: tenths(9) }
  expect Tolerance.between(a, b) == Tolerance { low: tenths(2), high: tenths(8) }
  expect Tolerance.between(b, a) == Tolerance.between(a, b)
  expect Tolerance.between(a, a).on_tool(tenths(1), tenths(1)) is none
}
