// What a quantity on a drawing comes to in a tool's units. This is the definition that claims go
// by, so it's kept apart from the code in convert.stet. Each function returns none for writing that
// has no certain meaning, or that measures something other than the tool does.
import ./limits { Span }
import ./names { Origin, tool_origin }
import ./numeral
import ./quantity { Amount, Quantity, Term }
import ./rational { Rational, zero }
import ./scale { Measure }
import ./tables { Tables, gauge_number }
import ./tool { Tool }

pub spec data Drawing { tables: Tables, origin: Origin, tool: Tool, is_temperature: Bool }

pub spec fn Drawing.nominal(self, quantity: Quantity, pi: Rational) -> Rational? {
  opaque
  size = try @size(quantity.amount, pi)
  :up_to(other) = quantity.spread else return size
  size.plus(try @size(other, pi)).times(Rational(1, 2))
}

pub spec fn Drawing.limits(self, quantity: Quantity, pi: Rational) -> Span? {
  opaque
  size = try @size(quantity.amount, pi)
  match quantity.spread {
    :unstated => :unstated
    :minimum => :minimum(size)
    :maximum => :maximum(size)
    :up_to(other) => :between(size, try @size(other, pi))
    :deviations(first, second) =>
      :between(size.plus(try @difference(first, pi)), size.plus(try @difference(second, pi)))
    :percent(percent) => {
      if @is_temperature { return none }
      share = size.times((try numeral.value_of(percent)).over(Rational(100, 1)))
      :between(size.minus(share), size.plus(share))
    }
  }
}

// A nominal size or a limit, which may be a temperature or a gauge number.
pub spec fn Drawing.size(self, amount: Amount, pi: Rational) -> Rational? {
  opaque
  if @is_temperature { return @temperature(amount, pi) }
  if amount.terms.size == 1
      and not amount.is_negative
      and @tables.lone_unit(amount.terms[0], @origin)?.definition is some(:gauge(sizes)) {
    size = try sizes.get(gauge_number(amount.terms[0].numeral))
    return size.measure().in_units_of(@tool.scale.measure(), pi)
  }

  @difference(amount, pi)
}

// This is the only place where a scale's zero counts.
spec fn Drawing.temperature(self, amount: Amount, pi: Rational) -> Rational? {
  if amount.terms.size != 1 { return none }
  degree = try @unit(amount.terms[0], pi)
  drawing_zero = (try @tables.lone_unit(amount.terms[0], @origin)?.zero).value()
  tool_zero = (try @tool.zero).value()
  (try @difference(amount, pi)).plus(degree.times(drawing_zero).minus(tool_zero))
}

// An amount that's only scaled. Its sign covers all of its terms.
pub spec fn Drawing.difference(self, amount: Amount, pi: Rational) -> Rational? {
  opaque
  sum = try @sum(amount.terms, pi)
  if amount.is_negative { sum.negated() } else { sum }
}

pub spec fn Drawing.sum(self, terms: [Term], pi: Rational) -> Rational? {
  last = terms.last() else return zero()
  size = (try @unit(last, pi)).times(try numeral.value_of(last.numeral))
  (try @sum(terms[..terms.size - 1], pi)).plus(size)
}

pub spec fn Drawing.unit(self, term: Term, pi: Rational) -> Rational? {
  opaque
  (try @measure(term)).in_units_of(@tool.scale.measure(), pi)
}

// A term's unit as it's written, if that has the tool's dimension. Otherwise, the masses are taken
// as weights on the drawing, on the tool or on both.
pub spec fn Drawing.measure(self, term: Term) -> Measure? {
  wanted = @tool.scale.measure().dimension
  written = try @tables.product(term.unit, @origin)
  if written.dimension == wanted { return written }
  gravity = (try @tables.gravity()).measure()
  on_drawing = @tables.masses_in(term.unit, @origin)
  on_tool = @tables.masses_in(@tool.unit, tool_origin)
  for power in [on_drawing, -on_tool, on_drawing - on_tool] {
    if written.times(gravity, power).dimension == wanted { return written.times(gravity, power) }
  }

  none
}
