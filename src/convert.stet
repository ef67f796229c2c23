// Works out a quantity in the units of a tool. Nothing is rounded here.
import ./drawing { Drawing }
import ./limits { Limits }
import ./names { Origin, tool_origin }
import ./numeral
import ./quantity { Amount, Quantity, Term }
import ./ratio { Ratio }
import ./rational { Rational }
import ./real { Real }
import ./refusal { Refusal }
import ./scale { Scale }
import ./tables { Tables }
import ./temperature { Kind }
import ./tool { Tool }
import ./weight

pub data Converted {
  nominal: Real,
  limits: Limits,
  notes: List<Text>,  // what each name was taken to mean
}

type Converter { tables: read Tables, origin: Origin, tool: read Tool, is_temperature: Bool }

spec fn Converter.drawing(self) -> Drawing {
  Drawing { tables: @tables, origin: @origin, tool: @tool, is_temperature: @is_temperature }
}

pub fn convert(
  tables: Tables,
  quantity: Quantity,
  kind: Kind?,
  origin: Origin,
  tool: Tool,
) -> Converted {
  spec drawing = Drawing { tables, origin, tool, is_temperature: kind == :temperature }

  // The result is exactly what the drawing says.
  claim if succeeds {
    every pi: Rational {
      drawing.nominal(quantity, pi) == result.nominal.at(pi)
        and drawing.limits(quantity, pi) == result.limits.at(pi)
    }
  }

  // A rise or a drop isn't taken for a temperature, and bare degrees aren't taken for anything.
  claim if kind == :temperature and quantity.is_marked_difference { fails }
  claim if succeeds and kind is none and not quantity.is_marked_difference {
    every term in quantity.terms() { tables.lone_unit(term, origin)?.zero is none }
  }

  // Nothing is counted from a scale's zero unless the request and the drawing agree that it's a
  // temperature.
  claim if kind != :temperature or quantity.is_marked_difference { temperature.offset never called }

  is_in_degrees = quantity.terms().any(term => tables.zero(term, origin) is not none)
  is_temperature = temperature.is_temperature(kind, is_in_degrees, quantity.is_marked_difference)
  converter = Converter { tables, origin, tool, is_temperature }
  amount = converter.size(quantity.amount)
  var nominal = amount
  limits: Limits = match quantity.spread {
    :unstated => :unstated
    :maximum => :maximum(amount)
    :minimum => :minimum(amount)
    :up_to(written) => {
      other = converter.size(written)
      nominal = amount.plus(other).times(Ratio.of(1, 2))
      :between(amount, other)
    }
    :deviations(first, second) =>
      :between(amount.plus(converter.amount(first)), amount.plus(converter.amount(second)))
    :percent(percent) => {
      if is_temperature {
        fail Refusal(:wrong_kind, "a percentage of a temperature depends on its scale")
      }

      deviation = amount.times(numeral.read(percent).over(Ratio.of(100)))
      :between(amount.minus(deviation), amount.plus(deviation))
    }
  }

  Converted { nominal, limits, notes: converter.notes(quantity) }
}

// Converts an amount that's only scaled, as a deviation is.
pub fn difference(tables: Tables, amount: Amount, origin: Origin, tool: Tool) -> Real {
  claim temperature.offset never called
  claim if succeeds {
    every pi: Rational {
      Drawing { tables, origin, tool, is_temperature: false }.difference(amount, pi)
        == result.at(pi)
    }
  }

  Converter { tables, origin, tool, is_temperature: false }.amount(amount)
}

// Converts a nominal size or a limit. Unlike a deviation, it can be a temperature or a gauge
// number.
fn Converter.size(self, amount: Amount) -> Real {
  claim if succeeds {
    every pi: Rational { @drawing().size(amount, pi) == result.at(pi) }
  }

  if @is_temperature { return @amount(amount).plus(@offset(amount)) }
  if amount.terms[..] is [term]
      and not amount.is_negative
      and @tables.gauge_size(term, @origin) is some(size) {
    return @in_tool_units(size)
  }

  @amount(amount)
}

fn Converter.offset(self, amount: Amount) -> Real {
  not_on_a_scale =
    Refusal(:wrong_kind, "a temperature needs one scale on the drawing, and one on the tool")
  [term] = amount.terms[..] else fail not_on_a_scale
  temperature.offset(
    @tables.zero(term, @origin) else fail not_on_a_scale,
    @unit(term),
    @tool.zero else fail not_on_a_scale,
  )
}

fn Converter.amount(self, amount: Amount) -> Real {
  // Deviations are converted here, and "± 5 °F" is a difference even beside a temperature.
  claim temperature.offset never called
  claim if succeeds {
    every pi: Rational { @drawing().difference(amount, pi) == result.at(pi) }
  }

  var sum = Real.of(Ratio.of(0))
  for done, term in amount.terms {
    invariant every pi: Rational { @drawing().sum(amount.terms[..done], pi) == sum.at(pi) }

    sum = sum.plus(@unit(term).times(term.number()))
  }

  if amount.is_negative { sum.negated() } else { sum }
}

// The size of a term's unit, in the tool's units.
fn Converter.unit(self, term: Term) -> Real {
  claim if succeeds {
    every pi: Rational { @drawing().unit(term, pi) == result.at(pi) }
  }

  @in_tool_units(@as_weight(term) else @tables.scale(term.unit, @origin))
}

// "lb/sq in" means pounds-force, and a spring balance shows a force in kg. If the dimensions agree
// only when the masses on one side or both are weights, returns the term's unit with that much
// gravity. No other power of it is accepted, or a time squared would convert to a length.
fn Converter.as_weight(self, term: Term) -> Scale? {
  claim if succeeds and result is some(weighed) { @drawing().measure(term) == weighed.measure() }

  scale = @tables.scale(term.unit, @origin)
  if scale.dimension == @tool.scale.dimension { return none }
  on_drawing = @tables.mass_power(term.unit, @origin)
  on_tool = @tables.mass_power(@tool.unit, tool_origin)
  power = weight.gravity_power(scale, @tool.scale)
  if not [on_drawing, -on_tool, on_drawing - on_tool].has(power) { return none }
  weight.weigh(@tables, scale, @tool.scale)
}

fn Converter.in_tool_units(self, scale: Scale) -> Real {
  claim if succeeds {
    every pi: Rational {
      scale.measure().in_units_of(@tool.scale.measure(), pi) == result.at(pi)
    }
  }

  scale.in_units_of(@tool.scale) else fail Refusal(
    :wrong_dimension,
    "the drawing has {scale.dimension.describe()}, and the tool {@tool.scale.dimension.describe()}",
  )
}

fn Converter.notes(self, quantity: Quantity) -> List<Text> {
  var notes = List<Text>()
  for term in quantity.terms() {
    for factor in term.unit {
      notes.push_unique("{factor.name} = {@tables.unit(factor.name, @origin).description}")
    }

    if @tables.gauge_size(term, @origin) is none and @as_weight(term) is not none {
      notes.push_unique("a mass as its weight under standard gravity")
    }
  }

  notes
}
