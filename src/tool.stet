// The volunteer's tool, which is written as its smallest step, such as "0.02 mm" or "1/64 in".
import ./glossary { Glossary }
import ./names { tool_origin }
import ./notation
import ./numeral { Style }
import ./quantity { Factor }
import ./ratio { Ratio }
import ./refusal { Refusal }
import ./scale { Base, Dimension, Scale }
import ./tables { Tables }

pub data Tool { step: Ratio, style: Style, unit: List<Factor>, scale: Scale, zero: Ratio? }
  where step.sign() > 0

pub fn Tool.parse(tables: Tables, text: Str) -> Tool {
  term = notation.parse_term(tables.tokens(text), Glossary { tables, origin: tool_origin })
  step = numeral.read(term.numeral)
  if step.sign() <= 0 { fail Refusal(:unreadable, "a step can't be zero") }
  scale = tables.scale(term.unit, tool_origin)
  Tool {
    step,
    style: numeral.style_of(term.numeral),
    unit: term.unit,
    scale,
    zero: tables.zero(term, tool_origin),
  }
}

// A tool in one of the tables' base units, to measure an amount whatever the request's tool is.
pub fn Tool.for_base(base: Base) -> Tool {
  scale = Scale { ..Scale.one(), dimension: Dimension.of(base) }
  Tool { step: Ratio.of(1), style: :fraction, unit: [], scale, zero: none }
}

pub fn Tool.measures(self, base: Base) -> Bool { @scale.dimension == Dimension.of(base) }

pub fn Tool.show(self, reading: Ratio) -> Text { numeral.write(reading, @style) }

// Writes the unit as it was understood, as in "lbf/in^2".
pub fn Tool.unit_text(self) -> Text {
  above = @unit.filter(factor => factor.power >= 0).map(factor => factor_text(factor))
  below = @unit.filter(factor => factor.power < 0).map(factor => "/{factor_text(factor)}")
  above.join(" ") + below.join("")
}

fn factor_text(factor: Factor) -> Text {
  power = factor.power.abs()
  if power == 1 { factor.name } else { "{factor.name}^{power}" }
}
