// How much too high the tool reads, as its calibration label has it. It moves what the tool shows,
// and says nothing about the part.
import ./convert
import ./glossary { Glossary }
import ./limits { Limits }
import ./names { tool_origin }
import ./ratio { Ratio }
import ./rational { Rational, zero }
import ./real { Real, rough_pi }
import ./refusal { Refusal }
import ./tables { Tables }
import ./temperature
import ./tool { Tool }
import ./notation

// The field as it was written, and the error in the tool's units.
pub type ToolError = unstated | stated(Text, Real)

pub fn ToolError.parse(tables: Tables, field: Str?, tool: Tool) -> ToolError {
  written = field else return :unstated
  excess = read_excess(tables, written, tool) catch refusal { fail refusal.within("tool-error") }
  :stated(written, excess)
}

fn read_excess(tables: Tables, written: Str, tool: Tool) -> Real {
  // A thermometer that reads 2 °F high is out by a difference, whatever it's measuring.
  claim temperature.offset never called

  glossary = Glossary { tables, origin: tool_origin }
  amount = notation.parse_signed_term(tables.tokens(written), glossary, tool.unit)
  convert.difference(
    tables, amount, tool_origin, tool,
  ) catch Refusal { reason: :wrong_dimension, .. } {
    fail Refusal(:bad_request, "the unit has to measure what the tool does")
  }
}

pub fn ToolError.written(self) -> Text? {
  if self is :stated(written, _) { written } else { none }
}

// What the tool indicates for a part of this size, before that's rounded to a step.
pub spec fn ToolError.indicated(self, size: Rational, pi: Rational) -> Rational {
  if self is :stated(_, excess) { size.plus(excess.at(pi)) } else { size }
}

// An error that isn't stated counts as zero.
pub fn ToolError.is_zero(self) -> Bool {
  claim every size: Rational, pi: Rational {
    if result { @indicated(size, pi) == size }
  }

  claim if not result {
    self is :stated(_, excess) and (excess.has_pi() or excess.at(rough_pi()) != zero())
  }

  :stated(_, excess) = self else return true
  excess.fraction()?.sign() == 0
}

// Takes pi to 40 places. That's good for finding what's nearest, but not for a limit.
pub fn ToolError.shift_size(self, size: Ratio) -> Ratio {
  claim result.value() == @indicated(size.value(), rough_pi())

  if self is :stated(_, excess) { size.plus(excess.approximate()) } else { size }
}

pub fn ToolError.shift_limits(self, limits: Limits) -> Limits {
  claim every size: Rational, pi: Rational {
    result.at(pi).allows(@indicated(size, pi)) == limits.at(pi).allows(size)
  }

  if self is :stated(_, excess) { limits.plus(excess) } else { limits }
}
