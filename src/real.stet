// A number as the definitions give it: a sum of fractions, each times a power of pi. Nothing is
// rounded, so 5° - 5° is exactly 0 in radians too.
import ./bounds { Bounds }
import ./ratio { Ratio }

data Part { coefficient: Ratio, pi_power: Int }

// Each power has at most one part, so the parts show whether pi has cancelled.
pub type Real { parts: List<Part> }

pub fn Real.of(coefficient: Ratio, pi_power: Int = 0) -> Real {
  Real { parts: [Part { coefficient, pi_power }] }
}

pub fn Real.plus(take self, other: Real) -> Real {
  var sum = self
  for part in other.parts { sum.add(part) }

  sum
}

fn Real.add(edit self, part: Part) {
  if @parts.find_where(own => own.pi_power == part.pi_power) is some(at) {
    @parts[at] = Part { ..part, coefficient: @parts[at].coefficient.plus(part.coefficient) }
  } else {
    @parts.push(part)
  }
}

pub fn Real.minus(take self, other: Real) -> Real { @plus(other.negated()) }

pub fn Real.negated(self) -> Real { @times(Ratio.of(-1)) }

pub fn Real.times(self, factor: Ratio) -> Real {
  Real { parts: @parts.map(part => Part { ..part, coefficient: part.coefficient.times(factor) }) }
}

pub fn Real.is_surely_at_most(self, other: Real) -> Bool { @minus(other).bounds().high.sign() <= 0 }

pub fn Real.bounds(self) -> Bounds {
  var sum = Bounds.exactly(Ratio.of(0))
  for part in @parts { sum = sum.plus(part.bounds()) }

  sum
}

fn Part.bounds(self) -> Bounds {
  if @pi_power == 0 { return Bounds.exactly(@coefficient) }
  size = Bounds.pi_to_the(@pi_power).times(@coefficient.abs())
  if @coefficient.sign() < 0 { size.negated() } else { size }
}
