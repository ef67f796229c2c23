// The size and dimension of a unit.
import ./ratio { Ratio }
import ./rational { Rational, one }
import ./real { Real }

// An angle has a dimension, so that degrees are never taken for a plain number.
pub type Base = length | mass | time | temperature | angle | current

// The power of each Base.
pub data Dimension { powers: [Int; 6] = [0; 6] }

pub fn Dimension.of(base: Base) -> Dimension {
  var dimension = Dimension {}
  dimension.powers[Int(base)] = 1
  dimension
}

// Writes it as "mass length^-1 time^-2".
pub fn Dimension.describe(self) -> Text {
  var parts = List<Text>()
  for base in Base.all {
    power = @powers[Int(base)]
    if power != 0 {
      parts.push(if power == 1 { base.name } else { "{base.name}^{power}" })
    }
  }

  if parts.is_empty() { "a plain number" } else { parts.join(" ") }
}

// This is `factor` × pi^`pi_power` of the base units. Pi is kept apart so that it cancels exactly,
// as it does from radians to milliradians.
pub data Scale { factor: Ratio, pi_power: Int = 0, dimension: Dimension = Dimension {} }
  where factor.sign() > 0

// What a Scale stands for, in claims.
pub spec data Measure { factor: Rational, pi_power: Int, dimension: List<Int> }

pub spec fn Scale.measure(self) -> Measure {
  Measure { factor: @factor.value(), pi_power: @pi_power, dimension: @dimension.powers }
}

pub spec fn plain_number() -> Measure {
  Measure { factor: one(), pi_power: 0, dimension: [0, 0, 0, 0, 0, 0] }
}

pub spec fn Measure.times(self, other: Measure, power: Int) -> Measure {
  opaque
  Measure {
    factor: @factor.times(other.factor.power(power)),
    pi_power: @pi_power + other.pi_power * power,
    dimension: range_list(0, 6)
      .map(i => (@dimension.get(i) else 0) + (other.dimension.get(i) else 0) * power),
  }
}

pub spec fn Measure.in_units_of(self, unit: Measure, pi: Rational) -> Rational? {
  if @dimension != unit.dimension { return none }
  @factor.over(unit.factor).times(pi.power(@pi_power - unit.pi_power))
}

pub fn Scale.one() -> Scale {
  claim result.measure() == plain_number()

  Scale { factor: Ratio.of(1) }
}

pub fn Scale.times_number(self, number: Ratio) -> Scale {
  require number.sign() > 0
  claim result.measure() == Measure { ..@measure(), factor: @factor.value().times(number.value()) }

  Scale { ..self, factor: @factor.times(number).lowest_terms() }
}

// Multiplies by a power of `other`.
pub fn Scale.times(self, other: Scale, power: Int) -> Scale {
  claim result.measure() == @measure().times(other.measure(), power)

  var dimension = @dimension
  for index, other_power in other.dimension.powers {
    dimension.powers[index] += other_power * power
  }

  Scale {
    factor: @factor.times(other.factor.power(power)).lowest_terms(),
    pi_power: @pi_power + other.pi_power * power,
    dimension,
  }
}

// How many of `unit` make one of this. Returns none if they measure different things.
pub fn Scale.in_units_of(self, unit: Scale) -> Real? {
  claim (result is none) == (@dimension != unit.dimension)
  claim every pi: Rational { result?.at(pi) == @measure().in_units_of(unit.measure(), pi) }
  claim if result is some(size) { size.has_pi() == (@pi_power != unit.pi_power) }

  if @dimension != unit.dimension { return none }
  Real.of(@factor.over(unit.factor).lowest_terms(), @pi_power - unit.pi_power)
}
