// A quantity as a drawing writes it. What its names mean is settled when it's converted.
import ./numeral
import ./ratio { Ratio }
import ./refusal { Refusal }

// "lb/sq in" has the factors lb¹ and in⁻².
pub data Factor { name: Text, power: Int }

// A number and its unit, as in "3 1/2 in". In a gauge, the numeral may be "3/0" or a letter.
pub data Term {
  numeral: Text,
  unit: List<Factor>,
  question: Refusal? = none,  // about the numeral, and left to be asked when its value is needed
}

// Terms that add up, as in "5 ft 3 1/2 in".
pub data Amount { is_negative: Bool = false, terms: List<Term> }

// What a drawing says about how far a size may be from its amount.
pub type Spread =
  | unstated
  | maximum
  | minimum
  | up_to(Amount)  // The two amounts are the limits.
  | deviations(Amount, Amount)
  | percent(Text)

pub data Quantity {
  amount: Amount,
  spread: Spread,
  is_marked_difference: Bool,
  is_radius: Bool,
  is_reference: Bool,
}

pub fn Term.is_bare(self) -> Bool { @unit.is_empty() }

pub fn Term.lone_name(self) -> Str? {
  [factor] = @unit[..] else return none
  if factor.power == 1 { factor.name[..] } else { none }
}

pub fn Term.number(self) -> Ratio {
  claim if succeeds { numeral.value_of(@numeral) == result.value() }

  if @question is some(refusal) { fail refusal }
  numeral.read(@numeral)
}

pub fn Term.is_zero(self) -> Bool { @number().sign() == 0 }

pub fn Term.is_decimal(self) -> Bool { numeral.places_in(@numeral) is not none }

pub fn Spread.plus_or_minus(deviation: Amount) -> Spread {
  :deviations(Amount { ..deviation, is_negative: true }, deviation)
}

pub fn Quantity.terms(self) -> List<Term> {
  match @spread {
    :up_to(other) => @amount.terms + other.terms
    :deviations(first, second) => @amount.terms + first.terms + second.terms
    :unstated | :maximum | :minimum | :percent(_) => @amount.terms
  }
}

pub fn Quantity.edit_amounts(edit self, change: fn(edit Amount)) {
  change(edit @amount)
  match edit @spread {
    :up_to(other) => change(edit other)
    :deviations(first, second) => {
      change(edit first)
      change(edit second)
    }
    :unstated | :maximum | :minimum | :percent(_) => {}
  }
}
