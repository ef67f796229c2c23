// Reads and writes numbers, such as "12", ".375", "12,5", "3/8" and "1 3/8".
import big { Integer, Nat }
import ./ratio { Ratio }
import ./rational { Rational }
import ./refusal { Refusal }

part lemmas/numeral

// How a tool shows its numbers.
pub type Style = decimal(places: Size) | fraction

// The number that a numeral stands for, or none if it isn't one.
pub spec fn value_of(numeral: [u8]) -> Rational? {
  opaque
  if numeral.has('/') { value_of_fraction(numeral) } else { value_of_decimal(numeral) }
}

// A reply's numbers can also have a minus sign.
pub spec fn signed_value_of(numeral: [u8]) -> Rational? {
  opaque
  if numeral.first() == '-' { (try value_of(numeral[1..])).negated() } else { value_of(numeral) }
}

spec fn value_of_whole(digits: [u8]) -> Rational? {
  opaque
  if digits.size > 0 and are_digits(digits) {
    Rational(value_of_digits(digits, 10), 1)
  } else {
    none
  }
}

spec fn are_digits(text: [u8]) -> Bool {
  every byte in text { '0' <= byte <= '9' }
}

spec fn value_of_decimal(numeral: [u8]) -> Rational? {
  (whole, after) = numeral.replace(",", ".").cut('.')
  decimals = after else []
  (try value_of_whole(whole + decimals)).over(Rational(big.power(10, decimals.size), 1))
}

spec fn value_of_fraction(numeral: [u8]) -> Rational? {
  (first, second) = numeral.cut(' ')
  (above, below) = (second else first).cut('/')
  bottom = try value_of_whole(try below)
  if not bottom.is_positive() { return none }
  fraction = (try value_of_whole(above)).over(bottom)
  if second is none { fraction } else { (try value_of_whole(first)).plus(fraction) }
}

pub fn read(numeral: Str) -> Ratio {
  claim if succeeds { value_of(numeral) == result.value() }

  if could_be_thousands(numeral) { fail comma_question(numeral, comma_readings(numeral)) }

  value = if numeral.has('/') { read_fraction(numeral) } else { read_decimal(numeral) }
  value else fail Refusal(:unreadable, "{numeral} isn't a number")
}

// How many places a decimal is written with. A whole number or a fraction has none.
pub fn places_in(numeral: Str) -> Size? { numeral.replace(",", ".").cut('.').1?.size }

// A tool whose step is a whole number shows decimals with no places.
pub fn style_of(numeral: Str) -> Style {
  if numeral.has('/') { :fraction } else { :decimal(places_in(numeral) else 0) }
}

// 1,250 is 1250 in Coventry and 1.25 in Dessau.
pub fn could_be_thousands(numeral: Str) -> Bool {
  (before, after) = numeral.cut(',')
  after?.size == 3 and 1 <= before.size <= 3 and not before.starts_with("0")
}

pub fn comma_question(numeral: Str, take choices: List<Text>) -> Refusal {
  Refusal {
    reason: :ambiguous,
    message: "the comma in {numeral} could mark thousands or decimals",
    choices,
  }
}

// The two ways to read a numeral whose comma is in doubt, or else just the numeral.
pub fn comma_readings(numeral: Str) -> List<Text> {
  if not could_be_thousands(numeral) { return [numeral] }
  [settle_comma(numeral, ""), settle_comma(numeral, ".")]
}

// Puts `mark` in place of a comma that's in doubt.
pub fn settle_comma(numeral: Str, mark: Str) -> Text {
  if could_be_thousands(numeral) { numeral.replace(",", mark) } else { numeral }
}

fn read_digits(digits: Str) -> Ratio? {
  claim if result is some(number) { value_of_whole(digits) == number.value() }

  Ratio.whole((try Nat.parse_decimal(digits)).to_integer())
}

fn read_decimal(numeral: Str) -> Ratio? {
  pointed = numeral.replace(",", ".")
  (whole, after) = pointed.cut('.')
  decimals = after else ""
  (try read_digits("{whole}{decimals}")).over(power_of_ten(decimals.size))
}

fn read_fraction(numeral: Str) -> Ratio? {
  (first, second) = numeral.cut(' ')
  (above, below) = (second else first).cut('/')
  denominator = try read_digits(try below)
  if denominator.sign() <= 0 { return none }
  fraction = (try read_digits(above)).over(denominator)
  if second is none { return fraction }

  // Nobody writes 1 9/8, so it's a misreading of something else.
  if Ratio.of(1).is_at_most(fraction) { return none }
  (try read_digits(first)).plus(fraction)
}

fn power_of_ten(exponent: Size) -> Ratio {
  claim result.value() == Rational(big.power(10, exponent), 1)

  Ratio.whole(Integer.from_int(10).pow(exponent))
}

// Never rounds: a number that the style's places can't hold is written as a fraction.
pub fn write(number: Ratio, style: Style) -> Text {
  claim signed_value_of(result) == number.value()

  proof rational.abs_drops_the_sign(number.value())
  sign = if number.sign() < 0 { "-" } else { "" }
  if style is :decimal(places) and write_decimal(number.abs(), places) is some(decimal) {
    return "{sign}{decimal}"
  }

  "{sign}{write_fraction(number.abs())}"
}

// Writes the shortest decimal that's exact, or a fraction if there's none.
pub fn write_exactly(number: Ratio) -> Text {
  claim signed_value_of(result) == number.value()

  // If the denominator divides any power of ten, it divides this one.
  places = number.lowest_terms().denominator.magnitude.bit_length()
  padded = write(number, :decimal(places))
  write(number, :decimal(padded.cut('.').1?.trim_end_chars("0").size else 0))
}

fn write_decimal(number: Ratio, places: Size) -> Text? {
  proved require rational.zero().is_at_most(number.value())
  claim if result is some(text) { value_of(text) == number.value() and text.first() != '-' }

  scaled = number.times(power_of_ten(places))
  whole = scaled.floor()
  if not Ratio.whole(whole).equals(scaled) { return none }
  digits = whole.decimal().pad_start(places + 1, '0')
  point = digits.size - places
  proof {
    rational.division_undoes(number.value(), power_of_ten(places).value())
    rational.products_keep_order(rational.zero(), number.value(), power_of_ten(places).value())
    rational.identities(power_of_ten(places).value())
    rational.arithmetic(0, 1, whole.value(), 1)
    padding_keeps_value(whole.value(), places + 1)
    point_divides(digits, point)
  }

  if places == 0 { digits } else { "{digits[..point]}.{digits[point..]}" }
}

fn write_fraction(number: Ratio) -> Text {
  proved require rational.zero().is_at_most(number.value())
  claim value_of(result) == number.value() and result.first() != '-'

  whole = number.floor()
  rest = number.minus(Ratio.whole(whole)).lowest_terms()
  proof {
    rational.whole_part_and_rest(number.value(), whole.value())
    rational.arithmetic(0, 1, rest.numerator.value(), rest.denominator.value())
    fraction_reads_back(whole.value(), rest.numerator.value(), rest.denominator.value())
  }

  if rest.sign() == 0 { return whole.decimal() }
  fraction = "{rest.numerator.decimal()}/{rest.denominator.decimal()}"
  if whole.is_zero() { fraction } else { "{whole.decimal()} {fraction}" }
}
