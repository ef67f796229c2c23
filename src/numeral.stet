// Reads and writes numbers, such as "12", ".375", "12,5", "3/8" and "1 3/8".
import big { Integer, Nat }
import ./ratio { Ratio }
import ./refusal { Refusal }

// How a tool shows its numbers.
pub type Style = decimal(places: Size) | fraction

pub fn read(numeral: Str) -> Ratio {
  if could_be_thousands(numeral) {
    fail Refusal {
      reason: :ambiguous,
      message: "the comma in {numeral} could mark thousands or decimals",
      choices: [numeral.replace(",", ""), numeral.replace(",", ".")],
    }
  }

  value = if numeral.has('/') { read_fraction(numeral) } else { read_decimal(numeral) }
  value else fail Refusal(:unreadable, "{numeral} isn't a number")
}

pub fn style_of(numeral: Str) -> Style {
  if numeral.has('/') { return :fraction }
  :decimal(numeral.replace(",", ".").cut('.').1?.size else 0)
}

// 1,250 is 1250 in Coventry and 1.25 in Dessau.
fn could_be_thousands(numeral: Str) -> Bool {
  (before, after) = numeral.cut(',')
  after?.size == 3 and 1 <= before.size <= 3 and not before.starts_with("0")
}

fn read_digits(digits: Str) -> Ratio? { Ratio.whole((try Nat.parse_decimal(digits)).to_integer()) }

fn read_decimal(numeral: Str) -> Ratio? {
  pointed = numeral.replace(",", ".")
  (whole, after) = pointed.cut('.')
  decimals = after else ""
  (try read_digits("{whole}{decimals}")).over(power_of_ten(decimals.size))
}

fn read_fraction(numeral: Str) -> Ratio? {
  (first, second) = numeral.cut(' ')
  (above, below) = (second else first).cut('/')
  denominator = try read_digits(try below)
  if denominator.sign() <= 0 { return none }
  fraction = (try read_digits(above)).over(denominator)
  if second is none { return fraction }

  // Nobody writes 1 9/8, so it's a misreading of something else.
  if Ratio.of(1).is_at_most(fraction) { return none }
  (try read_digits(first)).plus(fraction)
}

fn power_of_ten(exponent: Size) -> Ratio { Ratio.whole(Integer.from_int(10).pow(exponent)) }

// Never rounds: a number that the style's places can't hold is written as a fraction.
pub fn write(number: Ratio, style: Style) -> Text {
  sign = if number.sign() < 0 { "-" } else { "" }
  if style is :decimal(places) and write_decimal(number.abs(), places) is some(decimal) {
    return "{sign}{decimal}"
  }

  "{sign}{write_fraction(number.abs())}"
}

// Writes the shortest decimal that's exact, or a fraction if there's none.
pub fn write_exactly(number: Ratio) -> Text {
  // If the denominator divides any power of ten, it divides this one.
  places = number.lowest_terms().denominator.magnitude.bit_length()
  text = write(number, :decimal(places))
  if text.has('.') { text.trim_end_chars("0").trim_suffix(".") } else { text }
}

fn write_decimal(number: Ratio, places: Size) -> Text? {
  scaled = number.times(power_of_ten(places))
  whole = scaled.floor()
  if not Ratio.whole(whole).equals(scaled) { return none }
  digits = whole.decimal().pad_start(places + 1, '0')
  point = digits.size - places
  if places == 0 { digits } else { "{digits[..point]}.{digits[point..]}" }
}

fn write_fraction(number: Ratio) -> Text {
  whole = number.floor()
  rest = number.minus(Ratio.whole(whole)).lowest_terms()
  if rest.sign() == 0 { return whole.decimal() }
  fraction = "{rest.numerator.decimal()}/{rest.denominator.decimal()}"
  if whole.is_zero() { fraction } else { "{whole.decimal()} {fraction}" }
}
