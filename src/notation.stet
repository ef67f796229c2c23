// Parses a quantity as a drawing writes it. What its names mean is settled later.
import ./bare { Loan }
import ./doubts
import ./glossary { Glossary, Part, Sum }
import ./marks
import ./numeral
import ./ratio { Ratio }
import ./refusal { Refusal }
import ./spread
import ./sums
import ./tokens { Kind, Token }

// With this limit on the sum of a unit's powers, and the one on pi in tables.stet, no fraction gets
// large enough to be slow.
const max_total_power = 16

// The words that come before a gauge or drill number. A # has been respelled as the first.
fn number_signs() -> List<Str> { ["no", "letter"] }

// "lb/sq in" has the factors lb¹ and in⁻².
pub data Factor { name: Text, power: Int }

// A number and its unit, as in "3 1/2 in". In a gauge, the numeral may be "3/0" or a letter.
pub data Term {
  numeral: Text,
  unit: List<Factor>,
  question: Refusal? = none,  // about the numeral, and left to be asked when its value is needed
}

// Terms that add up, as in "5 ft 3 1/2 in".
pub data Amount { is_negative: Bool = false, terms: List<Term> }

// What a drawing says about how far a size may be from its amount.
pub type Spread =
  | unstated
  | maximum
  | minimum
  | up_to(Amount)  // The two amounts are the limits.
  | deviations(Amount, Amount)
  | percent(Text)

pub data Quantity {
  amount: Amount,
  spread: Spread,
  is_marked_difference: Bool,
  is_radius: Bool,
  is_reference: Bool,
}

pub fn Term.is_bare(self) -> Bool { @unit.is_empty() }

pub fn Term.lone_name(self) -> Str? {
  [factor] = @unit[..] else return none
  if factor.power == 1 { factor.name[..] } else { none }
}

pub fn Term.number(self) -> Ratio {
  claim if succeeds { numeral.value_of(@numeral) == result.value() }

  if @question is some(refusal) { fail refusal }
  numeral.read(@numeral)
}

pub fn Term.is_zero(self) -> Bool { @number().sign() == 0 }

// How many places a decimal is written with. A whole number or a fraction has none.
pub fn Term.places(self) -> Size? { @numeral.replace(",", ".").cut('.').1?.size }

pub fn Term.is_decimal(self) -> Bool { @places() is not none }

pub fn Spread.plus_or_minus(deviation: Amount) -> Spread {
  :deviations(Amount { ..deviation, is_negative: true }, deviation)
}

// Parses one number and its unit, such as a tool's resolution.
pub fn parse_term(tokens: [Token], glossary: Glossary) -> Term {
  var parser = Parser { tokens, glossary }
  term = parser.term()
  parser.expect_end()
  bare.require_units([term])
  term
}

// Parses one number that may have a sign, such as a tool's error. If it's bare, it takes `unit`.
pub fn parse_signed_term(tokens: [Token], glossary: Glossary, unit: List<Factor>) -> Amount {
  var parser = Parser { tokens, glossary }
  is_negative = parser.eat_sign()
  var amount = Amount { is_negative, terms: [parser.term()] }
  parser.expect_end()
  bare.fill_in(edit amount, unit)
  amount
}

// Parses a unit that has no number.
pub fn parse_unit(tokens: [Token], glossary: Glossary) -> List<Factor> {
  var parser = Parser { tokens, glossary }
  unit = parser.unit()
  parser.expect_end()
  unit
}

// Parses what follows the ± of a general tolerance.
pub fn parse_deviation(
  tokens: [Token],
  glossary: Glossary,
  block_unit: List<Factor>,
  is_for_angles: Bool,
) -> Amount {
  var parser = Parser { tokens, glossary, has_degrees: is_for_angles }
  var deviation = parser.amount(Sum.all)
  parser.expect_end()
  for term in deviation.terms { doubts.ask_about_slash(term.numeral, :deviation) }

  bare.fill_in(edit deviation, block_unit)
  deviation
}

// `block_unit` is the title block's, if there's one.
pub fn parse_quantity(
  tokens: [Token],
  glossary: Glossary,
  block_unit: List<Factor> = [],
  is_for_lengths: Bool = false,
) -> Quantity {
  has_block = not block_unit.is_empty()
  marked = marks.read(tokens, glossary, is_for_lengths)
  var unmarked = marked.tokens.filter(token => not marks_difference(token))
  is_length = is_for_lengths and (has_block or marked.shape is not none)
  one_limit = spread.take_max_or_min(edit unmarked, is_length)
  var parser = Parser { tokens: unmarked, glossary }
  parser.has_degrees = parser.sees_degrees()
  amount = parser.signed_amount(Sum.all)
  _ = parser.eat(:shape)
  has_slash = parser.peek() == :slash
  var quantity = Quantity {
    amount,
    spread: one_limit else spread.read(edit parser, amount, has_block),
    is_marked_difference: tokens.any(token => marks_difference(token)),
    is_radius: marked.shape == :radius,
    is_reference: marked.is_reference,
  }

  parser.expect_end()

  // A loan that's refused comes before any question about a slash, whose choices it would refuse.
  loan = Loan.for_quantity(quantity, glossary, has_block)
  doubts.ask_about_slashes(quantity, glossary)
  loan.fill_in(edit quantity, glossary, block_unit)
  if has_slash { doubts.check_slashed_limits(edit quantity, glossary) }
  quantity
}

fn marks_difference(token: Token) -> Bool {
  token.kind is :word(word)
    and word.lower_ascii() is "rise" | "drop" | "Δ" | "delta" | "diff" | "difference"
}

pub fn Quantity.terms(self) -> List<Term> {
  match @spread {
    :up_to(other) => @amount.terms + other.terms
    :deviations(first, second) => @amount.terms + first.terms + second.terms
    :unstated | :maximum | :minimum | :percent(_) => @amount.terms
  }
}

pub fn Quantity.edit_amounts(edit self, change: fn(edit Amount)) {
  change(edit @amount)
  match edit @spread {
    :up_to(other) => change(edit other)
    :deviations(first, second) => {
      change(edit first)
      change(edit second)
    }
    :unstated | :maximum | :minimum | :percent(_) => {}
  }
}

// Beside degrees, ' and " aren't feet and inches, and min and sec aren't times.
fn Term.read_mark_as_angle(edit self, glossary: Glossary) {
  if @lone_name() == "'" or glossary.is_one_of(self, ["min"]) {
    @unit[0].name = Part.minutes.symbol
  } else if @lone_name() == "\"" or glossary.is_one_of(self, ["sec"]) {
    @unit[0].name = Part.seconds.symbol
  }
}

pub type Parser {
  tokens: [Token],
  pub readonly glossary: Glossary,
  at: Size = 0,
  has_degrees: Bool = false,
}

pub fn Parser.peek(self, ahead: Size = 0) -> Kind? { @tokens.get(@at + ahead)?.kind }

pub fn Parser.eat(edit self, kind: Kind) -> Bool {
  if @peek() != kind { return false }
  @at += 1
  true
}

// Takes the next token if it's one of these words, in any case.
pub fn Parser.eat_word(edit self, words: [Str]) -> Bool {
  :word(word) = @peek() else return false
  words.has(word.lower_ascii()) and @eat(:word(word))
}

fn Parser.expect_end(self) {
  if @peek() is none { return }
  extra = Refusal(:unreadable, "there's something extra at the end")
  is_second_amount = @at > 0 and @peek(if @sees_dash() { 1 } else { 0 }) is some(:numeral(_))
  fail if is_second_amount { maybe_given_twice(extra) } else { extra }
}

fn Parser.sees_name(self, ahead: Size = 0) -> Bool {
  @peek(ahead) is some(:word(word)) and word.lower_ascii() is not "to" | "per"
}

// The term that begins so many tokens ahead, if there's a number there.
pub fn Parser.peek_term(self, ahead: Size) -> Term? {
  if @peek(ahead) is not some(:numeral(_)) { return none }
  var rest = Parser { ..self, at: @at + ahead }
  rest.term()
}

fn Parser.sees_degrees(self) -> Bool {
  for ahead in 0..@tokens.size {
    if @peek_term(ahead) is some(term) and @glossary.part(term) == :degrees { return true }
  }

  false
}

// What's refused may be a size in a second unit, as in "1/4 in-6.35 mm".
pub fn maybe_given_twice(refusal: Refusal) -> Refusal {
  Refusal { ..refusal, message: "{refusal.message}; give the size once" }
}

pub fn Parser.sees_sign(self) -> Bool { @peek() is some(:plus | :minus) }

// Whether the sign that's next has a space before it and none after it.
pub fn Parser.sees_spaced_sign(self) -> Bool {
  @tokens[@at].follows_space and not @tokens[@at].precedes_space
}

pub fn Parser.sees_dash(self) -> Bool { @tokens.get(@at) is some(token) and token.is_dash() }

// Takes any sign that's next, and returns whether it's a minus.
fn Parser.eat_sign(edit self) -> Bool { not @eat(:plus) and @eat(:minus) }

// Takes a number with % after it, and returns its numeral.
pub fn Parser.eat_percentage(edit self) -> Text? {
  if @peek(1) != :percent { return none }
  :numeral(percent) = @peek() else return none
  @at += 2
  percent
}

pub fn Parser.signed_amount(edit self, joined: [Sum]) -> Amount {
  is_negative = @eat_sign()
  Amount { ..@amount(joined), is_negative }
}

// `joined` has the sums whose parts can have a dash between them here.
pub fn Parser.amount(edit self, joined: [Sum]) -> Amount {
  var terms: List<Term> = [@term()]
  while @peek() is some(:numeral(_)) or @eat_dash_in_sum(joined, terms[terms.size - 1]) {
    terms.push(@term())
  }

  if terms.size > 1 {
    bare.require_units(terms)
    doubts.ask_about_sum(terms, sums.check(terms, @glossary))
  }

  Amount { terms }
}

// The dash in 5'-3" only separates the parts of a sum.
fn Parser.eat_dash_in_sum(edit self, joined: [Sum], previous: Term) -> Bool {
  @sees_dash()
    and @glossary.part(previous) is some(before)
    and joined.has(before.sum)
    and @peek_term(1) is some(next)
    and @glossary.part(next) is some(after)
    and before.comes_before(after)
    and @eat(:minus)
}

fn Parser.term(edit self) -> Term {
  is_numbered = @eat_word(number_signs()) or @follows_number_sign()
  written = match @peek() {
    some(:numeral(number)) => number
    some(:word(letter)) if letter.size == 1 and @sees_name(1) => letter
    else => fail Refusal(:unreadable, "a number is missing")
  }

  @at += 1
  var term = Term { numeral: written, unit: @unit() }
  if is_numbered and term.is_bare() {
    // "No. 30" by itself is a number in some gauge, and the tables say which it could be.
    term.unit.push(Factor { name: "No", power: 1 })
  } else if is_numbered and @glossary.gauge(term) is none {
    // "#10-3/4 in" is a screw's number and its length.
    fail Refusal(:unreadable, "a number after # or No. can only be a gauge or drill number")
  }

  if @has_degrees { term.read_mark_as_angle(@glossary) }
  term
}

// In "1 ft #10 in", the sign has been taken as a name in the unit before.
fn Parser.follows_number_sign(self) -> Bool {
  @tokens.get(@at - 1)?.kind is some(:word(word)) and number_signs().has(word.lower_ascii())
}

// All that follows a slash is below the line, as drawings mean by "lb/hp hr".
fn Parser.unit(edit self) -> List<Factor> {
  var factors = @product(1)
  while @eat_divider() {
    is_bracketed = @eat(:open)
    below = @product(-1)
    if below.is_empty() {
      fail Refusal(:unreadable, "a unit is missing below the line")
    }

    if is_bracketed and not @eat(:close) { fail Refusal(:unreadable, "a bracket isn't closed") }
    factors += below
  }

  if factors.sum(factor => factor.power.abs()) > max_total_power {
    fail Refusal(:too_large, "a unit's powers add up to more than {max_total_power}")
  }

  factors
}

fn Parser.eat_divider(edit self) -> Bool {
  @eat_word(["per"]) or ((@sees_name(1) or @peek(1) == :open) and @eat(:slash))
}

fn Parser.product(edit self, sign: Int) -> List<Factor> {
  var factors = List<Factor>()
  loop {
    if not factors.is_empty() and @sees_name(1) { _ = @eat(:times) or @eat(:minus) }
    if not @sees_name() { return factors }
    written = @factor()
    factor = Factor { ..written, power: sign * written.power }
    if factors.last() is some(last) and @glossary.scale_in(last, factor) is some(scale) {
      factors[factors.size - 1] = scale
    } else {
      factors.push(factor)
    }
  }
}

fn Parser.factor(edit self) -> Factor {
  prefix_power = if @eat_word(["sq", "square"]) {
    2
  } else if @eat_word(["cu", "cubic"]) {
    3
  } else {
    1
  }

  :word(name) = @peek() else fail Refusal(:unreadable, "a unit is missing after sq or cu")
  @at += 1
  if prefix_power == 1 and @peek() is some(:power(power)) {
    @at += 1
    return Factor { name, power }
  }

  Factor { name, power: prefix_power }
}
