// Parses the pieces that every field is made of: units, terms, and amounts that may be sums.
import ./bare
import ./doubts
import ./glossary { Glossary, Part, DashedSum }
import ./quantity { Amount, Factor, Term }
import ./refusal { Refusal }
import ./sums
import ./tokens { TokenKind, Token, is_gauge_prefix, number_sign }

// With this limit on the sum of a unit's powers, and the one on pi in tables.stet, no fraction gets
// large enough to be slow.
const max_total_power = 16

pub type Parser {
  tokens: [Token],
  pub readonly glossary: Glossary,
  has_degrees: Bool,  // of angle, beside which ' and " are minutes and seconds
  at: Size = 0,
}

pub fn Parser.new(tokens: [Token], take glossary: Glossary, has_degrees: Bool = false) -> Parser {
  Parser { tokens, glossary, has_degrees }
}

pub fn Parser.peek(self, ahead: Size = 0) -> TokenKind? { @tokens.get(@at + ahead)?.kind }

pub fn Parser.eat(edit self, kind: TokenKind) -> Bool {
  if @peek() != kind { return false }
  @at += 1
  true
}

// Takes the next token if it's one of these words, in any case.
pub fn Parser.eat_word(edit self, words: [Str]) -> Bool {
  :word(word) = @peek() else return false
  words.has(word.lower_ascii()) and @eat(:word(word))
}

pub fn Parser.expect_end(self) {
  if @peek() is none { return }
  extra = Refusal(:unreadable, "there's something extra at the end")
  is_second_amount = @at > 0 and @peek(if @sees_dash() { 1 } else { 0 }) is some(:numeral(_))
  fail if is_second_amount { maybe_given_twice(extra) } else { extra }
}

fn Parser.sees_name(self, ahead: Size = 0) -> Bool {
  @peek(ahead) is some(:word(word)) and word.lower_ascii() is not "to" | "per"
}

// The term that begins so many tokens ahead, if there's a number there.
pub fn Parser.peek_term(self, ahead: Size) -> Term? {
  if @peek(ahead) is not some(:numeral(_)) { return none }
  var rest = Parser { ..self, at: @at + ahead }
  rest.term()
}

// Degrees count wherever they are, so this comes before anything is parsed.
pub fn Parser.look_for_degrees(edit self) {
  for ahead in 0..@tokens.size {
    if @peek_term(ahead) is some(term) and @glossary.part(term) == :degrees {
      @has_degrees = true
      return
    }
  }
}

// What's refused may be a size in a second unit, as in "1/4 in-6.35 mm".
pub fn maybe_given_twice(refusal: Refusal) -> Refusal {
  Refusal { ..refusal, message: "{refusal.message}; give the size once" }
}

pub fn Parser.sees_sign(self) -> Bool { @peek() is some(:plus | :minus) }

// Whether the sign that's next has a space before it and none after it.
pub fn Parser.sees_spaced_sign(self) -> Bool {
  @tokens[@at].follows_space and not @tokens[@at].precedes_space
}

pub fn Parser.sees_dash(self) -> Bool { @tokens.get(@at) is some(token) and token.is_dash() }

// Takes any sign that's next, and returns whether it's a minus.
pub fn Parser.eat_sign(edit self) -> Bool { not @eat(:plus) and @eat(:minus) }

// Takes a number with % after it, and returns its numeral.
pub fn Parser.eat_percentage(edit self) -> Text? {
  if @peek(1) != :percent { return none }
  :numeral(percent) = @peek() else return none
  @at += 2
  percent
}

pub fn Parser.signed_amount(edit self, joined: [DashedSum]) -> Amount {
  is_negative = @eat_sign()
  Amount { ..@amount(joined), is_negative }
}

// `joined` has the sums whose parts can have a dash between them here.
pub fn Parser.amount(edit self, joined: [DashedSum]) -> Amount {
  var terms: List<Term> = [@term()]
  while @peek() is some(:numeral(_)) or @eat_dash_in_sum(joined, terms[terms.size - 1]) {
    terms.push(@term())
  }

  if terms.size > 1 {
    bare.require_units(terms)
    doubts.ask_about_sum(terms, sums.check(terms, @glossary))
  }

  Amount { terms }
}

// The dash in 5'-3" only separates the parts of a sum.
fn Parser.eat_dash_in_sum(edit self, joined: [DashedSum], previous: Term) -> Bool {
  @sees_dash()
    and @glossary.part(previous) is some(before)
    and joined.has(before.sum)
    and @peek_term(1) is some(next)
    and @glossary.part(next) is some(after)
    and before.comes_before(after)
    and @eat(:minus)
}

pub fn Parser.term(edit self) -> Term {
  if @has_gauge_prefix(@at) { @at += 1 }

  // In "1 ft #10 in", the sign was taken earlier, as a name in the unit before.
  is_numbered = @has_gauge_prefix(@at - 1)
  written = match @peek() {
    some(:numeral(number)) => number
    some(:word(letter)) if letter.size == 1 and @sees_name(1) => letter
    else => fail Refusal(:unreadable, "a number is missing")
  }

  @at += 1
  var term = Term { numeral: written, unit: @unit() }
  if is_numbered and term.is_bare() {
    // "No. 30" by itself is a number in some gauge, and the tables say which it could be.
    term.unit.push(Factor { name: number_sign, power: 1 })
  } else if is_numbered and @glossary.gauge(term) is none {
    // "#10-3/4 in" is a screw's number and its length.
    fail Refusal(:unreadable, "a number after # or No. can only be a gauge or drill number")
  }

  if @has_degrees { @read_mark_as_angle(edit term) }
  term
}

// Beside degrees, ' and " aren't feet and inches, and min and sec aren't times.
fn Parser.read_mark_as_angle(self, edit term: Term) {
  if term.lone_name() == "'" or @glossary.is_one_of(term, ["min"]) {
    term.unit[0].name = Part.minutes.symbol
  } else if term.lone_name() == "\"" or @glossary.is_one_of(term, ["sec"]) {
    term.unit[0].name = Part.seconds.symbol
  }
}

fn Parser.has_gauge_prefix(self, index: Int) -> Bool {
  @tokens.get(index)?.kind is some(:word(word)) and is_gauge_prefix(word)
}

// All that follows a slash is below the line, as drawings mean by "lb/hp hr".
pub fn Parser.unit(edit self) -> List<Factor> {
  var factors = @product(1)
  while @eat_divider() {
    is_bracketed = @eat(:open)
    below = @product(-1)
    if below.is_empty() {
      fail Refusal(:unreadable, "a unit is missing below the line")
    }

    if is_bracketed and not @eat(:close) { fail Refusal(:unreadable, "a bracket isn't closed") }
    factors += below
  }

  if factors.sum(factor => factor.power.abs()) > max_total_power {
    fail Refusal(:too_large, "a unit's powers add up to more than {max_total_power}")
  }

  factors
}

fn Parser.eat_divider(edit self) -> Bool {
  @eat_word(["per"]) or ((@sees_name(1) or @peek(1) == :open) and @eat(:slash))
}

fn Parser.product(edit self, sign: Int) -> List<Factor> {
  var factors = List<Factor>()
  loop {
    if not factors.is_empty() and @sees_name(1) { _ = @eat(:times) or @eat(:minus) }
    if not @sees_name() { return factors }
    written = @factor()
    factor = Factor { ..written, power: sign * written.power }
    if factors.last() is some(last) and @glossary.temperature_factor(last, factor) is some(scale) {
      factors[factors.size - 1] = scale
    } else {
      factors.push(factor)
    }
  }
}

fn Parser.factor(edit self) -> Factor {
  prefix_power = if @eat_word(["sq", "square"]) {
    2
  } else if @eat_word(["cu", "cubic"]) {
    3
  } else {
    1
  }

  :word(name) = @peek() else fail Refusal(:unreadable, "a unit is missing after sq or cu")
  @at += 1
  if prefix_power == 1 and @peek() is some(:power(power)) {
    @at += 1
    return Factor { name, power }
  }

  Factor { name, power: prefix_power }
}
