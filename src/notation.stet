// Parses a quantity as a drawing writes it. What its names mean is settled later.
import ./refusal { Refusal }
import ./tokens { Kind, Token }

// With this limit on the sum of a unit's powers, no fraction gets large enough to be slow.
const max_total_power = 16

// "lb/sq in" has the factors lb¹ and in⁻².
pub data Factor { name: Text, power: Int }

// A number and its unit, as in "3 1/2 in".
pub data Term { numeral: Text, unit: List<Factor> }

pub fn Term.lone_name(self) -> Str? {
  [factor] = @unit[..] else return none
  if factor.power == 1 { factor.name[..] } else { none }
}

// Parses one number and its unit, such as a tool's resolution.
pub fn parse_term(tokens: [Token]) -> Term {
  var parser = Parser { tokens: copy tokens }
  term = parser.term()
  parser.expect_end()
  if term.unit.is_empty() { fail missing_unit(term) }
  term
}

fn missing_unit(term: Term) -> Refusal { Refusal(:unreadable, "{term.numeral} needs a unit") }

type Parser { tokens: List<Token>, at: Size = 0 }

fn Parser.peek(self, ahead: Size = 0) -> Kind? { @tokens.get(@at + ahead)?.kind }

fn Parser.eat(edit self, kind: Kind) -> Bool {
  if @peek() != kind { return false }
  @at += 1
  true
}

// Takes the next token if it's one of these words, in any case.
fn Parser.eat_word(edit self, words: [Str]) -> Bool {
  :word(word) = @peek() else return false
  words.has(word.lower_ascii()) and @eat(:word(word))
}

fn Parser.expect_end(self) {
  if @peek() is not none {
    fail Refusal(:unreadable, "there's something extra at the end")
  }
}

fn Parser.sees_name(self, ahead: Size = 0) -> Bool {
  @peek(ahead) is some(:word(word)) and word.lower_ascii() is not "to" | "per"
}

fn Parser.term(edit self) -> Term {
  :numeral(numeral) = @peek() else fail Refusal(:unreadable, "a number is missing")
  @at += 1
  Term { numeral, unit: @unit() }
}

// All that follows a slash is below the line, as drawings mean by "lb/hp hr".
fn Parser.unit(edit self) -> List<Factor> {
  var factors = @product(1)
  while @eat_divider() {
    is_bracketed = @eat(:open)
    below = @product(-1)
    if below.is_empty() {
      fail Refusal(:unreadable, "a unit is missing below the line")
    }

    if is_bracketed and not @eat(:close) { fail Refusal(:unreadable, "a bracket isn't closed") }
    factors += below
  }

  if factors.sum(factor => factor.power.abs()) > max_total_power {
    fail Refusal(:too_large, "a unit's powers add up to more than {max_total_power}")
  }

  factors
}

fn Parser.eat_divider(edit self) -> Bool {
  @eat_word(["per"]) or ((@sees_name(1) or @peek(1) == :open) and @eat(:slash))
}

fn Parser.product(edit self, sign: Int) -> List<Factor> {
  var factors = List<Factor>()
  loop {
    if not factors.is_empty() and @sees_name(1) { _ = @eat(:times) or @eat(:minus) }
    if not @sees_name() { return factors }
    factor = @factor()
    factors.push(Factor { ..factor, power: sign * factor.power })
  }
}

fn Parser.factor(edit self) -> Factor {
  prefix_power = if @eat_word(["sq", "square"]) {
    2
  } else if @eat_word(["cu", "cubic"]) {
    3
  } else {
    1
  }

  :word(name) = @peek() else fail Refusal(:unreadable, "a unit is missing after sq or cu")
  @at += 1
  if prefix_power == 1 and @peek() is some(:power(power)) {
    @at += 1
    return Factor { name, power }
  }

  Factor { name, power: prefix_power }
}
