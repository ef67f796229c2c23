// Parses what follows a size: a tolerance, two deviations, a second limit, or "max" or "min".
import ./bare
import ./glossary { Glossary, DashedSum }
import ./parser { Parser, maybe_given_twice }
import ./quantity { Amount, Spread, Term }
import ./refusal { Refusal }
import ./tokens { Token }

// After a deviation's own sign, a dash joins only these sums. "+0°-30'" is two deviations.
const joined_in_deviations: List<DashedSum> = [:length]

// Removes a last word such as "max". In "5 min" and "5 ft/min", the last word is a unit, but a
// lone number that's known to be a length has no minutes.
pub fn take_max_or_min(edit tokens: List<Token>, is_length: Bool) -> Spread? {
  :word(last) = tokens.last()?.kind else return none
  follows_size = match try tokens.get(tokens.size - 2)?.kind {
    :word(word) => word.lower_ascii() != "per"
    :power(_) | :close | :shape => true
    :numeral(_) => is_length and tokens.count(token => token.kind is :numeral(_)) == 1
    else => false
  }

  spread: Spread = match last.lower_ascii() {
    "max" | "maximum" => :maximum
    "min" | "minimum" if follows_size => :minimum
    else => return none
  }

  _ = tokens.pop()
  spread
}

// `size` is what the parser has just read.
pub fn read(edit parser: Parser, size: Amount, has_block: Bool) -> Spread {
  if parser.eat(:plus_or_minus) { return tolerance(edit parser) }
  if parser.eat_word(["to"]) { return :up_to(parser.signed_amount(DashedSum.all)) }
  if parser.eat(:slash) { return slashed_limits(edit parser, size) }
  if not parser.sees_sign() { return :unstated }

  // Only what comes after it shows whether this is a deviation or the end of a range.
  joined = if sees_other_limit(parser, size) { DashedSum.all[..] } else { joined_in_deviations[..] }
  first = signed(edit parser, joined)
  if parser.peek() is not none { return deviations(edit parser, first) }
  dashed_range(size, first, parser.glossary, has_block)
}

// Reads what follows a ±.
fn tolerance(edit parser: Parser) -> Spread {
  if parser.eat_percentage() is some(percent) { return :percent(percent) }
  Spread.plus_or_minus(parser.amount(DashedSum.all))
}

// A slash makes limits only of two decimals in one unit, as in ".495/.505 in". "1/2.5" may be a
// fraction, and ".75 in/1.0 ft" a taper.
fn slashed_limits(edit parser: Parser, size: Amount) -> Spread {
  other = parser.amount(DashedSum.all)
  first = lone_decimal(size) else fail unclear_limits()
  second = lone_decimal(other) else fail unclear_limits()
  if not (first.is_bare() or second.is_bare() or parser.glossary.have_same_unit(first, second)) {
    fail unclear_limits()
  }

  :up_to(other)
}

fn lone_decimal(amount: Amount) -> Term? {
  [term] = amount.terms[..] else return none
  if not amount.is_negative and term.is_decimal() { term } else { none }
}

// An amount after a sign, and how that sign is spaced.
data Signed { amount: Amount, is_dash: Bool, is_spaced_as_sign: Bool }

fn signed(edit parser: Parser, joined: [DashedSum]) -> Signed {
  (is_dash, is_spaced_as_sign) = (parser.sees_dash(), parser.sees_spaced_sign())
  Signed { amount: parser.signed_amount(joined), is_dash, is_spaced_as_sign }
}

// Whether a dash is next that leads to a second limit, as in "12°-30' - 13°-30'" and
// "12° - 13°-30'". There the dash in 13°-30' joins a sum, and isn't a deviation's minus.
fn sees_other_limit(parser: Parser, size: Amount) -> Bool {
  if not parser.sees_dash() { return false }
  start = size.terms[0]
  end = parser.peek_term(1) else return false
  start_part = parser.glossary.part(start) else return false
  end_part = parser.glossary.part(end) else return false
  if end_part != start_part { return end_part.comes_before(start_part) }
  number = end.number()
  start.number().is_at_most(number) or (size.terms.size > 1 and number.sign() > 0)
}

// Reads the second of two deviations.
fn deviations(edit parser: Parser, first: Signed) -> Spread {
  has_slash = parser.eat(:slash)
  if not parser.sees_sign() { fail unclear_limits() }
  second = signed(edit parser, joined_in_deviations)

  // "20-25-30" may be a range with its middle, and "1 m-20 cm-5 mm" a sum.
  are_set_apart = has_slash or (first.is_spaced_as_sign and second.is_spaced_as_sign)
  if first.amount.is_negative and second.amount.is_negative and not are_set_apart {
    fail unclear_minuses()
  }

  :deviations(bare.without_zero(first.amount), bare.without_zero(second.amount))
}

// "20-25" is a range, where ".500 -.002" may be half of a tolerance.
fn dashed_range(size: Amount, after: Signed, glossary: Glossary, has_block: Bool) -> Spread {
  if not after.is_dash { fail unclear_limits() }
  other = Amount { ..after.amount, is_negative: false }
  if not rises_to(size, other, glossary) {
    have_units = (size.terms + other.terms).all(term => not term.is_bare())
    fail if have_units { maybe_given_twice(unclear_limits()) } else { unclear_limits() }
  }

  if has_block { bare.check_is_no_thread(size.terms[0], other.terms[0]) }
  :up_to(other)
}

// Whether these are rising numbers in one unit, which the first may leave out.
fn rises_to(size: Amount, other: Amount, glossary: Glossary) -> Bool {
  [start] = size.terms[..] else return false
  [end] = other.terms[..] else return false
  (start.is_bare() or glossary.have_same_unit(start, end))
    and not end.number().is_at_most(start.number())
}

fn unclear_limits() -> Refusal {
  Refusal(:unreadable, "write limits as \"A to B\", or give both deviations, as in \"A +0 -B\"")
}

fn unclear_minuses() -> Refusal {
  Refusal(
    :unreadable,
    `write two minus deviations as "A -B -C" or "A -B/-C", or limits as "A to B"`,
  )
}
