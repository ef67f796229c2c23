// Reads a quantity as a drawing writes it, and the numbers and units in other fields.
import ./bare { Loan }
import ./doubts
import ./glossary { Glossary, DashedSum }
import ./marks
import ./parser { Parser }
import ./quantity { Amount, Factor, Quantity, Term }
import ./spread
import ./tokens { Token }

// Parses one number and its unit, such as a tool's resolution.
pub fn parse_term(tokens: [Token], glossary: Glossary) -> Term {
  var parser = Parser(tokens, glossary)
  term = parser.term()
  parser.expect_end()
  bare.require_units([term])
  term
}

// Parses one number that may have a sign, such as a tool's error. If it's bare, it takes `unit`.
pub fn parse_signed_term(tokens: [Token], glossary: Glossary, unit: List<Factor>) -> Amount {
  var parser = Parser(tokens, glossary)
  is_negative = parser.eat_sign()
  var amount = Amount { is_negative, terms: [parser.term()] }
  parser.expect_end()
  bare.fill_in(edit amount, unit)
  amount
}

// Parses a unit that has no number.
pub fn parse_unit(tokens: [Token], glossary: Glossary) -> List<Factor> {
  var parser = Parser(tokens, glossary)
  unit = parser.unit()
  parser.expect_end()
  unit
}

// Parses what follows the ± of a general tolerance.
pub fn parse_deviation(
  tokens: [Token],
  glossary: Glossary,
  block_unit: List<Factor>,
  is_for_angles: Bool,
) -> Amount {
  var parser = Parser(tokens, glossary, has_degrees: is_for_angles)
  var deviation = parser.amount(DashedSum.all)
  parser.expect_end()
  for term in deviation.terms { doubts.ask_about_slash(term.numeral, :deviation) }

  bare.fill_in(edit deviation, block_unit)
  deviation
}

// `block_unit` is the title block's, if there's one.
pub fn parse_quantity(
  tokens: [Token],
  glossary: Glossary,
  block_unit: List<Factor> = [],
  is_for_lengths: Bool = false,
) -> Quantity {
  has_block = not block_unit.is_empty()
  marked = marks.read(tokens, glossary, is_for_lengths)
  var unmarked = marked.tokens.filter(token => not marks_difference(token))
  is_length = is_for_lengths and (has_block or marked.shape is not none)
  one_limit = spread.take_max_or_min(edit unmarked, is_length)
  var parser = Parser(unmarked, glossary)
  parser.look_for_degrees()
  amount = parser.signed_amount(DashedSum.all)
  _ = parser.eat(:shape)
  has_slash = parser.peek() == :slash
  var quantity = Quantity {
    amount,
    spread: one_limit else spread.read(edit parser, amount, has_block),
    is_marked_difference: tokens.any(token => marks_difference(token)),
    is_radius: marked.shape == :radius,
    is_reference: marked.is_reference,
  }

  parser.expect_end()

  // A loan that's refused comes before any question about a slash, whose choices it would refuse.
  loan = Loan.for_quantity(quantity, glossary, has_block)
  doubts.ask_about_slashes(quantity, glossary)
  if loan is some(needed) { needed.fill_in(edit quantity, glossary, block_unit) }
  if has_slash { doubts.check_slashed_limits(edit quantity, glossary) }
  quantity
}

fn marks_difference(token: Token) -> Bool {
  token.kind is :word(word)
    and word.lower_ascii() is "rise" | "drop" | "Δ" | "delta" | "diff" | "difference"
}
