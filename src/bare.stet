// Which unit a number takes when it's bare, with none written after it.
//
// It shares the quantity's unit if just one is written, and otherwise takes the title block's. The
// exceptions are all here, in the order in which they apply. The parser calls the first three
// functions as it goes, and a Loan then deals with the whole quantity.
import ./doubts
import ./glossary { Glossary, Part }
import ./quantity { Amount, Factor, Quantity, Term }
import ./refusal { Refusal }

// For numbers that have no unit to take, such as a tool's step or the parts of a sum.
pub fn require_units(terms: [Term]) {
  if terms.first_where(term => term.is_bare()) is some(term) { fail missing_unit(term) }
}

// "1/4-28" and "10-32" are threads, so only decimals with a dash can take the block's unit.
pub fn check_is_no_thread(start: Term, end: Term) {
  if end.is_bare() and not (start.is_decimal() and end.is_decimal()) { fail missing_unit(start) }
}

// The deviation "+0" needs no unit, so it's left with no terms. Nothing will read its numeral
// again, so any doubt or mistake in it has to be raised now.
pub fn without_zero(take deviation: Amount) -> Amount {
  if deviation.terms[..] is [term] and term.is_bare() and term.is_zero() {
    doubts.ask_about_slash(term.numeral, :deviation)
    return Amount { terms: [] }
  }

  deviation
}

// Where a quantity's bare numbers get their unit.
pub type Loan {
  shared: List<Factor>?,        // the unit that's written, if there's just one
  size_takes_block_unit: Bool,  // even if there's a unit to share
}

// Returns none if no number is bare. Refuses a size or a tolerance that can't take the other's
// unit.
pub fn Loan.for_quantity(quantity: Quantity, glossary: Glossary, has_block: Bool) -> Loan? {
  terms = quantity.terms()
  if not terms.any(term => term.is_bare()) { return none }
  shared = only_unit(terms)
  :deviations(first, second) = quantity.spread
    else return Loan { shared, size_takes_block_unit: false }
  size = quantity.amount.terms[0]
  deviations = first.terms + second.terms

  // "1.250 ± 2 thou" means 1.250 inches, and "45 ± 30 arcmin" means 45 degrees.
  size_takes_block_unit = size.is_bare() and deviations.any(term => is_fine(term, glossary))
  if size_takes_block_unit and not has_block { fail missing_unit(size) }

  // "5' ± 1/16" means a sixteenth of an inch, and "2 m ± 5" five millimetres.
  if deviations.first_where(term => needs_unit(term)) is some(borrower)
      and shared == size.unit
      and glossary.is_a_foot_or_more(size.unit) {
    fail missing_unit(borrower)
  }

  Loan { shared, size_takes_block_unit }
}

fn only_unit(terms: [Term]) -> List<Factor>? {
  first = try terms.first_where(term => not term.is_bare())
  if terms.all(term => term.is_bare() or term.unit == first.unit) { first.unit } else { none }
}

// Whether the term's unit is one that a drawing has for a tolerance on a size in a larger unit.
fn is_fine(term: Term, glossary: Glossary) -> Bool {
  fine_units = ["thou", "mil", "um", "micron", Part.minutes.symbol, Part.seconds.symbol]
  glossary.is_one_of(term, fine_units)
}

// Unlike `without_zero`, this raises no doubt. "5 m ± 1,500" would need a unit with either reading.
fn needs_unit(deviation: Term) -> Bool {
  deviation.is_bare() and not (deviation.is_zero() catch _ { false })
}

// Gives each bare number its unit, or refuses the first if there's none to give.
pub fn Loan.fill_in(self, edit quantity: Quantity, glossary: Glossary, block_unit: List<Factor>) {
  if @shared is none and (block_unit.is_empty() or has_rival_unit(quantity, glossary, block_unit)) {
    require_units(quantity.terms())
  }

  if @size_takes_block_unit { fill_in(edit quantity.amount, block_unit) }
  unit = @shared else block_unit
  quantity.edit_amounts(amount => fill_in(edit amount, unit))
}

// Whether a bare deviation may be in the other one's unit and not the block's, as the 2 may in
// "1.250 in +2 -1 thou".
fn has_rival_unit(quantity: Quantity, glossary: Glossary, block_unit: List<Factor>) -> Bool {
  :deviations(first, second) = quantity.spread else return false
  ends = [first, second].filter_map(deviation => deviation.terms.last())
  ends.any(term => term.is_bare())
    and ends.any(term => not term.is_bare() and not glossary.is_in(term, block_unit))
}

pub fn fill_in(edit amount: Amount, unit: List<Factor>) {
  for edit term in amount.terms {
    if term.is_bare() { term.unit = unit }
  }
}

fn missing_unit(term: Term) -> Refusal { Refusal(:unreadable, "{term.numeral} needs a unit") }
