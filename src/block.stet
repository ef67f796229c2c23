// A drawing's title block, which gives its unit and general tolerances once for all of its sizes.
import ./convert
import ./doubts
import ./glossary { Glossary }
import ./notation
import ./numeral
import ./quantity { Amount, Factor, Quantity, Term }
import ./ratio { Ratio }
import ./real { Real }
import ./refusal { Refusal }
import ./scale { Base, Dimension }
import ./tokens
import ./tool { Tool }

// The sizes that an entry covers.
pub type Class = fractions | places(Size) | decimals | up_to(Ratio) | angles

// A general tolerance, such as ".XX ±.01". Each term of `deviation` has a unit.
pub data Entry { written: Text, class: Class, deviation: Amount }

// A request with no block has an empty unit.
pub data Block { unit: List<Factor> = [], entries: List<Entry> = [] }

pub fn Block.parse(glossary: Glossary, unit: Str?, tolerances: Str?) -> Block {
  read_block(glossary, unit, tolerances) catch refusal { fail refusal.within("the title block") }
}

fn mistake(message: Str) -> Refusal { Refusal(:bad_request, message) }

fn read_block(glossary: Glossary, unit: Str?, tolerances: Str?) -> Block {
  var block = Block {}
  if unit is some(written) { block.unit = read_unit(glossary, written) }
  entries = tolerances else return block
  if unit is none { fail mistake("block-tolerance needs block-unit") }
  for entry in entries.split(';') { block.add_entry(glossary, entry.trim()) }

  block
}

fn read_unit(glossary: Glossary, written: Str) -> List<Factor> {
  unit = notation.parse_unit(glossary.tables.tokens(written), glossary)
  if glossary.tables.scale(unit, glossary.origin).dimension != Dimension.of(:length) {
    fail mistake("block-unit has to be a unit of length")
  }

  unit
}

fn Block.add_entry(edit self, glossary: Glossary, written: Str) {
  plain = tokens.respell(written)
  (name, after) = plain.cut_text("±")
  amount = after else fail mistake("each entry needs a class, ± and an amount")
  class = read_class(name.trim())
  if @entry_of(class) is not none { fail mistake("{name.trim()} is given twice") }
  for earlier in @entries { check_order(earlier.class, class) }

  base: Base = if class == :angles { :angle } else { :length }
  deviation =
    notation.parse_deviation(glossary.tables.tokens(amount), glossary, @unit, base == :angle)

  // An entry that no size uses has to convert too.
  _ = measure(glossary, deviation, base) catch Refusal { reason: :wrong_dimension, .. } {
    fail mistake("{name.trim()} needs a unit of {base.name}")
  }

  @entries.push(Entry { written, class, deviation })
}

fn read_class(written: Str) -> Class {
  name = written.lower_ascii()
  if name.strip_prefix(".") is some(places)
      and not places.is_empty()
      and places.bytes.all(byte => byte == 'x') {
    return :places(places.size)
  }

  if name.starts_with("up ") { return :up_to(read_upper_size(name)) }

  match name {
    "fractions" => :fractions
    "decimals" => :decimals
    "angles" => :angles
    else =>
      fail mistake("the classes are fractions, .X, .XX and so on, decimals, up to N and angles")
  }
}

// Reads the 30 of "up to 30".
fn read_upper_size(name: Str) -> Ratio {
  kinds = tokens.split(name).map(token => token.kind)
  [:word("up"), :word("to"), :numeral(size)] =
    kinds[..] else fail mistake("up to needs a number with no unit")
  doubts.ask_about_slash(size, :among_others)
  numeral.read(size)
}

fn check_order(earlier: Class, later: Class) {
  match (earlier, later) {
    (:angles, _) | (_, :angles) => {}
    (:up_to(smaller), :up_to(larger)) => {
      if larger.is_at_most(smaller) { fail mistake("the sizes after up to have to rise") }
    }
    (:up_to(_), _) | (_, :up_to(_)) => fail mistake("up to can't be beside another class of length")
    else => {}
  }
}

// An amount in the tables' base unit.
fn measure(glossary: Glossary, amount: Amount, base: Base) -> Real {
  convert.difference(glossary.tables, amount, glossary.origin, Tool.for_base(base))
}

fn Block.entry_of(self, class: Class) -> Entry? {
  @entries.first_where(entry => entry.class == class)
}

// The entry that serves a quantity, if one does. A quantity that doesn't measure what the tool does
// is refused when it's converted, so the tool says which sizes are angles.
pub fn Block.entry_for(self, glossary: Glossary, quantity: Quantity, tool: Tool) -> Entry? {
  claim if quantity.spread is not :unstated or quantity.is_reference { succeeds and result is none }
  claim if succeeds and result is some(entry) { @entries.has(entry) }

  if @entries.is_empty() or quantity.spread is not :unstated or quantity.is_reference {
    return none
  }

  if tool.measures(:angle) { return @entry_of(:angles) }
  last = try quantity.amount.terms.last()
  if not tool.measures(:length) or not glossary.is_in(last, @unit) { return none }
  if @entries.any(entry => entry.class is :up_to(_)) {
    return @entry_by_size(glossary, quantity.amount)
  }

  places = numeral.places_in(last.numeral) else return @entry_of(:fractions)
  @entry_of(:places(places)) else @entry_of(:decimals)
}

fn Block.entry_by_size(self, glossary: Glossary, amount: Amount) -> Entry? {
  size = measure(glossary, Amount { ..amount, is_negative: false }, :length)
  unit = measure(glossary, Amount { terms: [Term { numeral: "1", unit: @unit }] }, :length)

  // Each part of the size is in a whole number of the block's unit, so pi can't leave a doubt.
  @entries.first_where(entry => {
    entry.class is :up_to(number) and size.is_surely_at_most(unit.times(number))
  })
}
