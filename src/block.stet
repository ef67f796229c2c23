// A drawing's title block, which gives its unit and general tolerances once for all of its sizes.
import ./convert
import ./glossary { Glossary }
import ./notation { Amount, Factor, Quantity, Term }
import ./real { Real }
import ./refusal { Refusal }
import ./scale { Base, Dimension }
import ./tokens
import ./tool { Tool }

// The sizes that an entry covers.
pub type Class = fractions | places(Size) | decimals | angles

// A general tolerance, such as ".XX ±.01". Each term of `deviation` has a unit.
pub data Entry { written: Text, class: Class, deviation: Amount }

// A request with no block has an empty unit.
pub data Block { unit: List<Factor> = [], entries: List<Entry> = [] }

pub fn Block.parse(glossary: Glossary, unit: Str?, tolerances: Str?) -> Block {
  read_block(glossary, unit, tolerances) catch refusal {
    fail Refusal {
      reason: if refusal.reason == :ambiguous { :ambiguous } else { :bad_request },
      message: "in the title block, {refusal.message}",
      choices: refusal.choices,
    }
  }
}

fn mistake(message: Str) -> Refusal { Refusal(:bad_request, message) }

fn read_block(glossary: Glossary, unit: Str?, tolerances: Str?) -> Block {
  var block = Block {}
  if unit is some(written) { block.unit = read_unit(glossary, written) }
  entries = tolerances else return block
  if unit is none { fail mistake("block-tolerance needs block-unit") }
  for entry in entries.split(';') { block.add_entry(glossary, entry.trim()) }

  block
}

fn read_unit(glossary: Glossary, written: Str) -> List<Factor> {
  unit = notation.parse_unit(glossary.tables.tokens(written), glossary)
  if glossary.tables.scale(unit, glossary.origin).dimension != Dimension.of(:length) {
    fail mistake("block-unit has to be a unit of length")
  }

  unit
}

fn Block.add_entry(edit self, glossary: Glossary, written: Str) {
  plain = tokens.respell(written)
  (name, after) = plain.cut_text("±")
  amount = after else fail mistake("each entry needs a class, ± and an amount")
  class = read_class(name.trim())
  if @entry_of(class) is not none { fail mistake("{name.trim()} is given twice") }

  base: Base = if class == :angles { :angle } else { :length }
  deviation =
    notation.parse_deviation(glossary.tables.tokens(amount), glossary, @unit, base == :angle)

  // An entry that no size uses has to convert too.
  _ = measure(glossary, deviation, base) catch Refusal { reason: :wrong_dimension, .. } {
    fail mistake("{name.trim()} needs a unit of {base.name}")
  }

  @entries.push(Entry { written, class, deviation })
}

fn read_class(written: Str) -> Class {
  name = written.lower_ascii()
  if name.strip_prefix(".") is some(places)
      and not places.is_empty()
      and places.bytes.all(byte => byte == 'x') {
    return :places(places.size)
  }

  match name {
    "fractions" => :fractions
    "decimals" => :decimals
    "angles" => :angles
    else => fail mistake("the classes are fractions, .X, .XX and so on, decimals and angles")
  }
}

// An amount in the tables' base unit.
fn measure(glossary: Glossary, amount: Amount, base: Base) -> Real {
  convert.difference(glossary.tables, amount, glossary.origin, Tool.for_base(base))
}

fn Block.entry_of(self, class: Class) -> Entry? {
  @entries.first_where(entry => entry.class == class)
}

// The entry that serves a quantity, if one does. A quantity that doesn't measure what the tool does
// is refused when it's converted, so the tool says which sizes are angles.
pub fn Block.entry_for(self, glossary: Glossary, quantity: Quantity, tool: Tool) -> Entry? {
  if @entries.is_empty() or quantity.spread is not :unstated { return none }
  if tool.measures(:angle) { return @entry_of(:angles) }
  last = try quantity.amount.terms.last()
  if not tool.measures(:length) or not glossary.is_in(last, @unit) { return none }
  places = last.places() else return @entry_of(:fractions)
  @entry_of(:places(places)) else @entry_of(:decimals)
}
