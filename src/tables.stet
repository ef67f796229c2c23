// The supplied tables, and what they say that a written unit means. README.md has their formats.
import csv
import system
import ./names { Meaning, Names, Origin, Year, key_of }
import ./notation { Factor, Term }
import ./numeral
import ./ratio { Ratio }
import ./refusal { Refusal }
import ./scale { Base, Dimension, Scale }
import ./tokens { Token }

pub data Unit { name: Text, description: Text, scale: Scale }

pub type Tables { units: Map<Text, Unit> = Map(), names: Names = Names() }

pub fn Tables.tokens(self, text: Str) -> List<Token> {
  tokens.join_names(tokens.split(text), words => @names.is_one_name(words))
}

pub fn Tables.unit(self, name: Str, origin: Origin) -> read Unit {
  meanings = @names.meanings(name)
  if meanings.is_empty() { fail Refusal(:unknown_unit, "{name} isn't in the tables") }
  if names.choose(meanings, origin) is some(unit) { return @named(unit) }

  fail Refusal {
    reason: :ambiguous,
    message: "it isn't certain what {name} means",
    choices: names.candidates(meanings, origin).map(unit => "{unit} = {@named(unit).description}"),
  }
}

fn Tables.named(self, unit: Str) -> read Unit {
  @units.get(unit) else panic("every meaning was checked to be a unit")
}

pub fn Tables.scale(self, factors: [Factor], origin: Origin) -> Scale {
  var scale = Scale.one()
  for factor in factors {
    scale = scale.times(@unit(factor.name, origin).scale, factor.power)
  }

  scale
}

// Takes a whole term as a unit, such as "25.4 mm".
fn Tables.size(self, term: Term, origin: Origin) -> Scale {
  number = numeral.read(term.numeral)
  if number.sign() <= 0 { fail Refusal(:unreadable, "a size can't be zero") }
  @scale(term.unit, origin).times_number(number)
}

// The text of each file.
pub data Sources { units: Text, names: Text }

pub data BadTable { file: Text, problem: Text }

BadTable is Shown {
  fn text(self) -> LogLine { system.unquoted_line("{@file}: {@problem}") }
}

data UnitRow is csv.Csv { unit: Text, definition: Text, also: Text, description: Text }
data NameRow is csv.Csv { names: Text, unit: Text, places: Text, from: Year?, until: Year? }

pub fn load(sources: Sources) -> Tables fails BadTable {
  var tables = Tables {}
  each_row<UnitRow>("units.csv", sources.units, row => tables.add_unit(row))
  fixed_names = copy tables.names
  each_row<NameRow>("names.csv", sources.names, row => tables.add_meaning(row, fixed_names))
  tables
}

fn each_row<Row: csv.Csv + Owned>(file: Str, text: Str, add: fn(Row) fails Refusal) fails BadTable {
  rows = csv.decode<Row>(text, ',', csv.RecordOptions { trim_cells: true }) catch e {
    fail BadTable { file, problem: "{e}" }
  }

  for index, row in rows {
    add(row) catch refusal {
      fail BadTable { file, problem: "row {index + 2}: {refusal.message}" }
    }
  }
}

fn bad_row(problem: Str) -> Refusal { Refusal(:unreadable, problem) }

fn spellings(cell: Str) -> List<Text> {
  cell.split('|').filter(name => not name.is_blank()).map(name => "{name.trim()}")
}

// A name in units.csv has just one meaning, so it can be offered in place of an ambiguous one.
fn check_is_new(name: Str, fixed_names: Names) {
  if key_of(name).is_empty() { fail bad_row("a name is missing") }
  if fixed_names.has_spelling(name) { fail bad_row("{name} is already a name in units.csv") }
}

fn Tables.add_unit(edit self, row: UnitRow) {
  scale = @define(row.definition)
  for name in [row.unit] + spellings(row.also) {
    check_is_new(name, @names)
    @names.add(name, Meaning { unit: row.unit })
  }

  @units[row.unit] = Unit { name: row.unit, description: row.description, scale }
}

fn Tables.define(self, definition: Str) -> Scale {
  if definition == "[pi]" { return Scale { ..Scale.one(), pi_power: 1 } }
  if Base.all.first_where(base => definition == "[{base.name}]") is some(base) {
    return Scale { ..Scale.one(), dimension: Dimension.of(base) }
  }

  @size(notation.parse_term(@tokens(definition)), Origin {})
}

fn Tables.add_meaning(edit self, row: NameRow, fixed_names: Names) {
  if not @units.has(row.unit) { fail bad_row("{row.unit} isn't a unit in units.csv") }
  if row.from is some(from) and row.until is some(until) and until < from {
    fail bad_row("{until} is before {from}")
  }

  places = row.places.words().map(place => place.upper_ascii())
  for name in spellings(row.names) {
    check_is_new(name, fixed_names)
    @names.add(name, Meaning {
      unit: row.unit,
      places: copy places,
      from: row.from,
      until: row.until,
    })
  }
}
