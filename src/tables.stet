// The supplied tables, and what they say that a written unit means. README.md has their formats.
import csv
import system
import ./glossary { Glossary }
import ./message { Line }
import ./names { Meaning, Names, Origin, Place, Year, key_of }
import ./notation
import ./numeral
import ./quantity { Factor, Term }
import ./ratio { Ratio }
import ./refusal { Refusal }
import ./scale { Base, Dimension, Measure, Scale, plain_number }
import ./tokens { Token }

// Each power of pi is another 40 digits, and another multiple to compare with every stock size.
const max_pi_power = 2

// A gauge isn't proportional to its numbers, so it lists the size of each.
pub type Definition = scale(Scale) | gauge(Map<Text, Scale>)

fn Definition.measures(self, base: Base) -> Bool {
  self is :scale(scale) and scale.dimension == Dimension.of(base)
}

pub data Unit {
  name: Line,
  description: Line,
  definition: Definition,
  zero: Ratio?,  // for a temperature scale, how far its zero is above absolute zero
}
  // Degrees are known by their zero, so a scale without one would never be asked about.
  where (zero is not none) == definition.measures(:temperature)

pub data StockItem { list: Line, label: Line, size: Scale }

pub type Tables {
  units: Map<Text, Unit> = Map(),
  names: Names = Names(),
  pub readonly stock: List<StockItem> = [],
}

pub fn Tables.tokens(self, text: Str, is_for_lengths: Bool = false) -> List<Token> {
  tokens.join_names(tokens.split(text, is_for_lengths), words => {
    @names.is_one_name(words) and not @name_their_product(words)
  })
}

// "N m" spells Nm, but has to stay two names, or the power in "N m^2" would go to both.
fn Tables.name_their_product(self, words: [Text]) -> Bool {
  if words.size < 2 { return false }
  apart = words.map(name => Factor { name, power: 1 })
  joined = Factor { name: words.join(""), power: 1 }

  // The refusal says that a word isn't a unit by itself, or that there's no one size to compare.
  (@scale(apart, Origin {}) == @scale([joined], Origin {})) catch _ { false }
}

// The unit that a name stands for, or none if it's unknown or the origin leaves it in doubt.
pub spec fn Tables.meaning(self, name: Str, origin: Origin) -> Unit? {
  opaque
  @units.get(try names.choose(@names.meanings(name), origin))
}

// The product of some factors, or none if one of them has no meaning or is a gauge.
pub spec fn Tables.product(self, factors: [Factor], origin: Origin) -> Measure? {
  last = factors.last() else return plain_number()
  :scale(base) = (try @meaning(last.name, origin)).definition else return none
  (try @product(factors[..factors.size - 1], origin)).times(base.measure(), last.power)
}

pub spec fn Tables.is_mass(self, name: Str, origin: Origin) -> Bool {
  @meaning(name, origin)?.definition is some(:scale(scale))
    and scale.dimension.powers == [0, 1, 0, 0, 0, 0]
}

pub spec fn Tables.masses_in(self, factors: [Factor], origin: Origin) -> Int {
  factors.sum(factor => if @is_mass(factor.name, origin) { factor.power } else { 0 })
}

// The unit of a term that has just one name, with no power.
pub spec fn Tables.lone_unit(self, term: Term, origin: Origin) -> Unit? {
  if term.unit.size == 1 and term.unit[0].power == 1 {
    @meaning(term.unit[0].name, origin)
  } else {
    none
  }
}

pub fn Tables.unit(self, name: Str, origin: Origin) -> read Unit {
  // There's no fallback for a name that the origin doesn't settle.
  claim if succeeds {
    @meaning(name, origin) is some(found) and identical(result, found)
  }

  meanings = @names.meanings(name)
  if meanings.is_empty() { fail Refusal(:unknown_unit, "{name} isn't in the tables") }
  if names.choose(meanings, origin) is some(unit) { return @named(unit) }

  fail Refusal {
    reason: :ambiguous,
    message: "it isn't certain what {name} means",
    choices: names.candidates(meanings, origin).map(unit => "{unit} = {@named(unit).description}"),
  }
}

// The units that a name could stand for. An unknown name has none.
pub fn Tables.candidates(self, name: Str, origin: Origin) -> List<Text> {
  names.candidates(@names.meanings(name), origin)
}

pub fn Tables.could_be_gauge(self, name: Str, origin: Origin) -> Bool {
  @candidates(name, origin).any(unit => @named(unit).definition is :gauge(_))
}

pub fn Tables.could_be_temperature(self, name: Str, origin: Origin) -> Bool {
  @candidates(name, origin).any(unit => @named(unit).zero is not none)
}

fn Tables.named(self, unit: Str) -> read Unit {
  @units.get(unit) else panic("every meaning was checked to be a unit")
}

pub fn Tables.scale(self, factors: [Factor], origin: Origin) -> Scale {
  claim if succeeds { @product(factors, origin) == result.measure() }

  var scale = Scale.one()
  for factor in factors {
    :scale(base) = @unit(factor.name, origin).definition
      else fail Refusal(:unreadable, "{factor.name} is a gauge, which only names a whole size")
    scale = scale.times(base, factor.power)
  }

  if scale.pi_power.abs() > max_pi_power {
    fail Refusal(:too_large, "a unit has pi to a power of more than {max_pi_power}")
  }

  scale
}

// The net power of the masses in a unit, any of which a drawing may write for its weight.
pub fn Tables.mass_power(self, factors: [Factor], origin: Origin) -> Int {
  claim if succeeds { result == @masses_in(factors, origin) }

  var power = 0
  for factor in factors {
    if @unit(factor.name, origin).definition.measures(:mass) { power += factor.power }
  }

  power
}

// Standard gravity, if the tables have it.
pub fn Tables.gravity(self) -> Scale? {
  // A weight is a mass times an acceleration, and nothing else may change a dimension.
  claim if result is some(gravity) { gravity.dimension.powers == [1, 0, -2, 0, 0, 0] }

  :scale(scale) = (try @units.get("gn")).definition else return none
  if scale.dimension.powers == [1, 0, -2, 0, 0, 0] { scale } else { none }
}

// Returns none unless the term's unit is a temperature scale by itself. In "Btu/lb °F", a degree is
// always a difference.
pub fn Tables.zero(self, term: Term, origin: Origin) -> Ratio? {
  claim if succeeds { result == @lone_unit(term, origin)?.zero }

  @unit(try term.lone_name(), origin).zero
}

// Returns none if the term isn't in a gauge.
pub fn Tables.gauge_size(self, term: Term, origin: Origin) -> Scale? {
  claim if succeeds {
    if @lone_unit(term, origin)?.definition is some(:gauge(sizes)) {
      result is not none and result == sizes.get(gauge_number(term.numeral))
    } else {
      result is none
    }
  }

  unit = @unit(try term.lone_name(), origin)
  :gauge(sizes) = unit.definition else return none
  sizes.get(gauge_number(term.numeral))
    else fail Refusal(:unknown_gauge, "{term.numeral} {unit.name} isn't in the tables")
}

// "000" and "3/0" are the same number, and so are "0" and "1/0".
pub fn gauge_number(written: Str) -> Text {
  if written.bytes.all(byte => byte == '0') { "{written.size}/0" } else { written }
}

// Takes a whole term as a unit, such as "25.4 mm".
fn Tables.size(self, term: Term, origin: Origin) -> Scale {
  if @gauge_size(term, origin) is some(size) { return size }
  number = numeral.read(term.numeral)
  if number.sign() <= 0 { fail Refusal(:unreadable, "a size can't be zero") }
  @scale(term.unit, origin).times_number(number)
}

// The text of each file.
pub data Sources { units: Text, names: Text, gauges: Text, stock: Text }

pub data BadTable { file: Text, problem: Text }

BadTable is Shown {
  fn text(self) -> LogLine { system.unquoted_line("{@file}: {@problem}") }
}

data UnitRow is csv.Csv { unit: Line, definition: Text, zero: Text?, also: Text, description: Line }
data NameRow is csv.Csv { names: Text, unit: Text, places: Text, from: Year?, until: Year? }

data GaugeRow is csv.Csv { gauge: Text, number: Text, size: Text }
data StockRow is csv.Csv { list: Line, size: Line }

pub fn load(sources: Sources) -> Tables fails BadTable {
  var tables = Tables {}
  each_row<UnitRow>("units.csv", sources.units, row => tables.add_unit(row))
  fixed_names = copy tables.names
  each_row<NameRow>("names.csv", sources.names, row => tables.add_meaning(row, fixed_names))
  each_row<NameRow>("names.csv", sources.names, row => tables.check_capitals(row))
  each_row<GaugeRow>("gauges.csv", sources.gauges, row => tables.add_gauge_size(row))
  each_row<StockRow>("stock.csv", sources.stock, row => tables.add_stock(row))
  tables
}

fn each_row<Row: csv.Csv + Owned>(file: Str, text: Str, add: fn(Row) fails Refusal) fails BadTable {
  rows = csv.decode<Row>(text, ',', csv.RecordOptions { trim_cells: true }) catch e {
    fail BadTable { file, problem: "{e}" }
  }

  for index, row in rows {
    add(row) catch refusal {
      fail BadTable { file, problem: "row {line_of_row(text, index)}: {refusal.message}" }
    }
  }
}

// Unlike a row's index, this counts the header and any blank lines.
fn line_of_row(text: Str, index: Size) -> Size {
  {
    var reader = csv.named_reader(text, ',')
    for _ in 0..=index { _ = reader.next() }

    reader.line
  } catch _ {
    panic("the text was read once already")
  }
}

fn bad_row(problem: Str) -> Refusal { Refusal(:unreadable, problem) }

fn spellings(cell: Str) -> List<Text> {
  cell.split('|').filter(name => not name.is_blank()).map(name => "{name.trim()}")
}

// A name in units.csv has just one meaning, so it can be offered in place of an ambiguous one.
fn check_is_new(name: Str, fixed_names: Names) {
  if key_of(name).is_empty() { fail bad_row("a name is missing") }
  if fixed_names.has_spelling(name) { fail bad_row("{name} is already a name in units.csv") }
}

fn Tables.add_unit(edit self, row: UnitRow) {
  definition = @define(row.definition)
  zero = row.zero.map(written => numeral.read(written))
  is_temperature = definition.measures(:temperature)
  if zero is not none and not is_temperature { fail bad_row("only a temperature has a zero") }
  if zero is none and is_temperature { fail bad_row("a temperature needs a zero") }

  for name in [row.unit] + spellings(row.also) {
    check_is_new(name, @names)
    @names.add(name, Meaning { unit: row.unit })
  }

  @units[row.unit] = Unit { name: row.unit, description: row.description, definition, zero }
}

fn Tables.define(self, definition: Str) -> Definition {
  if definition == "[gauge]" { return :gauge(Map()) }
  if definition == "[pi]" { return :scale(Scale { ..Scale.one(), pi_power: 1 }) }
  if Base.all.first_where(base => definition == "[{base.name}]") is some(base) {
    return :scale(Scale { ..Scale.one(), dimension: Dimension.of(base) })
  }

  :scale(@size_in_cell(definition))
}

fn Tables.size_in_cell(self, cell: Str) -> Scale {
  origin = Origin {}
  @size(notation.parse_term(@tokens(cell), Glossary { tables: self, origin }), origin)
}

fn Tables.add_gauge_size(edit self, row: GaugeRow) {
  size = @size_in_cell(row.size)
  if size.dimension != Dimension.of(:length) { fail bad_row("{row.size} isn't a length") }
  not_a_gauge = bad_row("{row.gauge} isn't a gauge in units.csv")
  edit unit = @units.get(row.gauge) else fail not_a_gauge
  :gauge(sizes) = edit unit.definition else fail not_a_gauge
  number = gauge_number(row.number)
  if sizes.has(number) { fail bad_row("{row.number} {row.gauge} is listed twice") }
  sizes[number] = size
}

fn NameRow.meaning(self) -> Meaning {
  if @from is some(from) and @until is some(until) and until < from {
    fail bad_row("{until} is before {from}")
  }

  var places = List<Place>()
  for word in @places.words() {
    place = Place.of(word.upper_ascii())
      else fail bad_row("{word} isn't a place, which is one word of letters")
    places.push(place)
  }

  Meaning { unit: @unit, places, from: @from, until: @until }
}

fn Tables.add_meaning(edit self, row: NameRow, fixed_names: Names) {
  if not @units.has(row.unit) { fail bad_row("{row.unit} isn't a unit in units.csv") }
  meaning = row.meaning()
  for name in spellings(row.names) {
    check_is_new(name, fixed_names)
    @names.add(name, meaning)
  }
}

// This has to wait for all of the names, since the capitals' rows can be anywhere.
fn Tables.check_capitals(self, row: NameRow) {
  meaning = row.meaning()
  for name in spellings(row.names) {
    capitals = @names.capitals_without(name, meaning) else continue
    needed = "the meaning {row.unit}, with this row's places and years"
    fail bad_row("{capitals} is {name} in capitals, so it needs {needed}")
  }
}

fn Tables.add_stock(edit self, row: StockRow) {
  size = @size_in_cell(row.size)
  if size.dimension == Dimension.of(:temperature) { fail bad_row("a temperature isn't a size") }
  @stock.push(StockItem { list: row.list, label: row.size, size })
}
