// What has to be known of a drawing's units before it's converted: which are gauges, which a dash
// joins, which are the same, and how they compare in size. Where only the name matters, one that
// the origin doesn't settle counts as each unit that it could be, and is asked about when it's
// converted.
import ./names { Origin }
import ./quantity { Factor, Term }
import ./ratio { Ratio }
import ./real { Real }
import ./scale { Dimension }
import ./tables { Tables }
import ./weight

pub data Glossary { tables: read Tables, origin: Origin }

// The only sums that can have a dash between their parts. sums.stet says what makes a sum at all.
pub type DashedSum = length | weight | angle

// The parts of each of those sums, from the largest down.
pub table Part | sum: DashedSum | symbol: Str {
  feet         | :length        | "ft"
  inches       | :length        | "in"
  pounds       | :weight        | "lb"
  ounces       | :weight        | "oz"
  degrees      | :angle         | "deg"
  minutes      | :angle         | "arcmin"
  seconds      | :angle         | "arcsec"
}

pub fn Part.comes_before(self, other: Part) -> Bool { @sum == other.sum and Int(self) < Int(other) }

pub fn Glossary.part(self, term: Term) -> Part? {
  name = try term.lone_name()
  Part.all.first_where(part => @share_a_meaning(name, part.symbol))
}

// Whether the term's unit is one of these, in any of its spellings and in any case.
pub fn Glossary.is_one_of(self, term: Term, symbols: [Str]) -> Bool {
  name = term.lone_name() else return false
  symbols.any(symbol => {
    @share_a_meaning(name, symbol) or @share_a_meaning(name.lower_ascii(), symbol)
  })
}

// The name of the term's unit, if that's a gauge.
pub fn Glossary.gauge(self, term: Term) -> Text? {
  name = try term.lone_name()
  if @tables.could_be_gauge(name, @origin) { name } else { none }
}

// There's no angle in "degrees Fahrenheit" or "F°". If two neighbours are a word for degrees and a
// temperature scale, returns the one that names the scale.
pub fn Glossary.temperature_factor(self, first: Factor, second: Factor) -> Factor? {
  if first.power != second.power { return none }
  for (word, scale) in [(first, second), (second, first)] {
    if @share_a_meaning(word.name, Part.degrees.symbol)
        and @tables.could_be_temperature(scale.name, @origin) {
      return scale
    }
  }

  none
}

// Two names have to be one unit in the tables, since °C isn't K. A compound unit spells any unit of
// its size, with its masses as weights if need be, so "lb/sq in" is psi.
pub fn Glossary.have_same_unit(self, a: Term, b: Term) -> Bool {
  if a.unit == b.unit { return true }
  if a.is_bare() or b.is_bare() { return false }
  if a.lone_name() is some(name) and b.lone_name() is some(other) {
    return @share_a_meaning(name, other)
  }

  (first, second) = (@tables.scale(a.unit, @origin), @tables.scale(b.unit, @origin))
  if first == second { return true }

  // Two spellings of one unit can't depend on the tool, so all the masses in both are weighed.
  masses = @tables.mass_power(a.unit, @origin) - @tables.mass_power(b.unit, @origin)
  weight.gravity_power(first, second) == masses and weight.weigh(@tables, first, second) == second
}

pub fn Glossary.is_in(self, term: Term, unit: List<Factor>) -> Bool {
  @gauge(term) is none and @have_same_unit(term, Term { ..term, unit })
}

// How many of `other` make one `unit`, with masses as weights if need be. Returns none if they
// measure different things, or if either has no one size.
pub fn Glossary.size_in(self, unit: [Factor], other: [Factor]) -> Real? {
  (a, b) = (@tables.scale(unit, @origin), @tables.scale(other, @origin)) catch _ { return none }

  // Any power of gravity will do here. Each unit is weighed against the tool when it's converted,
  // and refused there if no mass accounts for its power.
  (try weight.weigh(@tables, a, b)).in_units_of(b)
}

// Tables that have no foot go by the metre. With neither, any length may be that long.
pub fn Glossary.is_a_foot_or_more(self, unit: [Factor]) -> Bool {
  scale = @tables.scale(unit, @origin) catch _ { return false }
  if scale.dimension != Dimension.of(:length) { return false }
  for (name, foot) in [(Part.feet.symbol, Ratio.of(1)), ("m", Ratio.of(3048, 10_000))] {
    known = @tables.scale([Factor { name, power: 1 }], @origin) catch _ { continue }
    size = scale.in_units_of(known) else continue
    return Real.of(foot).is_surely_at_most(size)
  }

  true
}

fn Glossary.share_a_meaning(self, name: Str, other: Str) -> Bool {
  units = @tables.candidates(name, @origin)
  @tables.candidates(other, @origin).any(unit => units.has(unit))
}
