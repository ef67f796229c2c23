// Checks that a name with several meanings is settled by the origin, or else asked about. The
// proofs start after the tables have been read, so most of these start from their text.
import ./bench { Bench }
import ./supplied
import ./tables { Sources }

fn gallons() -> List<Meaning> {
  [
    Meaning { unit: "US gal", places: ["US"] },
    Meaning { unit: "imp gal", places: ["UK", "CA"], from: 1826 },
    Meaning { unit: "wine gal", places: ["UK"], until: 1826 },
  ]
}

test "an origin settles a name only if it leaves one meaning" {
  expect choose(gallons(), Origin.parse("us")) == "US gal"
  expect choose(gallons(), Origin.parse("1827 UK")) == "imp gal"
  expect choose(gallons(), Origin.parse("UK 1825")) == "wine gal"
  expect choose(gallons(), Origin.parse(each("", "UK", "1940", "UK 1826", "DE 1940"))) is none
  expect choose(gallons(), tool_origin) is none
  expect choose([], Origin {}) is none
}

test "the choices are those that the origin leaves, if it leaves any" {
  expect candidates(gallons(), Origin.parse("UK")) == ["imp gal", "wine gal"]
  expect candidates(gallons(), Origin.parse("DE")) == ["US gal", "imp gal", "wine gal"]
}

test "a malformed origin is refused" {
  expect Origin.parse(each("UK US", "1940 1941", "UK 40", "UK1940", "UK 1940 US")) fails Refusal {
    reason: :bad_request,
    ..,
  }
}

test "a name in capitals has the meanings of all its spellings" {
  var names = Names()
  names.add("mPa", Meaning { unit: "millipascal" })
  names.add("M. Pa", Meaning { unit: "megapascal" })
  expect choose(names.meanings("MPa"), Origin {}) == "megapascal"
  expect candidates(names.meanings("MPA"), Origin {}) == ["millipascal", "megapascal"]
  expect names.meanings("mpa").is_empty()
}

test "a gallon follows the drawing's origin, or is asked about" {
  bench = Bench()
  expect bench.readings("10 gal/h", "0.1 l/h", "origin: UK 1940") == "_ < 45.5 < _"
  expect bench.readings("10 gal/h", "0.1 l/h", "origin: US 1940") == "_ < 37.9 < _"
  expect bench.reply("10 gal", "1 l", "origin: UK").get("read") == "gal = imperial gallon"
  expect bench.choices("10 gal", "1 l", "origin: {each("", "1940", "DE")}") == ["US gal", "imp gal"]
  expect bench.choices("10 US gal ± 1 gal", "1 l") == ["US gal", "imp gal"]
}

test "the drawing's origin says nothing of the tool's gallon" {
  bench = Bench()
  expect bench.choices("10 gal", "1 gal", "origin: UK") == ["US gal", "imp gal"]
  expect bench.readings("10 gal", "0.1 US gal", "origin: UK") == "_ < 12.0 < _"
}

test "a gauge follows the drawing's origin, or is asked about" {
  bench = Bench()
  expect bench.reply("16 G", "0.01 mm", "origin: UK 1938").get("read")
    == "G = Imperial Standard Wire Gauge"
  expect bench.choices("16 GAUGE", "0.01 mm", "origin: US 1942") == ["AWG", "BWG", "MSG"]
  expect bench.choices("16 gauge", "0.01 mm", "origin: UK") == ["SWG", "BWG"]
  expect bench.choices("#30", "0.01 mm", "origin: UK 1938")
    == ["twist drill", "SWG", "AWG", "BWG", "MSG"]
}

test "a number that only one gauge has doesn't settle which is meant" {
  expect Bench().choices("40 gauge", "0.01 mm", "origin: US 1942") == ["AWG", "BWG", "MSG"]
}

data Row { names: List<Text>, unit: Text, places: List<Text>, from: Int, until: Int }

fn rows() -> List<Row> {
  supplied.sources().names.lines()[1..].map(line => {
    cells = line.split(',').list()
    Row {
      names: cells[0].split('|').map(name => "{name}"),
      unit: cells[1],
      places: cells[2].words().map(place => "{place}"),
      from: cells[3].to_int() else 0,
      until: cells[4].to_int() else 9999,
    }
  })
}

fn Row.applies(self, place: Str, year: Str) -> Bool {
  (place.is_empty() or @places.is_empty() or @places.has(place))
    and @from <= (year.to_int() else @from) <= @until
}

test "each name in names.csv has the origin's one meaning, or is asked about" {
  bench = Bench()
  all = rows()
  place = each("", "UK", "US", "CA", "DE", "FR", "XX")
  year = each("", "1872", "1883", "1884", "1902", "1954", "1965", "1970", "1971")
  more = "origin: {place} {year}\nkind: difference\nstock: wire"
  for name in Set.of(all.flat_map(row => row.names)).keys() {
    listed = all.filter(row => row.names.has(name))
    units = Set.of(listed.filter(row => row.applies(place, year)).map(row => row.unit)).keys()
    tool = if bench.tables.could_be_gauge(name, Origin {}) { "mm" } else { listed[0].unit[..] }
    for quantity in ["16 @", "1 {tool} to 16 @", "16 {tool} ± 1 @"] {
      got = bench.reply(quantity.replace("@", name), "0.001 {tool}", more).unquoted()
      if units[..] is [unit] {
        expect got == bench.reply(quantity.replace("@", unit), "0.001 {tool}", more).unquoted()
        expect got.is_ok() or (tool == "mm" and quantity.contains("±"))
      } else {
        expect not got.choices().is_empty()
      }
    }
  }
}

// Ways to copy a row for another spelling. All but the first three lose some of it.
type Copying =
  | exactly
  | places_reversed
  | place_by_place
  | not_at_all
  | one_place_less
  | years_cut
  | other_unit

fn Row.line(self, name: Str) -> Text {
  years = [@from, @until].map(year => if year is 0 | 9999 { "" } else { "{year}" }).join(",")
  "{name},{@unit},{@places.join(" ")},{years}\n"
}

fn Row.copies(self, copying: Copying) -> List<Row> {
  match copying {
    :exactly => [self]
    :places_reversed => [Row { ..self, places: @places.reversed() }]
    :place_by_place if @places.is_empty() => [self]
    :place_by_place => @places.map(place => Row { ..self, places: [place] })
    :not_at_all => []
    :one_place_less if @places.size < 2 => [Row { ..self, places: ["XX"] }]
    :one_place_less => [Row { ..self, places: copy @places[1..] }]
    :years_cut if @until < 9999 => [Row { ..self, until: @until - 1 }]
    :years_cut => [Row { ..self, from: max(@from + 1, 1900) }]
    :other_unit => [Row { ..self, unit: "mm" }]
  }
}

test "tables load only if a spelling in capitals means all that its name does" (
  draws: [u8; 2],
  copying: Copying,
  has_points: Bool,
) {
  all = rows()
  spellings = Set.of(all.flat_map(row => row.names)).keys()
  candidates = spellings.filter(name => not spellings.has(name.upper_ascii()))
  name = candidates[draws[0] % candidates.size]
  capitals = if has_points {
    "{name.upper_ascii().replace(" ", ". ")}."
  } else {
    name.upper_ascii()
  }

  // The spelling has a meaning of its own too, in a place that's never asked about below.
  listed = all.filter(row => row.names.has(name))
  var added = "{capitals},{listed[0].unit},ZZ,,\n"
  for index, row in listed {
    for copied in row.copies(if index == draws[1] % listed.size { copying } else { :exactly }) {
      added += copied.line(capitals)
    }
  }

  is_complete = copying is :exactly | :places_reversed | :place_by_place
  sources = Sources { ..supplied.sources(), names: supplied.sources().names + added }
  loaded = tables.load(sources) catch e {
    expect not is_complete and e.problem.contains("{capitals} is ")
    return
  }

  expect is_complete
  bench = Bench(tables: loaded)
  tool = if bench.tables.could_be_gauge(name, Origin {}) { "mm" } else { listed[0].unit[..] }
  for place in ["UK", "US", "CA", "DE", "XX"] {
    for year in ["", "1872", "1884", "1902", "1965"] {
      more = "origin: {place} {year}\nkind: difference\nstock: wire"
      expect bench.reply("16 {capitals}", "0.001 {tool}", more).unquoted()
        == bench.reply("16 {name}", "0.001 {tool}", more).unquoted()
    }
  }
}

test "no unit can be spelled as the capitals of a doubtful name" {
  form = each("@,1 mm,,,", "novel,1 mm,,@,")
  for name in Set.of(rows().flat_map(row => row.names)).keys() {
    row = form.replace("@", name.upper_ascii())
    sources = Sources { ..supplied.sources(), units: supplied.sources().units + row }
    expect tables.load(sources) fails tables.BadTable { .. }
  }
}

test "the read line describes the meaning that was used" {
  bench = Bench()
  units = supplied.sources().units.lines()
  all = rows()
  (place, year) = each(("UK", "1940"), ("US", "1940"), ("DE", "1940"), ("UK", "1880"))
  for row in all.filter(row => row.applies(place, year)) {
    defined = units.first_where(line => line.starts_with("{row.unit},")) else panic("it's a unit")
    tool = if bench.tables.could_be_gauge(row.names[0], Origin {}) { "mm" } else { row.unit[..] }
    for name in row.names {
      if all.count(other => other.names.has(name) and other.applies(place, year)) > 1 { continue }
      reply = bench.reply("16 {name}", "0.001 {tool}", "origin: {place} {year}\nkind: difference")
      expect reply.values("read").filter_map(line => line.cut_text(" = ").1)[..] is [meaning]
        and defined.ends_with(",{meaning}")
    }
  }
}
