// Checks that the server asks whenever a name or a degree could mean two things. The proofs start
// after the tables and the notation have been read, so these start from their text.
import ./bench { Bench, ambiguous }
import ./names { Origin }
import ./supplied
import ./tables { Sources }

data Row { names: List<Text>, unit: Text, places: List<Text>, from: Int, until: Int }

fn rows() -> List<Row> {
  supplied.sources().names.lines()[1..].map(line => {
    cells = line.split(',').list()
    Row {
      names: cells[0].split('|').map(name => "{name}"),
      unit: cells[1],
      places: cells[2].words().map(place => "{place}"),
      from: cells[3].to_int() else 0,
      until: cells[4].to_int() else 9999,
    }
  })
}

fn Row.applies(self, place: Str, year: Str) -> Bool {
  (place.is_empty() or @places.is_empty() or @places.has(place))
    and @from <= (year.to_int() else @from) <= @until
}

test "each name in names.csv has the origin's one meaning, or is asked about" {
  bench = Bench()
  all = rows()
  place = each("", "UK", "US", "CA", "DE", "FR", "XX")
  year = each("", "1872", "1883", "1884", "1902", "1954", "1965", "1970", "1971")
  more = "origin: {place} {year}\nkind: difference\nstock: wire"
  for name in Set.of(all.flat_map(row => row.names)).keys() {
    listed = all.filter(row => row.names.has(name))
    units = Set.of(listed.filter(row => row.applies(place, year)).map(row => row.unit)).keys()
    tool = if bench.tables.could_be_gauge(name, Origin {}) { "mm" } else { listed[0].unit[..] }
    for quantity in ["16 @", "1 {tool} to 16 @", "16 {tool} ± 1 @"] {
      got = bench.reply(quantity.replace("@", name), "0.001 {tool}", more).unquoted()
      if units[..] is [unit] {
        expect got == bench.reply(quantity.replace("@", unit), "0.001 {tool}", more).unquoted()
        expect got.is_ok() or (tool == "mm" and quantity.contains("±"))
      } else {
        expect not got.choices().is_empty()
      }
    }
  }
}

// Ways to copy a row for another spelling. All but the first three lose some of it.
type Copying =
  | exactly
  | places_reversed
  | place_by_place
  | not_at_all
  | one_place_less
  | years_cut
  | other_unit

fn Row.line(self, name: Str) -> Text {
  years = [@from, @until].map(year => if year is 0 | 9999 { "" } else { "{year}" }).join(",")
  "{name},{@unit},{@places.join(" ")},{years}\n"
}

fn Row.copies(self, copying: Copying) -> List<Row> {
  match copying {
    :exactly => [self]
    :places_reversed => [Row { ..self, places: @places.reversed() }]
    :place_by_place if @places.is_empty() => [self]
    :place_by_place => @places.map(place => Row { ..self, places: [place] })
    :not_at_all => []
    :one_place_less if @places.size < 2 => [Row { ..self, places: ["XX"] }]
    :one_place_less => [Row { ..self, places: copy @places[1..] }]
    :years_cut if @until < 9999 => [Row { ..self, until: @until - 1 }]
    :years_cut => [Row { ..self, from: max(@from + 1, 1900) }]
    :other_unit => [Row { ..self, unit: "mm" }]
  }
}

test "tables load only if a spelling in capitals means all that its name does" (
  draws: [u8; 2],
  copying: Copying,
  has_points: Bool,
) {
  all = rows()
  spellings = Set.of(all.flat_map(row => row.names)).keys()
  candidates = spellings.filter(name => not spellings.has(name.upper_ascii()))
  name = candidates[draws[0] % candidates.size]
  capitals = if has_points {
    "{name.upper_ascii().replace(" ", ". ")}."
  } else {
    name.upper_ascii()
  }

  // The spelling has a meaning of its own too, in a place that's never asked about below.
  listed = all.filter(row => row.names.has(name))
  var added = "{capitals},{listed[0].unit},ZZ,,\n"
  for index, row in listed {
    for copied in row.copies(if index == draws[1] % listed.size { copying } else { :exactly }) {
      added += copied.line(capitals)
    }
  }

  is_complete = copying is :exactly | :places_reversed | :place_by_place
  sources = Sources { ..supplied.sources(), names: supplied.sources().names + added }
  loaded = tables.load(sources) catch e {
    expect not is_complete and e.problem.contains("{capitals} is ")
    return
  }

  expect is_complete
  bench = Bench(tables: loaded)
  tool = if bench.tables.could_be_gauge(name, Origin {}) { "mm" } else { listed[0].unit[..] }
  for place in ["UK", "US", "CA", "DE", "XX"] {
    for year in ["", "1872", "1884", "1902", "1965"] {
      more = "origin: {place} {year}\nkind: difference\nstock: wire"
      expect bench.reply("16 {capitals}", "0.001 {tool}", more).unquoted()
        == bench.reply("16 {name}", "0.001 {tool}", more).unquoted()
    }
  }
}

test "no unit can be spelled as the capitals of a doubtful name" {
  form = each("@,1 mm,,,", "novel,1 mm,,@,")
  for name in Set.of(rows().flat_map(row => row.names)).keys() {
    row = form.replace("@", name.upper_ascii())
    sources = Sources { ..supplied.sources(), units: supplied.sources().units + row }
    expect tables.load(sources) fails tables.BadTable { .. }
  }
}

test "the read line describes the meaning that was used" {
  bench = Bench()
  units = supplied.sources().units.lines()
  all = rows()
  (place, year) = each(("UK", "1940"), ("US", "1940"), ("DE", "1940"), ("UK", "1880"))
  for row in all.filter(row => row.applies(place, year)) {
    defined = units.first_where(line => line.starts_with("{row.unit},")) else panic("it's a unit")
    tool = if bench.tables.could_be_gauge(row.names[0], Origin {}) { "mm" } else { row.unit[..] }
    for name in row.names {
      if all.count(other => other.names.has(name) and other.applies(place, year)) > 1 { continue }
      reply = bench.reply("16 {name}", "0.001 {tool}", "origin: {place} {year}\nkind: difference")
      expect reply.values("read").filter_map(line => line.cut_text(" = ").1)[..] is [meaning]
        and defined.ends_with(",{meaning}")
    }
  }
}

test "a word for a difference counts wherever it stands" {
  bench = Bench()
  mark = each("rise", "RISE", "Drop", "delta", "Δ", "diff", "diff.", "difference")
  for quantity in [
    "@ 9 °F", "9 °F @", "9 °F @ ± 1 °C", "9 ± 2 °F @", "9 °F @ max", "9 °F min @", "@ 9 to 18 °F",
  ] {
    marked = quantity.replace("@", mark)
    plain = quantity.replace("@", "")
    as_difference = bench.reply(plain, "1 °C", "kind: difference").unquoted()
    expect as_difference.is_ok()
    expect bench.reply(marked, "1 °C").unquoted() == as_difference
    expect bench.reply(marked, "1 °C", "kind: temperature").unquoted().text
      == "refused\nreason: wrong_kind\n"
    expect bench.readings(plain, "1 °C") == ambiguous
  }
}

const degree_words: List<Text> = ["°", "deg", "DEG.", "degs", "degree", "degrees", "DEGREES"]

const scales: List<Text> = [
  "C", "Celsius", "centigrade", "F", "FAHRENHEIT", "K", "kelvin", "Rankine", "Reaumur", "°R",
]

test "a word for degrees beside a scale's name changes nothing" {
  bench = Bench()
  more = "origin: UK\n{each("", "kind: temperature", "kind: difference")}"
  form = each("DEGREES SCALE", "DEGREES-SCALE", "SCALE DEGREES")
  for word in degree_words {
    for scale in scales {
      unit = form.replace("DEGREES", word).replace("SCALE", scale)
      for (quantity, tool) in [
        ("212 @", "1 °C"),
        ("212 °F", "1 @"),
        ("212 ± 9 @", "1 @"),
        ("9 @-18 @ rise", "1 °C"),
        ("9 @/min", "1 K/h"),
        ("1 Btu/lb @", "1 J/kg K"),
      ] {
        got = bench.reply(quantity.replace("@", unit), tool.replace("@", unit), more).unquoted()
        expected =
          bench.reply(quantity.replace("@", scale), tool.replace("@", scale), more).unquoted()
        expect got.without(["unit"]) == expected.without(["unit"])
      }
    }
  }
}

test "a mark for a difference doesn't change how a minus beside it is read" {
  bench = Bench()
  form = each("Δ@ °F", "@ °FΔ", "delta @ °F", "@ °F rise")
  minuses = ["-", " -", "- ", " - "]
  for first in minuses {
    for quantity in ["A{first}B"] + minuses.map(second => "A{first}B{second}C") {
      var marked = quantity, plain = quantity
      for (name, number) in [("A", "9"), ("B", "18"), ("C", "27")] {
        marked = marked.replace(name, form.replace("@", number))
        plain = plain.replace(name, "{number} °F")
      }

      expect bench.reply(marked, "1 °C").unquoted()
        == bench.reply(plain, "1 °C", "kind: difference").unquoted()
    }
  }
}
