import ./bench { Bench, ambiguous }
import ./supplied

fn size_of(tables: Tables, text: Str, written_origin: Str = "") -> Scale {
  origin = Origin.parse(written_origin)
  tables.size(notation.parse_term(tables.tokens(text), Glossary { tables, origin }), origin)
}

test "the supplied units have their published sizes" {
  tables = supplied.load()
  for (a, b) in [
    ("1 statute mile", "1609.344 m"),
    ("1 U.S. gal", "3785.411784 cc"),
    ("160 imp. fl. oz.", "4546.09 cc"),
    ("1 lbf", "4.4482216152605 N"),
    ("1 long ton", "1016.0469088 kg"),
    ("1 imp hp", "745.69987158227022 W"),
    ("1 PS", "735.49875 W"),
    ("1 mm Hg", "133.322387415 Pa"),
    ("1 in water", "249.08891 Pa"),
    ("1 at", "98066.5 Pa"),
    ("1 kg s", "1 s kg"),
    ("1 m.p.h.", "0.44704 m/s"),
    ("60 rpm", "2 pi rad/s"),
    ("4000000 cmil", "1 pi sq in"),
  ] {
    expect size_of(tables, a) == size_of(tables, b)
  }
}

test "every unit's own name means it, whatever the origin" {
  tables = supplied.load()
  for name, _ in tables.units {
    [Token { kind: :word(key), .. }] = tables.tokens(name)[..] else panic("{name} isn't one word")
    expect tables.unit(key, Origin.parse("XX 1000")).name == name
  }
}

test "a name with several meanings follows the origin" {
  tables = supplied.load()
  expect size_of(tables, "1 gal", "US") == size_of(tables, "231 cu in")
  expect size_of(tables, "1 GALLS", "UK") == size_of(tables, "1 imp gal")
  expect size_of(tables, "1 l", "DE 1940") == size_of(tables, "1000.028 cc")
  expect size_of(tables, "1 ton", "CA") fails Refusal { reason: :ambiguous, .. }
  expect size_of(tables, "1 mPa") fails Refusal { reason: :unknown_unit, .. }
}

test "a product is the same with a space or a point as with a star, whatever its power" {
  products = "Wh,1 W h,,,\nAh,1 A h,,,\nVA,1 V A,,,\nNs,1 N s,,,\nNms,1 N m s,,,\n"
  tables = load(Sources { ..supplied.sources(), units: supplied.sources().units + products })
  letters = ["m", "s", "h", "g", "N", "J", "W", "A", "V"]
  gap = each(" ", ".", "·")
  form = each("1 @", "1 @^2", "1 @⁻¹", "1 sq @", "1 kg/@²", "1 @{gap}s^-2")
  for first in letters {
    for second in letters {
      // Old drawings write "m.m." for millimetres.
      if first == "m" and second == "m" { continue }
      expect size_of(tables, form.replace("@", "{first}{gap}{second}"))
        == size_of(tables, form.replace("@", "{first}*{second}"))
    }
  }
}

test "every spelling of a unit is read alike, even one that's new to the tables" {
  usual_bench = Bench("kind: difference\nstock: wire")
  for row in csv.decode<UnitRow>(supplied.sources().units, ',') {
    var bench = copy usual_bench
    bench.tables.names.add("Novel", Meaning { unit: row.unit })
    for (quantity, tool) in [
      ("1.250 ± 2 @", row.unit[..]),
      ("1 @-2 {row.unit}", row.unit[..]),
      ("5 ft-6 @", "mm"),
      ("5 @-6 in", "mm"),
      ("2 lb-4 @", "g"),
      ("2 @-4 oz", "g"),
      ("12°-30 @", "arcsec"),
      ("12 @ ± 30'", "arcsec"),
    ] {
      // On a tool for lengths, rad marks a radius.
      usual = if row.unit == "rad" and tool == "mm" { "radian" } else { row.unit[..] }
      expected = bench.reply(quantity.replace("@", usual), "0.001 {tool}").unquoted()
      for name in spellings("Novel|{row.also}") {
        // Beside degrees, these marks stand for other units.
        if name is "'" | "\"" and quantity.contains("°") { continue }
        got = bench.reply(quantity.replace("@", name), "0.001 {tool}").unquoted()
        expect (quantity.replace("@", name), got) == (quantity.replace("@", name), expected)
      }
    }
  }
}

fn problem_with(sources: Sources) -> Text {
  _ = load(sources) catch e { return "{e.file}: {e.problem}" }
  "none"
}

test "a mistake in a unit is reported with its row" {
  (row, problem) = each(
    ("x,2 y,,,", "y isn't in the tables"),
    ("x,0 m,,,", "a size can't be zero"),
    ("x,2 m,,m.,", "m. is already a name in units.csv"),
    (",2 m,,,", "a name is missing"),
    ("x,2 m,5,,", "only a temperature has a zero"),
    ("x,[temperature],,,", "a temperature needs a zero"),
  )
  units = "unit,definition,zero,also,description\nm,[length],,,\n{row}"
  expect problem_with(Sources { ..supplied.sources(), units }) == "units.csv: row 3: {problem}"
}

test "a mistake in a name is reported with its row" {
  (row, problem) = each(
    ("x,y,,,", "y isn't a unit in units.csv"),
    ("US gal,imp gal,UK,,", "US gal is already a name in units.csv"),
    ("x,m,,1950,1940", "1940 is before 1950"),
    ("x,m,UK|GB,,", "UK|GB isn't a place, which is one word of letters"),
    (`x,m,"UK, GB",,`, "UK, isn't a place, which is one word of letters"),
  )
  names = "names,unit,places,from,until\n{row}"
  expect problem_with(Sources { ..supplied.sources(), names }) == "names.csv: row 2: {problem}"
}

fn with_rows(names: Str, units: Str = "") -> Sources {
  sources = supplied.sources()
  Sources { ..sources, names: "{sources.names}{names}\n", units: "{sources.units}{units}\n" }
}

test "a spelling in capitals that lacks a meaning of its name is reported, with both spellings" {
  (sources, problem) = each(
    (
      with_rows("GAL,US gal,US,,"),
      "row 3: GAL is gal in capitals, so it needs the meaning imp gal",
    ),
    (with_rows("GA,MSG,US,,"), "row 34: GA is ga in capitals, so it needs the meaning SWG"),
    (
      with_rows("", "GAL,1 US gal,,,gallon"),
      "row 2: GAL is gal in capitals, so it needs the meaning US gal",
    ),
  )
  expect problem_with(sources) == "names.csv: {problem}, with this row's places and years"
}

test "a spelling in capitals is named as it's written, and needs the very places of its name" {
  sources = with_rows("G.A.L.,US gal,,,\nG.A.L.,imp gal,,,")
  expect problem_with(sources).starts_with("names.csv: row 2: G.A.L. is gal in capitals")
}

test "a spelling in capitals that has every meaning is asked about, as its name is" {
  bench = Bench(tables: load(with_rows("GAL,US gal,US,,\nGAL,imp gal,UK GB CA AU NZ,,")))
  expect bench.readings("10 GAL", "0.1 l") == ambiguous
  expect bench.readings("10 GAL", "0.1 l", "origin: UK 1938") == "_ < 45.5 < _"
}

test "a mistake in a gauge is reported with its row" {
  (row, problem) = each(
    ("mm,1,1 in", "mm isn't a gauge in units.csv"),
    ("XWG,1,1 in", "XWG isn't a gauge in units.csv"),
    ("SWG,1,1 lb", "1 lb isn't a length"),
    ("SWG,00,1 in", "00 SWG is listed twice"),
  )
  gauges = "gauge,number,size\nSWG,2/0,0.348 in\n{row}"
  expect problem_with(Sources { ..supplied.sources(), gauges }) == "gauges.csv: row 3: {problem}"
}

test "a mistake in the stock is reported with its row" {
  (size, problem) = each(
    ("20 °C", "a temperature isn't a size"),
    ("1 gal", "it isn't certain what gal means"),
    ("16 gauge", "it isn't certain what gauge means"),
    ("0 mm", "a size can't be zero"),
    ("1/4 in 6.35 mm", "there's something extra at the end; give the size once"),
  )
  stock = "list,size\nbin,1 mm\nbin,{size}"
  expect problem_with(Sources { ..supplied.sources(), stock }) == "stock.csv: row 3: {problem}"
}

expect problem_with(Sources { ..supplied.sources(), stock: "list\nbin" }).starts_with("stock.csv: ")

test "blank lines count toward a row's number" {
  stock = "list,size\n\nbin,1 mm\n\nbin,0 mm"
  expect problem_with(Sources { ..supplied.sources(), stock })
    == "stock.csv: row 5: a size can't be zero"
}

test "a cell that replies show can't have a line break" {
  sources = supplied.sources()
  units = sources.units + "x,1 m,,,\"old foot\nlow: 0\"\n"
  expect problem_with(Sources { ..sources, units }).starts_with("units.csv: ")
  stock = "list,size\n\"bar\nstock-fits: yes\",1 in"
  expect problem_with(Sources { ..sources, stock })
    == "stock.csv: list: has a control character, on line 2"
}

test "each supplied gauge gets thinner at every step, by a third at most" {
  for _, unit in supplied.load().units {
    :gauge(by_number) = unit.definition else continue
    sizes = by_number.values().map(size => size.factor)
    expect sizes.size > 20
    for i in 1..sizes.size {
      expect not sizes[i - 1].is_at_most(sizes[i])
      expect sizes[i - 1].times(Ratio.of(2, 3)).is_at_most(sizes[i])
    }
  }
}
