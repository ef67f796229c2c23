// Checks which unit a number takes when it has none of its own.
import ./bench { Bench, Reply, inch_block, too_coarse, unreadable }
import ./supplied
import ./tables { Sources }
import ./writing { GaugeNumber, british, degrees, feet, inches, minutes, pick, seconds }

fn asks_for_a_unit(reply: Reply) -> Bool {
  reply.outcome() == unreadable and reply.says("needs a unit")
}

test "a bare tolerance isn't taken in feet or metres" {
  bench = Bench(each("", inch_block, "block-unit: mm", "block-unit: ft"))
  quantity = each("5' ± 1/16", "5' +1/8 -0", "2 m ± 5", "5000 ft ± 50")
  expect asks_for_a_unit(bench.reply(quantity, "0.5 mm"))
}

test "a tolerance is still read with its own unit, the block's, or a size's that's small" {
  for (quantity, tool, block, expected) in [
    (`5' ± 1/16"`, "0.5 mm", "", "1522.5 < 1524.0 < 1525.5"),
    (`5'-0" ± 1/16`, "0.5 mm", inch_block, "1522.5 < 1524.0 < 1525.5"),
    (`5' +1/8" -0`, "0.5 mm", "", "1524.0 < 1524.0 < 1527.0"),
    ("5000 ± 50 ft", "1 m", "", "1509 < 1524 < 1539"),
    ("25 ft-lb ± 2", "1 Nm", "", "32 < 34 < 36"),
    ("1.250 in ± .005", "0.01 mm", "", "31.63 < 31.75 < 31.87"),
  ] {
    expect Bench(block).readings(quantity, tool) == expected
  }
}

// Every length in the tables and some other units, with a tool's unit for each row, and whether
// they're lengths of a foot or more.
const units: List<(Text, Text, Bool)> = [
  (
    "ft|'|FEET|yd|m|METRES|km|mi|statute mile|mile|nmi|Admiralty mile|old US nmi|arshin",
    "mm",
    true,
  ),
  ("ft^1|sq ft/in|in ft/in|ft pi|m/pi|mph s", "mm", true),
  (`in|"|thou|mil|dm|cm|mm|um|shaku|sun|vershok|liniya|Prussian Zoll`, "mm", false),
  ("sq in/ft|in pi|ft/pi", "mm", false),
  ("sq ft|m²", "mm²", false),
  ("ft/min|km/h", "mm/s", false),
  ("ft-lb|m kgf", "Nm", false),
  ("long ton|kg", "g", false),
]

test "a bare tolerance takes its size's unit unless that's a length of a foot or more" {
  bench = Bench("origin: US 1942\n{each("", inch_block, "block-unit: m")}")
  (size, number) =
    each(("0", "1"), ("255", "256"), ("2.5", ".005"), ("5 1/2", "1/16"), ("5", "2 1/16"))
  for (spellings, tool_unit, is_large) in units {
    tool = "0.001 {tool_unit}"
    for unit in spellings.split('|') {
      // In each of these, ~ is a unit that's left out and @ is one that's written.
      for (quantity, borrows_from_size) in [
        ("S @ ± N~", true),
        ("S @ +N~ -0", true),
        ("S @ +0/-N~", true),
        ("S @ -1~ -N~", true),
        ("S @ +N~ -1 @", true),
        ("(S @ +1 @ -N~) TYP", true),
        ("S @ ± 0~", false),
        ("S @ +0.00 -0", false),
        ("S @ +N @ -0", false),
        ("S @ ± N%", false),
        ("S @ to 300~", false),
        ("S~ - 300 @", false),
      ] {
        written = quantity.replace("S", size).replace("N", number).replace("@", unit)
        bare = bench.reply(written.replace("~", ""), tool)
        if is_large and borrows_from_size {
          expect (written, asks_for_a_unit(bare)) == (written, true)
        } else {
          expect (written, bare) == (written, bench.reply(written.replace("~", " {unit}"), tool))
          expect bare.is_ok() or bare.outcome() == too_coarse
        }
      }
    }
  }
}

test "a size with no unit of its own lends none" {
  expect Bench().readings(each("5000 +50 -20 ft", "5000 +50 ft -20"), "1 ft")
    == "4980 < 5000 < 5050"
  expect Bench("block-unit: m").readings("2 ± .5", "1 mm") == "1500 < 2000 < 2500"
}

test "nothing is asked about a size whose tolerance needs a unit" {
  quantity = each("8/10 ft ± 1", "5 ft ± 2/3", "1,500 m ± 5", "5 m ± 1,500")
  expect asks_for_a_unit(Bench().reply(quantity))
}

test "tables with no foot go by the metre, and with neither they lend no length" {
  (rows, lends) = each(
    ("m,[length],,,\nx,0.3047 m,,,", true),
    ("m,[length],,,\nx,0.3048 m,,,", false),
    ("x,[length],,,", false),
  )
  reply = Bench(tables: supplied.load(supplied.only_units(rows))).reply("5 x ± 1", "1 x")
  expect if lends { reply.is_ok() } else { asks_for_a_unit(reply) }
}

test "a size doesn't borrow the fine unit of its tolerance" {
  bench = Bench()
  expect bench.readings(each("1.250 ± 2 thou", "25 +10 -0 µm")) == unreadable
  expect bench.readings("10 thou ± 2", "1 thou") == "8 < 10 < 12"
  expect bench.readings("2-4 thou", "1 thou") == "2 < 3 < 4"
}

test "a size doesn't borrow minutes or seconds of angle from its tolerance" {
  expect Bench().readings(each("45 ± 30 arcmin", "45 +30 -0 arcsec", "8/10 ± 30 arcmin"), "0.1 deg")
    == unreadable
}

test "the numbers of an angle share a unit in every other way" {
  bench = Bench()
  expect bench.readings(each("45° ± 30 arcmin", "45 ± 1/2°"), "0.1 deg") == "44.5 < 45.0 < 45.5"
  expect bench.readings(each("45 arcmin ± 30", "15-75 arcmin"), "1 arcmin") == "15 < 45 < 75"
}

test "a size doesn't borrow a thou that the tables spell in another way" {
  spelled = supplied.sources().units.replace("thou,0.001 in,,", "thou,0.001 in,,thous")
  bench = Bench(tables: supplied.load(Sources { ..supplied.sources(), units: spelled }))
  expect bench.readings("1.250 ± 2 thous", "0.001 mm") == unreadable
}

// The spellings of the units that a drawing has for a tolerance on a size in a larger unit.
const fine_units: List<(Text, Text)> = [
  ("thou|THOU|mil|MILS", "0.001 mm"),
  ("um|µm|micron|MICRONS", "0.001 mm"),
  ("arcmin|ARCMIN.|arcmin^1|moa|minutes of arc", "0.1 arcsec"),
  ("arcsec|ARCSEC.|arcsec^1|seconds of arc", "0.1 arcsec"),
]

const ordinary_units: List<(Text, Text)> = [
  (feet, "0.001 mm"),
  (inches, "0.001 mm"),
  ("mm|millimetres", "0.001 mm"),
  (degrees, "0.1 arcsec"),
  ("rad|mrad|gon", "0.1 arcsec"),
  ("min|minutes|s|SEC", "0.1 s"),
]

const tolerances: List<Text> = [" ± N @", " +N -0 @", " +N @ -0", " -N -20 @", " +1 @/-N @"]

fn bench_with_more_spellings() -> Bench {
  spelled = supplied.sources().units
    .replace(",,,minute of angle", ",,moa|minutes of arc,minute of angle")
    .replace(",,,second of angle", ",,seconds of arc,second of angle")
  Bench(british, supplied.load(Sources { ..supplied.sources(), units: spelled }))
}

test "a size takes its tolerance's unit unless that's a fine one" (
  size: u8,
  deviation: GaugeNumber,
  draw: u8,
) {
  bench = bench_with_more_spellings()
  for row in fine_units + ordinary_units {
    (spellings, tool) = row
    unit = pick(spellings, draw)
    for form in tolerances {
      tolerance = form.replace("N", "{deviation}")
      with_every_unit = form.replace("N @", "N").replace("N", "{deviation} @")
      in_full = bench.reply("{size} @{with_every_unit}".replace("@", unit), tool)
      expect in_full.is_ok()
      lent = bench.reply("{size} {unit}{tolerance.replace(" @", "")}", tool)
      expect if spellings == feet { lent.outcome() == unreadable } else { lent == in_full }
      answer = bench.reply("{size}{tolerance.replace("@", unit)}", tool)
      expect if fine_units.has(row) { answer.outcome() == unreadable } else { answer == in_full }
    }

    range = bench.reply("{size} {unit} to 300 {unit}", tool)
    expect range.is_ok()
    for form in ["@ to 300 {unit}", "@ {unit} to 300", "@-300 {unit}"] {
      expect bench.reply(form.replace("@", "{size}"), tool) == range
    }
  }
}

test "a size is offered a choice only if it could take its tolerance's unit" (draw: u8) {
  bench = bench_with_more_spellings()
  for row in fine_units + ordinary_units {
    (spellings, tool) = row
    for form in tolerances {
      tolerance = form.replace("N", "2").replace("@", pick(spellings, draw))
      answer = bench.reply("8/10{tolerance}", tool)
      if fine_units.has(row) {
        expect answer.outcome() == unreadable
      } else {
        expect answer.choices()[..] is [choice] and bench.reply("{choice}{tolerance}", tool).is_ok()
      }
    }
  }
}

test "a bare size gets no angle from any spelling of minutes or seconds" {
  bench = Bench(british)
  for unit in "{minutes}|{seconds}".split('|') {
    for form in tolerances + [" +0° -N @", " ± 0° N @"] {
      quantity = "45{form.replace("N", "30").replace("@", unit)}"
      expect bench.reply(quantity, "0.1 arcsec").outcome().starts_with("refused ")
    }
  }
}

test "a number that lacks a unit takes the block's" {
  bench = Bench(inch_block)
  expect bench.readings(each("1.250", "1 1/4", "1-1/4")) == "_ < 31.75 < _"
  expect bench.readings("1.250 ± 2 thou") == "31.70 < 31.75 < 31.80"
  expect bench.readings("1.250 ± .020") == "31.25 < 31.75 < 32.25"
  expect bench.readings("1.250 max") == "_ < 31.75 < 31.75"
  expect bench.readings(`5'-3 1/2" ± 1/16`, "0.1 mm") == "1611.4 < 1612.9 < 1614.4"
  expect bench.reply("1.250").text.ends_with("\nread: in = inch of 25.4 mm\n")
}

test "a bare quantity gets the reply that it has with the block's unit written out" {
  (unit, origin) = each(("in", "US 1942"), (`"`, ""), ("mm", "FR"), ("Zoll", "DE 1940"))
  bench = Bench("block-unit: {unit}\norigin: {origin}")
  plain = Bench("origin: {origin}")
  for form in [
    "1.250 @",
    "-2 @",
    "1,250 @",
    "12/10 @",
    "1.495/.505 @",
    "1,500/2,000 @",
    ".495-.505 @",
    "0,5 - 1,5 @",
    "-1.5-2.5 @",
    ".495/.505 @",
    "10 to 32 @",
    "8/10 @ ± 2 thou",
    "2 @ ± 5%",
    "2 +.1 -0 @",
    "2 @ +0 -0",
    "2 @ min",
    "-2 @ MINIMUM",
    "2 @ ± 1 cm 2 mm",
    "6 @ to 1'-2\"",
    "1 ft 3 cm +1 @ -2 @",
    "2 @ ± 30 arcmin",
  ] {
    expect bench.reply(form.replace("@", "")) == plain.reply(form.replace("@", unit))
  }
}

test "a number that can share a unit still does" {
  bench = Bench(inch_block)
  expect bench.readings("25 ± .1 mm") == "24.90 < 25.00 < 25.10"
  expect bench.readings(each("1.250 +2 -1 thou", "1.250 +2 thou -1")) == "31.73 < 31.75 < 31.80"
  expect bench.readings("16 SWG ± .004") == unreadable
}

test "a bare deviation doesn't take the block's unit beside a deviation in another" {
  bench = Bench(inch_block)
  expect bench.readings(each("1.250 in +2 -1 thou", "1.250 in +2 thou -1", "1 in +.1 -.2 mm"))
    == unreadable
  expect bench.readings(`5'-3" +1/16 -1/32"`, "0.1 mm") == "1599.5 < 1600.2 < 1601.7"
}

test "a thread and a bare part of a sum take no unit" {
  bench = Bench(inch_block)
  for quantity in ["1/4-28", "10-32", "10 - 32", ".250-28", "1-2.5", "6/32-40", "5' 6", "5'-6"] {
    expect bench.readings(quantity) == unreadable
  }
}

const pieces: List<Text> = [
  "1", "16", ".5", "2,5", "3/8", "0", " in", " in", " mm", " thou", "'", "\"", "°", " min", " s",
  " rad", " SWG", " drill", "-", " -", " +", " ± ", "/", " to ", "%", " max", " ",
]

test "a block's unit changes no reply that's ok without it" (jumbles: [[u8]]) {
  plain = Bench()
  bench = Bench("block-unit: {each("in", "mm")}")
  for jumble in jumbles {
    rest = jumble.first_items(5).map(piece => pieces[piece % pieces.size]).join("")
    for start in ["2", "2 in", "2 min", "2 in ± 1", "2 +1 -", "1.5-2.5", "2°"] {
      for tool in ["0.01 mm", "1 s", "0.1 deg"] {
        expected = plain.reply(start + rest, tool)
        if expected.is_ok() { expect bench.reply(start + rest, tool) == expected }
      }
    }
  }
}

test "a zero needs no unit however it's written, but a doubtful one is still asked about" {
  bench = Bench()
  expect bench.readings(each(`5' +0.000 -1/8"`, `5' +0,000 -1/8"`), "0.5 mm")
    == "1521.0 < 1524.0 < 1524.0"
  expect bench.choices(`5' +0/8 -1/8"`, "0.5 mm") == ["0 to 8", "0 0/8"]
}

test "a tolerance that takes the block's unit does so even if that's feet" {
  bench = Bench("block-unit: ft")
  expect bench.readings(`5'-0" ± 1/16`, "0.5 mm") == "1505.0 < 1524.0 < 1543.0"
  expect bench.readings("5", "1 mm", "block-tolerance: fractions ±1/16")
    == "1505 < 1524 < 1543 by fractions ±1/16"
}
