// Checks which dashes, slashes and signs after a size make a range, and which make deviations.
import ./bench { Bench, unreadable }
import ./writing {
  GaugeNumber, Thousandths, british, can_be_followed, dashes, decimal, degrees, feet, has_limits,
  inches, ounces, pick, pounds,
}

test "a dash between different units is refused" {
  (quantity, tool) = each(
    (".500 in - 2 thou", "0.01 mm"),
    ("5'-6", "0.01 mm"),
    ("1 yd-2 ft", "1 mm"),
    ("1 in-2 ft", "1 mm"),
    ("1 in-2 kg", "1 mm"),
    ("5 ft-6 in^2", "1 mm"),
    ("16 SWG-18 AWG", "0.01 mm"),
    ("12°-30", "0.1 deg"),
    ("12 min-30 sec", "1 s"),
    ("1 gal-2 pt", "0.1 l"),
    ("10 °C-20 K rise", "1 °C"),
  )
  expect Bench().readings(quantity, tool) == unreadable
}

test "a slash between different units is refused" {
  quantity = each(".75 in/1.0 ft", "25.0 mm/1.0 in", ".500 in/2.0 thou")
  expect Bench().readings(quantity, "0.01 mm") == unreadable
}

test "a dash within one unit is a range, however it's spelled" {
  bench = Bench()
  expect bench.readings("10°-20°", "0.1 deg") == "10.0 < 15.0 < 20.0"
  expect bench.readings(`1"-2 in`, "0.1 mm") == "25.4 < 38.1 < 50.8"
  expect bench.readings("8 lb/sq in-10 psi", "0.01 bar") == "0.56 < 0.62 < 0.68"
}

test "the origin decides whether a range's two names are one unit" {
  bench = Bench()
  expect bench.readings("1 gal-2 imp gal", "0.1 l", "origin: UK") == "4.6 < 6.8 < 9.0"
  expect bench.readings("1 gal-2 imp gal", "0.1 l", "origin: US") == unreadable
  expect bench.choices("1 gal-2 imp gal", "0.1 l") == ["US gal", "imp gal"]
}

expect Bench().readings("1/4 in2-1/2 in2", "0.01 in2") == "0.25 < 0.38 < 0.50"
expect Bench().readings("1.5 mm2/2.5 mm2", "0.1 mm2") == "1.5 < 2.0 < 2.5"

// Each row has the spellings of one unit on a British drawing, and a tool that measures it.
const units: List<(Text, Text)> = [
  (feet, "0.001 mm"),
  (inches, "0.001 mm"),
  ("thou|mil|MILS", "0.001 mm"),
  ("mm|millimetres", "0.001 mm"),
  ("yd|yards", "0.001 mm"),
  ("SWG|S.W.G.|gauge", "0.001 mm"),
  ("AWG|B & S", "0.001 mm"),
  ("sq in|in²|square inches", "1 mm²"),
  ("gal|imp gal|gallons", "0.01 l"),
  ("US gal|U.S. gallons", "0.01 l"),
  (pounds, "0.1 g"),
  (ounces, "0.1 g"),
  ("lbf", "0.1 g"),
  (degrees, "1 arcsec"),
  ("arcmin", "1 arcsec"),
  ("arcsec", "1 arcsec"),
  ("rad|radians", "1 arcsec"),
  ("psi|p.s.i.|lbf/in2|LB./SQ.IN.", "1 Pa"),
  ("kg/cm²|kp per sq cm|at", "1 Pa"),
  ("lb ft|ft-lbs|foot pounds", "0.01 Nm"),
  ("lb in|in-lb", "0.01 Nm"),
  ("°C|deg C|centigrade", "0.1 K"),
  ("K|kelvin", "0.1 K"),
]

const joined_units: List<(Text, Text)> = [
  (feet, inches),
  (pounds, ounces),
  (degrees, "arcmin"),
  (degrees, "arcsec"),
  ("arcmin", "arcsec"),
]

// Beside degrees, these are minutes and seconds.
fn is_mark(spelling: Str) -> Bool { spelling is "'" | "′" | "\"" | "''" }

test "a dash gives a range only if the numbers rise and the unit stays the same" (
  low: GaugeNumber,
  rise: GaugeNumber,
  draws: [u8; 3],
) {
  bench = Bench(british)
  high = low + rise
  dash = pick(dashes, draws[0])
  for (first, tool) in units {
    start = pick(first, draws[1])
    range = bench.reply("{low} to {high} {start}", tool)
    expect range.is_ok()
    expect bench.reply("{low}{dash}{high} {start}", tool) == range
    expect bench.readings("{low} {start}{dash}{high}", tool) == unreadable
    for (second, _) in units {
      end = pick(second, draws[2])
      answer = bench.reply("{low} {start}{dash}{high} {end}", tool)
      is_sum = (joined_units.has((first, second)) or (first == degrees and is_mark(end)))
        and can_be_followed(F64(low), first, F64(high))
      if first == second {
        expect answer == bench.reply("{low} {start} to {high} {end}", tool)
        expect bench.readings("{low} {start}{dash}{low} {end}", tool) == unreadable
        expect bench.readings("{high} {start}{dash}{low} {end}", tool) == unreadable
      } else if is_sum {
        expect answer.is_ok() and answer.get("low") is none
      } else {
        expect answer.outcome() == unreadable
      }
    }
  }
}

test "a slash between decimals gives limits only if the unit stays the same" (draws: [u8; 3]) {
  bench = Bench(british)
  slash = pick("/| / |\u{2044}", draws[0])
  for (first, tool) in units {
    start = pick(first, draws[1])
    range = bench.reply("2.5 to 1.5 {start}", tool)
    expect bench.reply("2.5{slash}1.5 {start}", tool) == range
    expect bench.reply("2.5 {start}{slash}1.5", tool) == range
    for (second, _) in units {
      end = pick(second, draws[2])
      answer = bench.reply("2.5 {start}{slash}1.5 {end}", tool)
      if first == second {
        expect answer == bench.reply("2.5 {start} to 1.5 {end}", tool)
      } else if end == "rad" and tool == "0.001 mm" {
        // On a tool for lengths, that's no unit, but marks a radius.
        expect answer == bench.reply("R 2.5 to 1.5 {start}", tool)
      } else {
        expect answer.outcome() == unreadable
      }
    }
  }
}

test "half of a tolerance is refused" {
  quantity = each("1 in +1 mm / 2 mm", "1 in +1 mm", "1 in -1 mm", "1 in - F drill")
  expect Bench().readings(quantity, "1 mm") == unreadable
}

test "after a deviation's sign, a dash joins only feet and inches" {
  (quantity, tool, expected) = each(
    ("45° +0°-30'", "0.1 deg", "44.5 < 45.0 < 45.0"),
    ("45° -1° -30'", "0.1 deg", "44.0 < 44.5 < 44.5"),
    ("45°-1°/-30'", "0.1 deg", "44.0 < 44.5 < 44.5"),
    ("45°-30' +1°-30'", "0.1 deg", "45.0 < 45.5 < 46.5"),
    ("45°-30'-0°/-30'", "0.1 deg", "45.0 < 45.5 < 45.5"),
    (`45° +3'-36"`, "0.01 deg", "44.99 < 45.00 < 45.05"),
    ("2 lb-4 oz +1 lb-4 oz", "1 oz", "32 < 36 < 52"),
    ("10 ft +1 foot-6 inches -1'-1\"", "1 in", "107 < 120 < 138"),
  )
  expect Bench().readings(quantity, tool) == expected
}

test "the parts of a sum aren't taken for deviations" {
  (quantity, tool) = each(
    ("12°-30' - 13°-30'", "0.1 deg"),
    ("13°-30'-12°-30'", "0.1 deg"),
    ("0°-30' - 0°-45'", "0.1 deg"),
    ("12° - 13°-30'", "0.1 deg"),
    ("12°-30' +15'", "0.1 deg"),
    ("8 oz - 1 lb-4 oz", "1 g"),
  )
  expect Bench().readings(quantity, tool) == unreadable
}

test "three amounts with two dashes are refused" {
  (quantity, tool) = each(
    ("13° - 12°-30'", "0.1 deg"),
    ("20-25-30 psi", "1 psi"),
    ("1 m-20 cm-5 mm", "1 mm"),
    ("1 h-30 min-15 sec", "1 s"),
    (".250-.001-.003 in", "0.001 mm"),
    (".250 -.001-.003 in", "0.001 mm"),
    (".250 - .001 - .003 in", "0.001 mm"),
    (".250-0-.003 in", "0.001 mm"),
    ("8/10-1-2 psi", "1 psi"),
    ("45° -1°-30'", "0.1 deg"),
    ("45°-1°-30'", "0.1 deg"),
    ("45°-30'-0°-30'", "0.1 deg"),
  )
  expect Bench().readings(quantity, tool) == unreadable
}

test "deviations that are spaced as signs, or have a slash or a plus, are read" {
  bench = Bench()
  expect bench.readings(each(".250 -.001 -.003 in", ".250-.001/-.003 in"), "0.001 mm")
    == "6.274 < 6.324 < 6.324"
  expect bench.readings(".250-.001+.003 in", "0.001 mm") == "6.325 < 6.350 < 6.426"
}

test "a dash in a sum or a mixed number isn't a deviation's minus" {
  bench = Bench()
  expect bench.readings(`12°-30'-36"`, "0.01 deg") == "_ < 12.51 < _"
  expect bench.readings("12°-30' -5' -15'", "0.01 deg") == "12.25 < 12.41 < 12.41"
  expect bench.readings("1-3/8-1-1/2 in", "0.01 mm") == "34.93 < 36.51 < 38.10"
  expect bench.readings(`10 ft -1'-1" -1-1/2"`, "0.5 in") == "107.0 < 118.5 < 118.5"
}

test "a Δ beside a minus isn't taken for a space" {
  bench = Bench()
  expect bench.readings("20Δ-25 -30 °F", "1 °F") == unreadable
  expect bench.readings("20Δ-25Δ-30Δ °F", "1 °F") == unreadable
  expect bench.readings("Δ20 -Δ1 -Δ3 °F", "1 °F") == "17 < 19 < 19"
}

test "a mark for a difference doesn't change how a minus beside it is read" {
  bench = Bench()
  form = each("Δ@ °F", "@ °FΔ", "delta @ °F", "@ °F rise")
  minuses = ["-", " -", "- ", " - "]
  for first in minuses {
    for quantity in ["A{first}B"] + minuses.map(second => "A{first}B{second}C") {
      var marked = quantity, plain = quantity
      for (name, number) in [("A", "9"), ("B", "18"), ("C", "27")] {
        marked = marked.replace(name, form.replace("@", number))
        plain = plain.replace(name, "{number} °F")
      }

      expect bench.reply(marked, "1 °C").unquoted()
        == bench.reply(plain, "1 °C", "kind: difference").unquoted()
    }
  }
}

// The ways to space a sign. The first is the only one that no dash has.
const spacings: List<Text> = [" @", "@", " @ ", "@ "]

test "two minus deviations need a slash, or a space before each minus and none after it" (
  size: u8,
  first: Thousandths,
  second: Thousandths,
  draws: [u8; 3],
) {
  set_time_limit(120s)
  bench = Bench(british)
  minus = pick("-|−|–", draws[0])
  form = pick("S<A>B @|S @<A>B|S @<A @>B @", draws[1])
  nominal = 1000 + 1000 * Int(size)
  for (a, b) in [(first, second), (0, second), (first, 0)] {
    place = form
      .replace("S", decimal(nominal))
      .replace("A", decimal(a))
      .replace("B", decimal(b))
      .replace("@", pick(inches, draws[2]))
    for (sign_a, sign_b) in [(-1, -1), (-1, 1), (1, -1), (1, 1)] {
      for before in spacings {
        for between in spacings + spacings.map(spacing => "/{spacing}") {
          quantity = place
            .replace("<", before.replace("@", if sign_a < 0 { minus } else { "+" }))
            .replace(">", between.replace("@", if sign_b < 0 { minus } else { "+" }))
          answer = bench.reply(quantity, "0.001 in")
          if sign_a > 0 or sign_b > 0 or between.has('/') or (before == " @" and between == " @") {
            expect has_limits(answer, nominal + sign_a * a, nominal + sign_b * b)
          } else {
            expect answer.outcome() == unreadable and answer.says(`"A -B -C" or "A -B/-C"`)
          }
        }
      }
    }
  }
}

test "three amounts with two dashes never get deviations" (
  numbers: [GaugeNumber; 3],
  draws: [u8; 5],
) {
  bench = Bench(british)
  for (first, tool) in units {
    related = units.filter(row => row.1 == tool).map(row => row.0)
    for second in related {
      for third in related {
        quantity = "{numbers[0]} {pick(first, draws[0])}{pick(dashes, draws[1])}"
          + "{numbers[1]} {pick(second, draws[2])}{pick(dashes, draws[3])}"
          + "{numbers[2]} {pick(third, draws[4])}"
        answer = bench.reply(quantity, tool)
        if joined_units.has((first, second)) and joined_units.has((second, third)) {
          expect answer.is_ok() and answer.get("low") is none
        } else {
          expect answer.outcome() == unreadable
        }
      }
    }
  }
}
