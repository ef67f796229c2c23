// Checks whole replies to generated quantities that have dashes and slashes.
import ./bench { Bench, unreadable }
import ./writing {
  GaugeNumber, Thousandths, british, dashes, decimal, degrees, feet, has_limits, inches, minutes,
  ounces, pick, pounds, seconds,
}

// The spellings of each part of a sum, and a tool that measures it.
const sums: List<(List<Text>, Text)> = [
  ([feet, "{inches}|Zoll"], "0.01 mm"),
  ([pounds, ounces], "0.01 g"),
  ([pounds, ounces], "0.001 N"),
  ([degrees, minutes], "0.1 arcsec"),
  ([degrees, seconds], "0.1 arcsec"),
  ([degrees, minutes, seconds], "0.1 arcsec"),
  (["arcmin", "arcsec"], "0.1 arcsec"),
]

// Whether a number below 60 is too large for the part of a sum that follows this one.
fn overflows(before: Str, number: Int) -> Bool {
  (before == feet and number >= 12) or (before == pounds and number >= 16)
}

data DrawnPart { number: u8, spelling: u8, dash: u8 }

test "a dash in a sum changes nothing in the reply" (parts: [DrawnPart; 3]) {
  bench = Bench("origin: DE 1940\nkind: difference")
  for (sum, tool) in sums {
    var plain = "", dashed = "", is_sum = true
    for index, spellings in sum {
      part = parts[index]
      number = pick("1 |2 |11|30|45 |2.5|1/2 |3 1/2 |3-1/2|3½ ", part.number)
      term = number + pick(spellings, part.spelling)
      whole = number.trim().to_int()
      if whole is none and index < sum.size - 1 { is_sum = false }
      if index > 0 {
        if overflows(sum[index - 1], whole else 0) { is_sum = false }
        plain += " "
        dashed += pick("{dashes}| ", part.dash)
      }

      plain += term
      dashed += term
    }

    for place in ["@", "-@", "@ max", "@ min", "@ ± 5%", "@ ± @", "-@ to @", "@ to -@"] {
      expected = bench.reply(place.replace("@", plain), tool)
      expect expected.outcome() == if is_sum { "ok" } else { unreadable }
      expect bench.reply(place.replace("@", dashed), tool) == expected
    }
  }
}

// Each row has the spellings of one unit on a British drawing, and a tool that measures it.
const units: List<(Text, Text)> = [
  (feet, "0.001 mm"),
  (inches, "0.001 mm"),
  ("thou|mil|MILS", "0.001 mm"),
  ("mm|millimetres", "0.001 mm"),
  ("yd|yards", "0.001 mm"),
  ("SWG|S.W.G.|gauge", "0.001 mm"),
  ("AWG|B & S", "0.001 mm"),
  ("sq in|in²|square inches", "1 mm²"),
  ("gal|imp gal|gallons", "0.01 l"),
  ("US gal|U.S. gallons", "0.01 l"),
  (pounds, "0.1 g"),
  (ounces, "0.1 g"),
  ("lbf", "0.1 g"),
  (degrees, "1 arcsec"),
  ("arcmin", "1 arcsec"),
  ("arcsec", "1 arcsec"),
  ("rad|radians", "1 arcsec"),
  ("psi|p.s.i.|lbf/in2|LB./SQ.IN.", "1 Pa"),
  ("kg/cm²|kp per sq cm|at", "1 Pa"),
  ("lb ft|ft-lbs|foot pounds", "0.01 Nm"),
  ("lb in|in-lb", "0.01 Nm"),
  ("°C|deg C|centigrade", "0.1 K"),
  ("K|kelvin", "0.1 K"),
]

const joined_units: List<(Text, Text)> = [
  (feet, inches),
  (pounds, ounces),
  (degrees, "arcmin"),
  (degrees, "arcsec"),
  ("arcmin", "arcsec"),
]

// Beside degrees, these are minutes and seconds.
fn is_mark(spelling: Str) -> Bool { spelling is "'" | "′" | "\"" | "''" }

test "a dash gives a range only if the numbers rise and the unit stays the same" (
  low: GaugeNumber,
  rise: GaugeNumber,
  draws: [u8; 3],
) {
  bench = Bench(british)
  high = low + rise
  dash = pick(dashes, draws[0])
  for (first, tool) in units {
    start = pick(first, draws[1])
    range = bench.reply("{low} to {high} {start}", tool)
    expect range.is_ok()
    expect bench.reply("{low}{dash}{high} {start}", tool) == range
    expect bench.readings("{low} {start}{dash}{high}", tool) == unreadable
    for (second, _) in units {
      end = pick(second, draws[2])
      answer = bench.reply("{low} {start}{dash}{high} {end}", tool)
      if first == second {
        expect answer == bench.reply("{low} {start} to {high} {end}", tool)
        expect bench.readings("{low} {start}{dash}{low} {end}", tool) == unreadable
        expect bench.readings("{high} {start}{dash}{low} {end}", tool) == unreadable
      } else if (joined_units.has((first, second)) and not overflows(first, high))
          or (first == degrees and is_mark(end)) {
        expect answer.is_ok() and answer.get("low") is none
      } else {
        expect answer.outcome() == unreadable
      }
    }
  }
}

test "a slash between decimals gives limits only if the unit stays the same" (draws: [u8; 3]) {
  bench = Bench(british)
  slash = pick("/| / |\u{2044}", draws[0])
  for (first, tool) in units {
    start = pick(first, draws[1])
    range = bench.reply("2.5 to 1.5 {start}", tool)
    expect bench.reply("2.5{slash}1.5 {start}", tool) == range
    expect bench.reply("2.5 {start}{slash}1.5", tool) == range
    for (second, _) in units {
      end = pick(second, draws[2])
      answer = bench.reply("2.5 {start}{slash}1.5 {end}", tool)
      if first == second {
        expect answer == bench.reply("2.5 {start} to 1.5 {end}", tool)
      } else if end == "rad" and tool == "0.001 mm" {
        // On a tool for lengths, that's no unit, but marks a radius.
        expect answer == bench.reply("R 2.5 to 1.5 {start}", tool)
      } else {
        expect answer.outcome() == unreadable
      }
    }
  }
}

test "a sum with its parts run together never gets another size" {
  bench = Bench(british)
  (start, unit, tool) = each(
    ("5ft", "in", "0.01 mm"),
    ("5 ft", `"`, "0.01 mm"),
    ("2lb", " oz", "1 g"),
    ("9deg", "'", "1 arcsec"),
  )
  for whole in 0..=11 {
    for rest in ["", ".5", " 1/2", "-1/2", "½"] {
      answer = bench.reply("{start}{whole}{rest}{unit}", tool)
      if answer != bench.reply("{start} {whole}{rest}{unit}", tool) {
        // The digit could be a power here, as it is in "ft2 in" and "ft2-1/2 ft2".
        expect answer.outcome().starts_with("refused ")
        expect 2 <= whole <= 9 and rest is "" | "-1/2"
      }
    }
  }
}

// The ways to space a sign. The first is the only one that no dash has.
const spacings: List<Text> = [" @", "@", " @ ", "@ "]

test "two minus deviations need a slash, or a space before each minus and none after it" (
  size: u8,
  first: Thousandths,
  second: Thousandths,
  draws: [u8; 3],
) {
  set_time_limit(120s)
  bench = Bench(british)
  minus = pick("-|−|–", draws[0])
  form = pick("S<A>B @|S @<A>B|S @<A @>B @", draws[1])
  nominal = 1000 + 1000 * Int(size)
  for (a, b) in [(first, second), (0, second), (first, 0)] {
    place = form
      .replace("S", decimal(nominal))
      .replace("A", decimal(a))
      .replace("B", decimal(b))
      .replace("@", pick(inches, draws[2]))
    for (sign_a, sign_b) in [(-1, -1), (-1, 1), (1, -1), (1, 1)] {
      for before in spacings {
        for between in spacings + spacings.map(spacing => "/{spacing}") {
          quantity = place
            .replace("<", before.replace("@", if sign_a < 0 { minus } else { "+" }))
            .replace(">", between.replace("@", if sign_b < 0 { minus } else { "+" }))
          answer = bench.reply(quantity, "0.001 in")
          if sign_a > 0 or sign_b > 0 or between.has('/') or (before == " @" and between == " @") {
            expect has_limits(answer, nominal + sign_a * a, nominal + sign_b * b)
          } else {
            expect answer.outcome() == unreadable and answer.says(`"A -B -C" or "A -B/-C"`)
          }
        }
      }
    }
  }
}

test "three amounts with two dashes never get deviations" (
  numbers: [GaugeNumber; 3],
  draws: [u8; 5],
) {
  bench = Bench(british)
  for (first, tool) in units {
    related = units.filter(row => row.1 == tool).map(row => row.0)
    for second in related {
      for third in related {
        quantity = "{numbers[0]} {pick(first, draws[0])}{pick(dashes, draws[1])}"
          + "{numbers[1]} {pick(second, draws[2])}{pick(dashes, draws[3])}"
          + "{numbers[2]} {pick(third, draws[4])}"
        answer = bench.reply(quantity, tool)
        if joined_units.has((first, second)) and joined_units.has((second, third)) {
          expect answer.is_ok() and answer.get("low") is none
        } else {
          expect answer.outcome() == unreadable
        }
      }
    }
  }
}
