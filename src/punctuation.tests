// Checks whole replies to generated quantities that have dashes and slashes.
import ./bench { Bench, Reply, ambiguous, unreadable }
import ./numeral
import ./ratio { Ratio }
import ./writing {
  GaugeNumber, Thousandths, british, dashes, decimal, degrees, feet, has_limits, inches, minutes,
  ounces, pick, pounds, seconds,
}

// The spellings of each part of a sum, and a tool that measures it.
const sums: List<(List<Text>, Text)> = [
  ([feet, "{inches}|Zoll"], "0.01 mm"),
  ([pounds, ounces], "0.01 g"),
  ([pounds, ounces], "0.001 N"),
  ([degrees, minutes], "0.1 arcsec"),
  ([degrees, seconds], "0.1 arcsec"),
  ([degrees, minutes, seconds], "0.1 arcsec"),
  (["arcmin", "arcsec"], "0.1 arcsec"),
]

// Whether a number below 60 is too large for the part of a sum that follows this one.
fn overflows(before: Str, number: Int) -> Bool {
  (before == feet and number >= 12) or (before == pounds and number >= 16)
}

data DrawnPart { number: u8, spelling: u8, dash: u8 }

test "a dash in a sum changes nothing in the reply" (parts: [DrawnPart; 3]) {
  bench = Bench("origin: DE 1940\nkind: difference")
  for (sum, tool) in sums {
    var plain = "", dashed = "", is_sum = true
    for index, spellings in sum {
      part = parts[index]
      number = pick("1 |2 |11|30|45 |2.5|1/2 |3 1/2 |3-1/2|3½ ", part.number)
      term = number + pick(spellings, part.spelling)
      whole = number.trim().to_int()
      if whole is none and index < sum.size - 1 { is_sum = false }
      if index > 0 {
        if overflows(sum[index - 1], whole else 0) { is_sum = false }
        plain += " "
        dashed += pick("{dashes}| ", part.dash)
      }

      plain += term
      dashed += term
    }

    for place in ["@", "-@", "@ max", "@ min", "@ ± 5%", "@ ± @", "-@ to @", "@ to -@"] {
      expected = bench.reply(place.replace("@", plain), tool)
      expect expected.outcome() == if is_sum { "ok" } else { unreadable }
      expect bench.reply(place.replace("@", dashed), tool) == expected
    }
  }
}

// Each row has the spellings of one unit on a British drawing, and a tool that measures it.
const units: List<(Text, Text)> = [
  (feet, "0.001 mm"),
  (inches, "0.001 mm"),
  ("thou|mil|MILS", "0.001 mm"),
  ("mm|millimetres", "0.001 mm"),
  ("yd|yards", "0.001 mm"),
  ("SWG|S.W.G.|gauge", "0.001 mm"),
  ("AWG|B & S", "0.001 mm"),
  ("sq in|in²|square inches", "1 mm²"),
  ("gal|imp gal|gallons", "0.01 l"),
  ("US gal|U.S. gallons", "0.01 l"),
  (pounds, "0.1 g"),
  (ounces, "0.1 g"),
  ("lbf", "0.1 g"),
  (degrees, "1 arcsec"),
  ("arcmin", "1 arcsec"),
  ("arcsec", "1 arcsec"),
  ("rad|radians", "1 arcsec"),
  ("psi|p.s.i.|lbf/in2|LB./SQ.IN.", "1 Pa"),
  ("kg/cm²|kp per sq cm|at", "1 Pa"),
  ("lb ft|ft-lbs|foot pounds", "0.01 Nm"),
  ("lb in|in-lb", "0.01 Nm"),
  ("°C|deg C|centigrade", "0.1 K"),
  ("K|kelvin", "0.1 K"),
]

const joined_units: List<(Text, Text)> = [
  (feet, inches),
  (pounds, ounces),
  (degrees, "arcmin"),
  (degrees, "arcsec"),
  ("arcmin", "arcsec"),
]

// Beside degrees, these are minutes and seconds.
fn is_mark(spelling: Str) -> Bool { spelling is "'" | "′" | "\"" | "''" }

test "a dash gives a range only if the numbers rise and the unit stays the same" (
  low: GaugeNumber,
  rise: GaugeNumber,
  draws: [u8; 3],
) {
  bench = Bench(british)
  high = low + rise
  dash = pick(dashes, draws[0])
  for (first, tool) in units {
    start = pick(first, draws[1])
    range = bench.reply("{low} to {high} {start}", tool)
    expect range.is_ok()
    expect bench.reply("{low}{dash}{high} {start}", tool) == range
    expect bench.readings("{low} {start}{dash}{high}", tool) == unreadable
    for (second, _) in units {
      end = pick(second, draws[2])
      answer = bench.reply("{low} {start}{dash}{high} {end}", tool)
      if first == second {
        expect answer == bench.reply("{low} {start} to {high} {end}", tool)
        expect bench.readings("{low} {start}{dash}{low} {end}", tool) == unreadable
        expect bench.readings("{high} {start}{dash}{low} {end}", tool) == unreadable
      } else if (joined_units.has((first, second)) and not overflows(first, high))
          or (first == degrees and is_mark(end)) {
        expect answer.is_ok() and answer.get("low") is none
      } else {
        expect answer.outcome() == unreadable
      }
    }
  }
}

test "a slash between decimals gives limits only if the unit stays the same" (draws: [u8; 3]) {
  bench = Bench(british)
  slash = pick("/| / |\u{2044}", draws[0])
  for (first, tool) in units {
    start = pick(first, draws[1])
    range = bench.reply("2.5 to 1.5 {start}", tool)
    expect bench.reply("2.5{slash}1.5 {start}", tool) == range
    expect bench.reply("2.5 {start}{slash}1.5", tool) == range
    for (second, _) in units {
      end = pick(second, draws[2])
      answer = bench.reply("2.5 {start}{slash}1.5 {end}", tool)
      if first == second {
        expect answer == bench.reply("2.5 {start} to 1.5 {end}", tool)
      } else if end == "rad" and tool == "0.001 mm" {
        // On a tool for lengths, that's no unit, but marks a radius.
        expect answer == bench.reply("R 2.5 to 1.5 {start}", tool)
      } else {
        expect answer.outcome() == unreadable
      }
    }
  }
}

test "a slash makes only the fractions that a drawing would have, wherever it is" {
  bench = Bench(british)
  place = each("@ in", "@ in max", "5'-@\"", "0 to @ in", "99 ± @ in", "99 in +0 -@", "99 in ± @%")
  for top in 0..=33 {
    for bottom in 0..=33 {
      answer = bench.reply(place.replace("@", "{top}/{bottom}"), "0.01 mm")
      if bottom == 0 or (place.starts_with("5'") and top >= 12 * bottom) {
        expect answer.outcome() == unreadable
      } else if top == 1 or (top % 2 == 1 and bottom is 1 | 2 | 4 | 8 | 16 | 32) {
        mixed = "{top / bottom} {top % bottom}/{bottom}"
        expect answer.is_ok()
        expect answer == bench.reply(place.replace("@", mixed), "0.01 mm")
      } else {
        expect answer.outcome() == ambiguous
      }
    }
  }
}

test "a sum with its parts run together never gets another size" {
  bench = Bench(british)
  (start, unit, tool) = each(
    ("5ft", "in", "0.01 mm"),
    ("5 ft", `"`, "0.01 mm"),
    ("2lb", " oz", "1 g"),
    ("9deg", "'", "1 arcsec"),
  )
  for whole in 0..=11 {
    for rest in ["", ".5", " 1/2", "-1/2", "½"] {
      answer = bench.reply("{start}{whole}{rest}{unit}", tool)
      if answer != bench.reply("{start} {whole}{rest}{unit}", tool) {
        // The digit could be a power here, as it is in "ft2 in" and "ft2-1/2 ft2".
        expect answer.outcome().starts_with("refused ")
        expect 2 <= whole <= 9 and rest is "" | "-1/2"
      }
    }
  }
}

// The replies that the choices get, when each is sent in place of `written`.
fn replies_to_choices(bench: Bench, place: Str, written: Str) -> List<Reply> {
  bench.choices(place.replace("@", written), "0.001 mm")
    .map(choice => bench.reply(place.replace("@", choice), "0.001 mm"))
}

type Bottom = Int where 1 <= it <= 100

test "each choice for a size is accepted, and means what was offered" (half: u8, bottom: Bottom) {
  bench = Bench(british)
  top = 2 * Int(half)

  // Each place has its nominal size as a fraction, in tenths of a millimetre over `bottom`.
  for (place, size) in [
    ("@ mm", 10 * top),
    ("@ ± 1 mm", 10 * top),
    ("@ mm +1 -0", 10 * top),
    ("@ mm max", 10 * top),
    ("@ to 600 mm", 5 * top + 3000 * bottom),
    ("@-600 mm", 5 * top + 3000 * bottom),
    ("600 to @ mm", 5 * top + 3000 * bottom),
    ("@ cm 3 mm", 100 * top + 30 * bottom),
    (`1'-@"`, 254 * top + 3048 * bottom),
    ("1ft@in", 254 * top + 3048 * bottom),
  ] {
    // A fraction that would make no sum isn't offered.
    if (place == "@ cm 3 mm" and top % bottom != 0)
        or (place.starts_with("1") and top >= 12 * bottom) {
      answer = bench.reply(place.replace("@", "{top}/{bottom}"), "0.001 mm")
      expect answer.outcome() == unreadable
      continue
    }

    var replies = replies_to_choices(bench, place, "{top}/{bottom}")
    fraction = replies.pop() else panic("there's no choice")
    expect fraction.get("exact") == numeral.write_exactly(Ratio.of(size, 10 * bottom))
    if place == "@ mm" {
      expect fraction.get("low") is none
      expect replies[..] is [range]
        and range.text.contains("low: {min(top, bottom)}.000\nhigh: {max(top, bottom)}.000\n")
    } else {
      expect replies.is_empty()
    }
  }
}

test "a gauge is offered only as a range" (half: GaugeNumber, bottom: GaugeNumber) {
  bench = Bench(british)
  top = 2 * half
  for (prefix, gauge) in [("", "S.W.G."), ("", "gauge"), ("No. ", "B & S"), ("#", "drill")] {
    expect replies_to_choices(bench, "{prefix}@ {gauge}", "{top}/{bottom}")
      == [bench.reply("{top} to {bottom} {gauge}", "0.001 mm")]
    expect replies_to_choices(bench, "@ to 20 {gauge}", "{top}/{bottom}").is_empty()
  }
}

test "a second limit with no whole part is read as written only if it's near the first" (
  whole: u8,
  first_part: Thousandths,
  second: Thousandths,
  draws: [u8; 4],
) {
  bench = Bench(british)
  unit = pick(inches, draws[0])
  slash = pick("/| / |\u{2044}", draws[1])
  form = pick("A/B @|A @/B|A @/B @", draws[2]).replace("/", slash)
  point = pick(".|·", draws[3])
  for first in [
    first_part,
    1000 + first_part,
    1000 * Int(whole) + first_part,
    999,
    1000,
    second + 499,
    second + 500,
  ] {
    restored = first - first % 1000 + second
    for start in [decimal(first), decimal(first).replace(".", ",")] {
      place = form.replace("A", start).replace("B", "{point}{second.zero_pad(3)}")
      answer = bench.reply(place.replace("@", unit), "0.001 in")
      if first >= 1000 and first - second >= 500 {
        offered = answer.choices().map(choice => bench.reply("{choice} {unit}", "0.001 in"))
        expect offered[..] is [shortened, as_written]
          and has_limits(shortened, first, restored)
          and has_limits(as_written, first, second)
      } else if first >= 1000 and start.has(',') {
        end = ".{second.zero_pad(3)}"
        expect answer.choices() == ["{first} to {end}", "{decimal(first)} to {end}"]
      } else {
        expect has_limits(answer, first, second)
      }
    }

    for end in ["{slash}{decimal(second)}", " to {point}{second.zero_pad(3)}"] {
      expect has_limits(bench.reply("{decimal(first)}{end} {unit}", "0.001 in"), first, second)
    }
  }
}

// A limit as it's written, and its size in thousandths with each reading of a doubtful comma.
fn ways_to_write(thousandths: Int) -> List<(Text, Int, Int)> {
  as_thousands = if 1000 <= thousandths { 1000 * thousandths } else { thousandths }
  [
    (decimal(thousandths), thousandths, thousandths),
    (decimal(thousandths).replace(".", ",") + "0", thousandths, thousandths),
    (decimal(thousandths).replace(".", ","), as_thousands, thousandths),
  ]
}

test "both ranges for a doubtful comma beside a slash are accepted, and mean what they say" (
  first: u16,
  second: u16,
  draw: u8,
) {
  bench = Bench(british)
  form = pick("A/B in|A in/B|A in / B in", draw)
  for (a, b) in [(Int(first), Int(second) + 1000), (Int(first) + 1000, Int(second))] {
    for (start, large_start, small_start) in ways_to_write(a) {
      for (end, large_end, small_end) in ways_to_write(b) {
        answer = bench.reply(form.replace("A", start).replace("B", end), "0.001 in")
        if (large_start, large_end) == (a, b) {
          expect has_limits(answer, a, b)
        } else {
          offered = answer.choices().map(choice => bench.reply("{choice} in", "0.001 in"))
          expect offered[..] is [thousands, points]
            and has_limits(thousands, large_start, large_end)
            and has_limits(points, small_start, small_end)
        }
      }
    }
  }
}

// The ways to space a sign. The first is the only one that no dash has.
const spacings: List<Text> = [" @", "@", " @ ", "@ "]

test "two minus deviations need a slash, or a space before each minus and none after it" (
  size: u8,
  first: Thousandths,
  second: Thousandths,
  draws: [u8; 3],
) {
  set_time_limit(120s)
  bench = Bench(british)
  minus = pick("-|−|–", draws[0])
  form = pick("S<A>B @|S @<A>B|S @<A @>B @", draws[1])
  nominal = 1000 + 1000 * Int(size)
  for (a, b) in [(first, second), (0, second), (first, 0)] {
    place = form
      .replace("S", decimal(nominal))
      .replace("A", decimal(a))
      .replace("B", decimal(b))
      .replace("@", pick(inches, draws[2]))
    for (sign_a, sign_b) in [(-1, -1), (-1, 1), (1, -1), (1, 1)] {
      for before in spacings {
        for between in spacings + spacings.map(spacing => "/{spacing}") {
          quantity = place
            .replace("<", before.replace("@", if sign_a < 0 { minus } else { "+" }))
            .replace(">", between.replace("@", if sign_b < 0 { minus } else { "+" }))
          answer = bench.reply(quantity, "0.001 in")
          if sign_a > 0 or sign_b > 0 or between.has('/') or (before == " @" and between == " @") {
            expect has_limits(answer, nominal + sign_a * a, nominal + sign_b * b)
          } else {
            expect answer.outcome() == unreadable and answer.says(`"A -B -C" or "A -B/-C"`)
          }
        }
      }
    }
  }
}

test "three amounts with two dashes never get deviations" (
  numbers: [GaugeNumber; 3],
  draws: [u8; 5],
) {
  bench = Bench(british)
  for (first, tool) in units {
    related = units.filter(row => row.1 == tool).map(row => row.0)
    for second in related {
      for third in related {
        quantity = "{numbers[0]} {pick(first, draws[0])}{pick(dashes, draws[1])}"
          + "{numbers[1]} {pick(second, draws[2])}{pick(dashes, draws[3])}"
          + "{numbers[2]} {pick(third, draws[4])}"
        answer = bench.reply(quantity, tool)
        if joined_units.has((first, second)) and joined_units.has((second, third)) {
          expect answer.is_ok() and answer.get("low") is none
        } else {
          expect answer.outcome() == unreadable
        }
      }
    }
  }
}
