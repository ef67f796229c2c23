// Checks whole replies to gauge and drill numbers, and to other numbers that follow # or No.
import ./bench { Bench, ambiguous, bad_request, inch_block, unknown_gauge, unreadable }
import ./supplied
import ./tables { Sources }

test "a gauge number is looked up" {
  bench = Bench()
  for (quantity, inches) in [
    ("16 S.W.G.", "0.064"),
    ("000 SWG", "0.372"),
    ("3/0 swg", "0.372"),
    ("1/0 AWG", "0.3249"),
    ("No. 18 B. & S.", "0.0403"),
    ("20 BWG", "0.035"),
    ("16 MSG", "0.0598"),
    ("#30 DRILL", "0.1285"),
    ("No.40 drill", "0.098"),
    ("letter F drill", "0.257"),
    ("Z drill", "0.413"),
  ] {
    expect bench.reply(quantity, "0.001 in").get("exact") == inches
  }
}

test "a gauge can have a tolerance, but can't be one" {
  bench = Bench()
  expect bench.readings("16 SWG ± .004 in", "0.01 mm") == "1.53 < 1.63 < 1.72"
  expect bench.readings("16-18 SWG", ".001 in") == "0.048 < 0.056 < 0.064"
  expect bench.readings("20 SWG min", "0.1 mm") == "1.0 < 1.0 < _"
  quantity = each("16 ± 1 SWG", "16 SWG ± 2", "1 in 16 SWG", "16 SWG/s", "-16 SWG")
  expect bench.readings(quantity, "1 mm") == unreadable
  expect bench.readings("1 mm", "1 SWG") == unreadable
}

test "a number that a gauge doesn't have is refused" {
  expect Bench().readings(each("51 SWG", "16.5 SWG", "1/4 drill"), "1 mm") == unknown_gauge
}

test "a screw's number isn't read as a length" {
  quantity = each(`#10-3/4"`, "No. 6 3/8 in", "#10 in", "1 in ± #10 thou")
  expect Bench().readings(quantity) == unreadable
}

test "a gauge or drill number is still read, or asked about" {
  bench = Bench("origin: US 1942")
  expect bench.readings("#10") == ambiguous
  expect bench.readings("#30 drill") == "_ < 3.26 < _"
  expect bench.readings("No. 16 SWG ± .004 in") == "1.53 < 1.63 < 1.72"
}

test "No can run into its number, and letter can't" {
  bench = Bench()
  expect bench.readings(each("No2 SWG", "No.2 SWG")) == "_ < 7.01 < _"
  expect bench.readings("letter2 SWG") == unreadable
}

const signs: List<Text> = ["#", "# ", "No. ", "No.", "NO ", "no", "letter "]

// Each unit in the tables, and whether it's a gauge.
fn units() -> List<(Text, Bool)> {
  supplied.sources().units.lines()[1..].map(row => ("{row.cut(',').0}", row.contains("[gauge]")))
}

type GaugeNumber = Int where 3 <= it <= 36

test "a number sign changes nothing before a gauge, and is refused before any other unit" (
  number: GaugeNumber,
  draw: u8,
  has_block: Bool,
) {
  set_time_limit(120s)
  bench = Bench("origin: US 1942\nkind: difference\n{if has_block { inch_block } else { "" }}")
  sign = signs[draw % signs.size]
  for (unit, is_gauge) in units() {
    tool = if is_gauge { "0.001 mm" } else { "0.001 {unit}" }
    for place in ["@", "@ max", "@ to 3 {unit}", "3 {unit} to @", "(@) TYP"] {
      plain = bench.reply(place.replace("@", "{number} {unit}"), tool)
      quantity = place.replace("@", "{sign}{number} {unit}")

      // MSG ends at 30, and no reading need lie between a gauge number and itself.
      if not is_gauge or 3 < number <= 30 { expect plain.is_ok() }
      if is_gauge {
        expect bench.reply(quantity, tool) == plain
      } else {
        expect (quantity, bench.readings(quantity, tool)) == (quantity, unreadable)
      }
    }
  }
}

test "a number sign is refused before a length, wherever a number is read" {
  numbered = each(signs) + each("10 in", "10-3/4 in", "6 3/8 in", "0.5 mm", "2 sq in/ft")
  for place in [
    "-@", "Ø @", "1 in ± @", "1 in +@ -0", "1 in +0 -@", "1 ft @", "1 ft-@", "@ ± 1%", "0.1 mm/@",
    "0.1 in - @",
  ] {
    quantity = place.replace("@", numbered)
    expect (quantity, Bench().readings(quantity)) == (quantity, unreadable)
  }

  expect Bench().readings("1 in", numbered) == unreadable
  for field in [
    "tool-error: @",
    "{inch_block}\nblock-tolerance: .XX ±@",
    "{inch_block}\nblock-tolerance: .XX ±1 ft @",
  ] {
    expect Bench(field.replace("@", numbered)).readings("1 in") == bad_request
  }

  sources = supplied.sources()
  for changed in [
    Sources { ..sources, units: "{sources.units}screw,{numbered},,," },
    Sources { ..sources, gauges: "{sources.gauges}SWG,99,{numbered}" },
    Sources { ..sources, stock: "{sources.stock}screw,{numbered}" },
  ] {
    expect tables.load(changed) fails tables.BadTable { .. }
  }
}
