// Checks whole replies to amounts that stand side by side, with or without a dash between them.
import ./bench { Bench, Reply, ambiguous, bad_request, inch_block, unreadable }
import ./writing {
  british, can_be_followed, dashes, degrees, feet, inches, minutes, ounces, pick, pounds, seconds,
}

fn says_to_give_it_once(reply: Reply, outcome: Str = unreadable) -> Bool {
  reply.outcome() == outcome and reply.says("give the size once")
}

test "a size that's given twice is refused" {
  (quantity, tool) = each(
    (`1/4" 6.35 mm`, "0.01 mm"),
    ("1 in 25 mm", "0.01 mm"),
    ("4.5 kg 10 lb", "1 g"),
    ("2 bar 29 psi max", "1 psi"),
    ("18 ft-lb 24.4 Nm ± 5%", "1 Nm"),
    ("2 bar 200 kPa max", "0.1 bar"),
    ("1/4 in 250 thou", "0.01 mm"),
    ("3 ft 36 in", "0.01 mm"),
    (`1'-12"`, "0.01 mm"),
    ("1.5 ft 3 in", "0.01 mm"),
    ("12°-75'", "0.1 deg"),
    ("1 in ± 1/64 in 0.4 mm", "0.01 mm"),
  )
  expect says_to_give_it_once(Bench().reply(quantity, tool))
}

test "a general tolerance that's given twice is a bad request" {
  bench = Bench("{inch_block}\nblock-tolerance: .XXX ±1/4 in 6.35 mm")
  expect says_to_give_it_once(bench.reply("1.250"), bad_request)
}

test "the parts of one size are added up" {
  bench = Bench("origin: UK 1938")
  for (quantity, tool, value) in [
    ("1 m 25 cm", "1 mm", "1250"),
    (`0'-6"`, "1 mm", "152"),
    (`5'-11 7/8"`, "1 mm", "1826"),
    ("1 yd 2 ft 3 in", "1 mm", "1600"),
    (`12°30'15"`, "0.001 deg", "12.504"),
    ("2 ton 3 cwt", "1 kg", "2185"),
  ] {
    expect bench.readings(quantity, tool) == "_ < {value} < _"
  }
}

test "a part is whole by its value, and a mass can be a part of a weight" {
  expect Bench().readings(each("5.0 ft 3 in", "5 0/2 ft 3 in"), "1 in") == "_ < 63 < _"
  expect Bench().readings(each("2 lbf 4 oz", "2 lb 4 ozf"), "1 oz") == "_ < 36 < _"
}

test "a doubtful name in a sum is asked about" {
  expect Bench().readings("1 gal 2 pt", "0.1 l") == ambiguous
}

test "a dash doesn't make a sum of what isn't one" {
  for (quantity, tool) in [
    (`1/4"@6.35 mm`, "0.01 mm"),
    (`6.35 mm@1/4"`, "0.01 mm"),
    ("3 ft@36 in", "0.01 mm"),
    ("16 SWG@.064 in", "0.01 mm"),
    ("1 in ± 1/64 in@0.4 mm", "0.01 mm"),
    (`9' +1'@12" -0`, "0.01 mm"),
    ("2 bar@200 kPa max", "0.1 bar"),
    ("1.5 lb@24 oz", "1 g"),
    (`1°@0'@60"`, "1 arcsec"),
    ("100 °C@212 °F", "1 °C"),
  ] {
    for gap in [" ", "-", " - "] {
      written = quantity.replace("@", gap)
      expect (written, says_to_give_it_once(Bench().reply(written, tool))) == (written, true)
    }
  }
}

test "each part's unit has to be smaller than the one before, and go into it exactly" {
  expect Bench().readings(each("1/2 in 1/4 in", "1 in 1/4 in", "3 in 1 ft", "1 in 1 cm"), "1 mm")
    == unreadable
}

test "a dash joins the parts of one size" {
  (quantity, tool, expected) = each(
    ("12°-30'", "0.1 deg", "_ < 12.5 < _"),
    ("45°-30'", "0.1 deg", "_ < 45.5 < _"),
    ("12 deg - 30 min", "0.1 deg", "_ < 12.5 < _"),
    (`45°-30'-36"`, "0.01 deg", "_ < 45.51 < _"),
    ("12°-30' ± 0°-15'", "0.1 deg", "12.3 < 12.5 < 12.7"),
    ("5 ft-6 inches", "1 mm", "_ < 1676 < _"),
    ("5 FEET-6 IN", "1 mm", "_ < 1676 < _"),
    ("2 lb-4 oz", "1 g", "_ < 1021 < _"),
  )
  expect Bench().readings(quantity, tool) == expected
}

test "a size with a dash in it is exact" {
  bench = Bench()
  expect bench.reply(each("5 ft-6 inches", "5 FEET-6 IN"), "1 mm").get("exact") == "1676.4"
  expect bench.reply("2 lb-4 oz", "1 g").get("exact") == "1020.5828325"
}

test "minutes and seconds are joined if there are degrees anywhere" {
  expect Bench().readings(each("30 min-36 sec to 1°", "1° to 30'-36 sec"), "0.001 deg")
    == "0.510 < 0.755 < 1.000"
}

test "one minute and one second are parts of an angle too" {
  quantity =
    each("12 degrees 1 minute 1 second", "12 degrees-1 minute-1 second", "12° 1 Min. 1 Sec.")
  expect Bench().reply(quantity, "1 arcsec").get("exact") == "43261"
}

test "a doubtful name in a sum with a dash is asked about" {
  expect Bench().choices("5 ft-6 Zoll", "1 mm", "origin: DE") == ["in", "Prussian Zoll"]
}

// The spellings of each part of a sum, and a tool that measures it.
const sums: List<(List<Text>, Text)> = [
  ([feet, "{inches}|Zoll"], "0.01 mm"),
  ([pounds, ounces], "0.01 g"),
  ([pounds, ounces], "0.001 N"),
  ([degrees, minutes], "0.1 arcsec"),
  ([degrees, seconds], "0.1 arcsec"),
  ([degrees, minutes, seconds], "0.1 arcsec"),
  (["arcmin", "arcsec"], "0.1 arcsec"),
]

const numbers: List<(Text, F64)> = [
  ("1 ", 1.0),
  ("2 ", 2.0),
  ("11", 11.0),
  ("30", 30.0),
  ("45 ", 45.0),
  ("2.5", 2.5),
  ("1/2 ", 0.5),
  ("3 1/2 ", 3.5),
  ("3-1/2", 3.5),
  ("3½ ", 3.5),
]

data DrawnPart { number: u8, spelling: u8, dash: u8 }

fn DrawnPart.written(self) -> Text { numbers[@number % numbers.size].0 }
fn DrawnPart.value(self) -> F64 { numbers[@number % numbers.size].1 }

test "a dash in a sum changes nothing in the reply" (parts: [DrawnPart; 3]) {
  bench = Bench("origin: DE 1940\nkind: difference")
  for (sum, tool) in sums {
    var plain = "", dashed = ""
    for index, spellings in sum {
      part = parts[index]
      term = part.written() + pick(spellings, part.spelling)
      if index > 0 {
        plain += " "
        dashed += pick("{dashes}| ", part.dash)
      }

      plain += term
      dashed += term
    }

    is_sum = (every i in 1..sum.size {
      can_be_followed(parts[i - 1].value(), sum[i - 1], parts[i].value())
    })

    for place in ["@", "-@", "@ max", "@ min", "@ ± 5%", "@ ± @", "-@ to @", "@ to -@"] {
      expected = bench.reply(place.replace("@", plain), tool)
      expect expected.outcome() == if is_sum { "ok" } else { unreadable }
      expect bench.reply(place.replace("@", dashed), tool) == expected
    }
  }
}

test "a digit after a unit can begin the next part of a sum" {
  (quantity, exact) = each(
    (`5ft0"`, "60"),
    ("5ft0 8/10in", "60.8"),
    ("5ft1 1/2in", "61.5"),
    ("5ft1-1/2in", "61.5"),
    ("5ft2 1/2in", "62.5"),
  )
  expect Bench().reply(quantity, "0.1 in").get("exact") == exact
}

test "a sum with its parts run together never gets another size" {
  bench = Bench(british)
  (start, unit, tool) = each(
    ("5ft", "in", "0.01 mm"),
    ("5 ft", `"`, "0.01 mm"),
    ("2lb", " oz", "1 g"),
    ("9deg", "'", "1 arcsec"),
  )
  for whole in 0..=11 {
    for rest in ["", ".5", " 1/2", "-1/2", "½"] {
      answer = bench.reply("{start}{whole}{rest}{unit}", tool)
      if answer != bench.reply("{start} {whole}{rest}{unit}", tool) {
        // The digit could be a power here, as it is in "ft2 in" and "ft2-1/2 ft2".
        expect answer.outcome().starts_with("refused ")
        expect 2 <= whole <= 9 and rest is "" | "-1/2"
      }
    }
  }
}
