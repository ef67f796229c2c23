// Checks whole replies to temperatures and differences.
import ./bench { Bench, ambiguous, bad_request, wrong_kind }

test "a temperature is counted from its zero, and its tolerance isn't" {
  bench = Bench()
  expect bench.readings("925 ± 10 °F", "1 °C", "kind: temperature") == "491 < 496 < 501"
  expect bench.readings("212°F +0 -5°C", "1 deg C", "kind: temperature") == "95 < 100 < 100"
  expect bench.readings("-40 to 100 DEG. C", "1 °F", "kind: temperature") == "-40 < 86 < 212"
  expect bench.readings("0 °C to 212 °F", "0.1 K", "kind: temperature") == "273.2 < 323.2 < 373.1"
  expect bench.readings("80 °R max", "1 °C", "origin: DE\nkind: temperature") == "_ < 100 < 100"
  expect bench.readings("491.67 °R", "1 °C", "origin: US\nkind: temperature") == "_ < 0 < _"
}

test "a difference is only scaled" {
  bench = Bench()
  expect bench.readings("90 ± 9 °F", "1 °C", "kind: difference") == "45 < 50 < 55"
  expect bench.readings(each("90 °F rise ± 9", "Δ90 ± 9°F", "81-99 °F DROP"), "1 °C")
    == "45 < 50 < 55"
  expect bench.readings("90 °F rise max", "1 °C") == "_ < 50 < 50"
}

test "a degree in a compound unit is a difference" {
  bench = Bench()
  expect bench.reply("1 Btu/lb °F", "1 J/kg K").get("exact") == "4186.8"
  expect bench.reply("9 °F/min", "1 °C/h").get("exact") == "300"
}

test "degrees that could be either are asked about" {
  expect Bench().choices(each("50 °F", "50 ± 5 K", "5-9 C"), "1 °C")
    == ["kind: temperature", "kind: difference"]
}

test "degrees that are spelled out are still degrees" {
  bench = Bench()
  (quantity, tool) = each(
    ("212 degrees Fahrenheit", "1 degree Celsius"),
    ("212 deg-F", "1 deg-C"),
    ("212 F°", "1 C°"),
  )
  expect bench.choices(quantity, tool) == ["kind: temperature", "kind: difference"]
  expect bench.readings(quantity, tool, "kind: temperature") == "_ < 100 < _"
  expect bench.readings(quantity, tool, "kind: difference") == "_ < 118 < _"
}

test "what's written as a difference can't be called a temperature" {
  (quantity, tool) = each(
    ("50 °F rise", "1 °C"),
    ("9 °F/min", "1 °C/h"),
    ("1 in", "1 mm"),
    ("50 °F ± 5%", "1 °C"),
    ("5 °C 5 K mm/m", "1 °C"),  // a sum, of degrees and thousandths of a degree
    ("50 °F", "1 K m/m"),
    ("50 °F m/m ± 1 °F", "1 °C"),
  )
  expect Bench().readings(quantity, tool, "kind: temperature") == wrong_kind
}

expect Bench().readings("50 °F", "1 °C", "kind: warm") == bad_request

test "a word for a difference counts wherever it stands" {
  bench = Bench()
  mark = each("rise", "RISE", "Drop", "delta", "Δ", "diff", "diff.", "difference")
  for quantity in [
    "@ 9 °F", "9 °F @", "9 °F @ ± 1 °C", "9 ± 2 °F @", "9 °F @ max", "9 °F min @", "@ 9 to 18 °F",
  ] {
    marked = quantity.replace("@", mark)
    plain = quantity.replace("@", "")
    as_difference = bench.reply(plain, "1 °C", "kind: difference").unquoted()
    expect as_difference.is_ok()
    expect bench.reply(marked, "1 °C").unquoted() == as_difference
    expect bench.reply(marked, "1 °C", "kind: temperature").unquoted().text
      == "refused\nreason: wrong_kind\n"
    expect bench.readings(plain, "1 °C") == ambiguous
  }
}

const degree_words: List<Text> = ["°", "deg", "DEG.", "degs", "degree", "degrees", "DEGREES"]

const scales: List<Text> = [
  "C", "Celsius", "centigrade", "F", "FAHRENHEIT", "K", "kelvin", "Rankine", "Reaumur", "°R",
]

test "a word for degrees beside a scale's name changes nothing" {
  bench = Bench()
  more = "origin: UK\n{each("", "kind: temperature", "kind: difference")}"
  form = each("DEGREES SCALE", "DEGREES-SCALE", "SCALE DEGREES")
  for word in degree_words {
    for scale in scales {
      unit = form.replace("DEGREES", word).replace("SCALE", scale)
      for (quantity, tool) in [
        ("212 @", "1 °C"),
        ("212 °F", "1 @"),
        ("212 ± 9 @", "1 @"),
        ("9 @-18 @ rise", "1 °C"),
        ("9 @/min", "1 K/h"),
        ("1 Btu/lb @", "1 J/kg K"),
      ] {
        got = bench.reply(quantity.replace("@", unit), tool.replace("@", unit), more).unquoted()
        expected =
          bench.reply(quantity.replace("@", scale), tool.replace("@", scale), more).unquoted()
        expect got.without(["unit"]) == expected.without(["unit"])
      }
    }
  }
}
