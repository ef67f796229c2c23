// Checks whole replies to requests that give the tool's error.
import ./bench {
  Bench, ambiguous, bad_request, full_block, inch_block, too_coarse, unknown_unit, wrong_dimension,
  wrong_kind,
}

fn out_by(error: Str, lines: Str = "", origin: Str = "US 1942") -> Bench {
  Bench("tool-error: {error}\norigin: {origin}\n{lines}")
}

test "the figures are higher on a tool that reads high" {
  error = each("+0.02 mm", "0.02", "0,002 cm", "+ .02", "2/100", "20 µm")
  expect out_by(error).reply("1.250 ± .005 in").text == """
    ok
    value: 31.77
    low: 31.65
    high: 31.89
    unit: mm
    exact: 31.75
    stock: bar
    stock-size: 1 1/4 in
    stock-value: 31.77
    stock-fits: yes
    tool-error: {error}
    read: in = inch of 25.4 mm

    """
}

test "the figures are lower on a tool that reads low" {
  expect out_by(each("-0.03", "−0,03 mm")).readings("1.250 ± .005 in") == "31.60 < 31.72 < 31.84"
  expect out_by(each("-1 1/2", "-1-1/2", "-1½")).readings("10 ± 1 mm") == "7.50 < 8.50 < 9.50"
  expect out_by("-0.05").readings("0.01 mm max") == "_ < -0.04 < -0.04"
}

test "a general tolerance and a stock size are shown as the tool reads them" {
  bench = out_by("-0.01", "block-unit: in\nblock-tolerance: .XXX ±.005\nstock: bar")
  expect bench.reply(".250 DIA").text == """
    ok
    value: 6.34
    low: 6.22
    high: 6.46
    unit: mm
    exact: 6.35
    stock: bar
    stock-size: 1/4 in
    stock-value: 6.34
    stock-fits: yes
    general: .XXX ±.005
    tool-error: -0.01
    read: in = inch of 25.4 mm

    """
}

test "an error adds no limit that the drawing lacks" {
  expect out_by("+5")
    .reply("90 psi max", "5 psi").text
    .starts_with("ok\nvalue: 95\nhigh: 95\nunit: psi\nexact: 90\n")
  expect out_by("+5").readings("90 psi min", "5 psi") == "95 < 95 < _"
  expect out_by("-2 thou", "stock: sheet").reply("16 SWG", "0.001 in").text == """
    ok
    value: 0.062
    unit: in
    exact: 0.064
    stock: sheet
    stock-size: 16 SWG
    stock-value: 0.062
    tool-error: -2 thou
    read: SWG = Imperial Standard Wire Gauge

    """
}

test "the error is added before the limits are rounded" {
  expect out_by("+1/32").readings("25 ± 1 mm", "1/64 in") == "63/64 < 1 1/64 < 1 3/64"
  expect out_by("0.004").readings("1.250 ± .005 in") == "31.63 < 31.75 < 31.88"
  expect out_by("+1").readings("1.250 ± .005 in", "1 mm") == too_coarse
  expect out_by("+0.25").readings("1.250 ± .005 in", "1 mm") == "32 < 32 < 32"
  expect out_by("+0.5").readings("32 ± .1 mm", "1 mm") == too_coarse
}

test "a percentage is of the part's size, and a tie goes to an even reading" {
  expect out_by("+50").readings("100 psi ± 10%", "1 psi") == "140 < 150 < 160"
  expect out_by("+1").readings("2.5 mm", "1 mm") == "_ < 4 < _"
}

test "an error of zero adds only its own line" {
  expect out_by("0").readings("1.250 ± .005 in") == "31.63 < 31.75 < 31.87"
  (quantity, tool, zero) = each(
    ("1.250 ± .005 in", "0.01 mm", "0"),
    ("1.250 ± .005 in", "0.01 mm", "-0.00 thou"),
    ("5° ± 5°", "1 mrad", "0°"),
    ("90 psi max", "5 psi", "0 kg/cm²"),
    ("40 °F rise", "1 °C", "0 °F"),
  )
  plain = Bench().reply(quantity, tool)
  expect plain.is_ok() and not plain.text.contains("tool-error")
  expect out_by(zero).reply(quantity, tool).text.replace("tool-error: {zero}\n", "") == plain.text
}

test "the stock size and its fit are the part's, however far out the tool is" {
  bench = out_by(each("+1/8 in", "-1/8 in", "100"), "stock: bar")
  expect bench.reply(".250 ± .005 in").text
    .contains("exact: 6.35\nstock: bar\nstock-size: 1/4 in\n")
  expect bench.reply(".250 ± .005 in").text.contains("stock-fits: yes\n")
  expect bench.reply(".260 ± .005 in").text.contains("stock-fits: no\n")
}

test "an error in degrees is a difference, even beside a temperature" {
  error = each("+5", "5 °C", "5 K", "9 °F", "9 degrees Fahrenheit")
  expect out_by(error, "kind: temperature").readings("212 ± 9 °F", "1 °C") == "100 < 105 < 110"
  expect out_by(error).readings("18 °F rise", "1 °C") == wrong_kind
  expect out_by(error).readings("18 °F", "1 °C") == ambiguous
}

test "a difference is refused on a tool that's out" {
  (quantity, tool, error, lines) = each(
    ("2 psi drop max", "0.5 psi", "+5", ""),
    ("2 psi drop max", "0.5 psi", "-5", ""),
    ("2 ± .1 psi drop", "5 psi", "+1", ""),
    ("40 °F rise max", "0.5 °C", "+2", ""),
    ("Δ40 °F max", "0.5 °C", "+2", ""),
    ("36 ± 2 °F", "0.5 °C", "+2", "kind: difference"),
  )
  reply = out_by(error, lines).reply(quantity, tool)
  expect reply.outcome() == wrong_kind
  expect reply.says("leave the error out if you're taking two readings")
}

test "a difference on a tool that's out is refused after its dimension, and before its stock" {
  bench = Bench("tool-error: +5\n{each("", "stock: cheese")}")
  expect bench.readings("2 psi drop", "0.5 mm") == wrong_dimension
  expect bench.readings("2 psi drop max", "0.5 psi") == wrong_kind
}

test "an error of zero goes with a difference, and any error with a temperature or a rate" {
  expect out_by("0").readings("40 °F rise max", "0.5 °C") == "_ < 22.0 < 22.0"
  expect out_by("0").reply("40 °F rise max", "0.5 °C").text.contains("\ntool-error: 0\n")
  expect out_by("+2", "kind: temperature").readings("100 °F max", "0.5 °C") == "_ < 39.5 < 39.5"
  expect out_by("+1").readings("10 °F/min max", "0.5 °C/min") == "_ < 6.5 < 6.5"
}

test "an error can be a mass that stands for its weight, or the other way round" {
  expect out_by("2 lb/sq in").readings("90 ± 5 psi", "1 psi") == "87 < 92 < 97"
  expect out_by("-9.80665 N").readings("10 ± 1 kg", "0.1 kg") == "8.0 < 9.0 < 10.0"
}

test "pi in an error is rounded inward, unless it cancels" {
  expect out_by("1°").readings("1 ± .1 rad", "1 mrad") == "918 < 1017 < 1117"
  expect out_by("1°").reply("1 ± .1 rad", "1 mrad").text.contains("\nexact: 1000\n")
  expect out_by("-10°").readings("5° ± 5°", "1 mrad") == "-174 < -87 < 0"
  expect not out_by("-5°").reply("5°", "1 mrad").text.contains("exact")
}

test "the origin and the title block say nothing about the error" {
  expect out_by("1", each(inch_block, full_block)).readings("1 ± .1") == "23.86 < 26.40 < 28.94"
  expect out_by("1 l", "", "UK 1938").readings("1 dm³", "0.001 cc") == "_ < 2000.000 < _"
  expect out_by("1 Zoll", "", "DE 1860").readings("1 mm") == "_ < 26.40 < _"
}

test "a doubtful name or comma in the error is asked about" {
  on_tool = Bench("origin: UK 1938").reply("5 l", "1 gal")
  expect on_tool.outcome() == ambiguous
  expect out_by("1 gal", "", "UK 1938").reply("5 l", "0.1 l").text
    == on_tool.text.replace("on the tool", "in tool-error")
  expect out_by(each("1,500", "-1,500 um")).choices("1 in") == ["1500", "1.500"]
  expect out_by("16 gauge").readings("1 in") == ambiguous
}

test "any other mistake in the error is a bad request" {
  for error in [
    "", "2 psi", "1%", "16 SWG", "1 cm 2 mm", "±0.02", "0.02 ± 0.01 mm", "0.02 furlongz", "high",
    "-", "mm", "--1", "+-1", "-+1", "0 psi", "0 SWG", "F drill", "1'-2\"", "1 to 2", "1-2", ".1/.2",
    "+.02 -0", "0.02 mm max", "1/0", "Ø1", "1 rad", "(1)", "1 mm TYP", "1 mm^17", "1 mm pi^3",
  ] {
    expect "{error}: {out_by(error).readings("1 in")}" == "{error}: {bad_request}"
  }
}

test "the error is checked after the tool, and before the rest" {
  expect out_by("high").readings("1 in", "1 furlongz") == unknown_unit
  bench = out_by("2 psi", "kind: hot\nblock-unit: psi\nstock: none", "nowhere at all")
  expect bench.reply("?").text == """
    refused
    reason: bad_request
    message: in tool-error, the unit has to measure what the tool does

    """
}

test "the list of fields names the error" {
  expect Bench("error: 1").reply("1 in").text.ends_with("block-unit, block-tolerance, tool-error\n")
}
