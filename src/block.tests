// Checks whole replies to requests that have a title block.
import ./bench {
  Bench, ambiguous, bad_request, full_block, inch_block, too_coarse, unreadable, wrong_dimension,
}

test "min is a time after a bare number, unless there's a block and the tool is for lengths" {
  expect Bench(inch_block).readings("1.250 MIN") == "31.75 < 31.75 < _"
  expect Bench(inch_block).readings("2 min", "1 s") == "_ < 120 < _"
  expect Bench(inch_block).readings("5 ft 3 min") == wrong_dimension
  expect Bench().readings("1.250 MIN") == wrong_dimension
}

test "the block's unit is read by the origin" {
  expect Bench("block-unit: Zoll").reply("1 in ± .01").values("choice")
    == ["in = inch of 25.4 mm", "Prussian Zoll = Prussian inch"]
  expect Bench("block-unit: Zoll").readings("1 in ± .01") == ambiguous
  expect Bench("block-unit: Zoll\norigin: DE 1940").readings("1") == "_ < 25.40 < _"
}

test "a block's unit has to be a length, whatever the quantity" {
  bench = Bench("block-unit: {each("psi", "", "sq in", "SWG", "cubit", "1 in", "in^17", "é")}")
  for quantity in ["1 in ± .01", "12/10", "?"] { expect bench.readings(quantity) == bad_request }
}

fn with_tolerances(entries: Str) -> Bench { Bench("{inch_block}\nblock-tolerance: {entries}") }

test "a size gets the general tolerance for the way that it's written" {
  bench = Bench(full_block)
  expect bench.readings(each("1.250", "1.250 in", `1.250"`))
    == "31.63 < 31.75 < 31.87 by .XXX ±.005"
  expect bench.readings(each("1.25", "1,25")) == "31.50 < 31.75 < 32.00 by .XX ±.01"
  expect bench.readings("1.2500") == "31.70 < 31.75 < 31.80 by decimals ±.002"
  expect bench.readings("1.") == "25.35 < 25.40 < 25.45 by decimals ±.002"
  expect bench.readings(each("1 1/4", "1-1/4")) == "31.36 < 31.75 < 32.14 by fractions ±1/64"
  expect bench.readings("-1") == "-25.79 < -25.40 < -25.01 by fractions ±1/64"
  expect bench.readings("1.250", "1 mm") == too_coarse
}

test "a reply names its general tolerance, and judges the stock by it" {
  expect Bench("{full_block}\nstock: bar").reply(".254").text == """
    ok
    value: 6.45
    low: 6.33
    high: 6.57
    unit: mm
    exact: 6.4516
    stock: bar
    stock-size: 1/4 in
    stock-value: 6.35
    stock-fits: yes
    general: .XXX ±.005
    read: in = inch of 25.4 mm

    """
}

test "a sum counts as written like its last part" {
  bench = Bench(full_block)
  expect bench.readings(`5'-3 1/2"`, "0.1 mm") == "1612.6 < 1612.9 < 1613.2 by fractions ±1/64"
  expect bench.readings(`5'-3.50"`, "0.1 mm") == "1612.7 < 1612.9 < 1613.1 by .XX ±.01"
  expect bench.readings("1 in 2 thou") == "_ < 25.45 < _"
}

test "any angle gets the tolerance for angles" {
  bench = Bench(full_block)
  expect bench.readings("12°30'", "0.1 deg") == "12.0 < 12.5 < 13.0 by angles ±30'"
  expect bench.readings("1 RAD", "0.1 deg") == "56.8 < 57.3 < 57.7 by angles ±30'"
  expect bench.readings(each("45", "30'"), "0.1 deg") == wrong_dimension
  entry = "angles ±{each("0°30'", "0°-30'", "1/2°", `1800"`, `30'-0"`, "30 min")}"
  expect with_tolerances(entry).readings("45°", "0.1 deg") == "44.5 < 45.0 < 45.5 by {entry}"
}

test "a size with limits of its own gets no general tolerance" {
  bench = Bench(full_block)
  expect bench.readings("1.250 ± 2 thou") == "31.70 < 31.75 < 31.80"
  expect bench.readings("1.250 ± .020") == "31.25 < 31.75 < 32.25"
  expect bench.readings("1.250 max") == "_ < 31.75 < 31.75"
  expect bench.readings("1.250 min") == "31.75 < 31.75 < _"
  expect bench.readings(each(".495-.505", ".495/.505")) == "12.58 < 12.70 < 12.82"
  expect bench.readings("25 ± .1 mm") == "24.90 < 25.00 < 25.10"
  expect bench.readings(`5'-3 1/2" ± 1/16`, "0.1 mm") == "1611.4 < 1612.9 < 1614.4"
  expect bench.readings("45° ± 2°", "1 deg") == "43 < 45 < 47"
}

test "a size that nothing covers gets no limits" {
  bench = Bench(full_block)
  expect bench.readings("31.75 mm") == "_ < 31.75 < _"
  expect bench.readings("16 SWG") == "_ < 1.63 < _"
  expect bench.readings("90 psi", "1 psi") == "_ < 90 < _"
  expect with_tolerances(".XX ±.01").readings(each("1.250", "1 1/4")) == "_ < 31.75 < _"
  expect with_tolerances("fractions ±1/64").readings("45°", "1 deg") == "_ < 45 < _"
}

test "doubts and threads are refused as they are without general tolerances" {
  bench = Bench(full_block)
  expect bench.readings(each("1/4-28", "10-32", "5' 6")) == unreadable
  expect bench.choices("12/10") == ["12 to 10", "1 2/10"]
  expect bench.choices("1,250") == ["1250", "1.250"]
  expect bench.choices("1.495/.505") == ["1.495 to 1.505", "1.495 to 0.505"]
  expect bench.readings("1.495 to 1.505") == "37.98 < 38.10 < 38.22"
}

test "an entry is read in each of its forms, and quoted as it's written" {
  entry = each(".xx±.01", ".XX +/- 10 thou", ".XX  ± 0,254 mm", `.XX ±1/100"`)
  expect with_tolerances("DECIMALS ±1;{entry} ; Fractions ±1").readings("1.25")
    == "31.50 < 31.75 < 32.00 by {entry}"
}

test "a mistake in the general tolerances is refused, whatever the quantity" {
  bench = with_tolerances(
    each(
      ".XX ±.01; .XX ±.02",
      "angles ±1°; ANGLES ±1°",
      "angles ±1",
      "fractions ±1°",
      "holes ±.002",
      "",
      ".XX ±.01;",
      ".XX .01",
      "±.01",
      ". ±.01",
      ".XY ±.01",
      ".XX ±",
      ".XX ±-.01",
      ".XX ±1%",
      ".XX ±.01 ±.02",
      ".XX ±1 cubit",
      ".XX ±16 SWG",
      ".XX ±1 in 1 ft",
      `angles ±29'-60"`,
      ".XX ±1 in 2",
      ".XX ±1/0",
      ".XX ±1.2.3",
      ".XX ±1 °F",
    )
  )
  for quantity in ["1 in ± .01", "12/10", "?"] { expect bench.readings(quantity) == bad_request }
}

test "a size gets the first entry that goes up to it" {
  block = "block-unit: mm\nblock-tolerance: up to 6 ±0,1; up to 30 ±0,2; up to 120 ±0,3"
  bench = Bench("{block}\norigin: DE 1940")
  for (quantity, expected) in [
    ("6", "0.233 < 0.236 < 0.240 by up to 6 ±0,1"),
    ("6,5", "0.249 < 0.256 < 0.263 by up to 30 ±0,2"),
    ("25 mm", "0.977 < 0.984 < 0.992 by up to 30 ±0,2"),
    ("-25", "-0.992 < -0.984 < -0.977 by up to 30 ±0,2"),
    ("2 cm 5 mm", "0.977 < 0.984 < 0.992 by up to 30 ±0,2"),
    ("121", "_ < 4.764 < _"),
    ("2,5 cm", "_ < 0.984 < _"),
    ("16 SWG", "_ < 0.064 < _"),
    ("1,500", ambiguous),
  ] {
    expect bench.readings(quantity, "0.001 in") == expected
  }
}

test "entries by size can stand beside one for angles" {
  bench = with_tolerances("UP TO 1 1/2 ±.01; angles ±1°; Up To 63 ±.1")
  expect bench.readings("1.5", "0.01 in") == "1.49 < 1.50 < 1.51 by UP TO 1 1/2 ±.01"
  expect bench.readings(`5'-3"`, "0.1 in") == "62.9 < 63.0 < 63.1 by Up To 63 ±.1"
  expect bench.readings(`5'-3 1/2"`, "0.1 in") == "_ < 63.5 < _"
  expect bench.readings("1°", "1 deg") == "0 < 1 < 2 by angles ±1°"
}

test "a size that pi would put too near to an entry's end to judge is no sum" {
  bench = with_tolerances("up to 4 ±.01; up to 5 ±1")
  rest = each(".8584", ".858407346410206761537356616720497115802830600")
  expect bench.readings("1 in pi {rest} in", "0.01 in") == unreadable
}

test "pi in the block's unit cancels, so it leaves no doubt which entry is a size's own" {
  with_pi = Bench("block-unit: in pi\nblock-tolerance: up to 13 ±.01; up to 14 ±1")
  expect with_pi.readings("1 ft pi 1 in pi", "0.01 in") == "40.81 < 40.84 < 40.87 by up to 13 ±.01"
  expect with_pi.readings("1 ft pi 1.{"0".repeat(50)}1 in pi", "0.01 in")
    == "37.70 < 40.84 < 43.98 by up to 14 ±1"
}

test "entries by size have to rise, and be the only ones for lengths" {
  bench = with_tolerances(
    each(
      "up to 30 ±.2; up to 6 ±.1",
      "up to 6 ±.1; angles ±1°; up to 6.0 ±.2",
      "up to 6 ±.1; .XX ±.01",
      "decimals ±.01; up to 6 ±.1",
      "up to ±.1",
      "up to -6 ±.1",
      "up to 6 in ±.1",
      "up to 6 ±1°",
    )
  )
  expect bench.readings("1 in ± .01") == bad_request
}

test "general tolerances need the block's unit" {
  bench = Bench("block-tolerance: {each(".XX ±.01 in", "angles ±1°")}")
  expect bench.readings("1 in ± .01") == bad_request
}

test "a doubtful name or number in a general tolerance is asked about" {
  expect with_tolerances(".XX ±1,000").choices("1 in ± .01") == ["1000", "1.000"]
  expect with_tolerances("fractions ±2/64").choices("1 in ± .01") == ["2 to 64", "0 2/64"]
  expect with_tolerances("up to 1,000 ±1").choices("1 in ± .01") == ["1000", "1.000"]
  expect with_tolerances("up to 6/10 ±1").choices("1 in ± .01") == ["0 6/10"]
  expect with_tolerances(".XX ±1 Zoll").choices("1 in ± .01", more: "origin: US 1942").size == 2
}
